// Morse code.

const letters = ".- -... -.-. -.. . ..-. --. .... .. .--- -.- .-.. -- -. --- .--. --.- .-. ... - ..- ...- .-- -..- -.-- --.."
const digits = "----- .---- ..--- ...-- ....- ..... -.... --... ---.. ----."

const letter_codes: List<Text> = letters.words().list().map(code => Text(code))
const digit_codes: List<Text> = digits.words().list().map(code => Text(code))

fn code_of(symbol: u8) -> Str {
  match symbol {
    'A'..='Z' => letter_codes[symbol - 'A']
    '0'..='9' => digit_codes[symbol - '0']
    else => ""
  }
}

// Whether the key is down, at a time that's counted in dots from the start of the message.
pub fn is_keyed(message: Str, dot: Int) -> Bool {
  var start = 0
  for symbol in message.bytes {
    for mark in code_of(symbol).bytes {
      length = if mark == '-' { 3 } else { 1 }
      if start <= dot < start + length { return true }
      start += length + 1
    }

    // This makes the gap up to three dots between letters, and seven between words.
    start += if symbol == ' ' { 4 } else { 2 }
  }

  false
}
