import test_tabs { BrowserTab, becomes_true, css, open_tab, role, wait }
import ./helpers {
  advice, heading, hear_first_tune, notes_shown, on_night, open_before_call, open_switched_on,
  open_with_cards,
}

with test_tabs

fn play(tab: BrowserTab, name: Str) {
  tab.click(css(".notepad [aria-label='Play the tune of {name}']"))
}

fn notes_after_reload(tab: BrowserTab) -> Int {
  before = (heading(tab), tab.attribute(css(".notepad > .staff"), "aria-label"))
  tab.reload()
  expect (heading(tab), tab.attribute(css(".notepad > .staff"), "aria-label")) == before
  notes_shown(tab)
}

test "the tune comes when the notepad says it will, and is taken down note by note" {
  set_time_limit(120s)
  tab = open_switched_on()
  expect advice(tab) == "It plays its signature tune at 21:20, in 12 seconds."
  wait(11900ms)
  expect notes_shown(tab) == 0
  wait(1s)
  expect notes_shown(tab) == 3
  wait(5s)
  expect heading(tab) == "Whose tune was that?"
  expect tab.attribute(css(".notepad > .staff"), "aria-label")
    == "A note, up, up, up, down, up, down, down, down, up"
}

test "a station that's rightly named is known from then on, in other tabs too" {
  set_time_limit(120s)
  tab = hear_first_tune()
  other = open_tab("/")
  tab.click("It's Radio Karafuu")
  tab.reload()
  expect heading(tab) == "Radio Karafuu" and heading(other) == "Radio Karafuu"
  expect tab.texts(css(".notepad p"))
    == ["Zanzibar · 7,363 km", "Marimba dance band. On the air 17:00–04:00."]
  expect tab.texts(css(".tag")) == ["?", "?", "?", "KRF", "?"]
}

test "a reload changes nothing on the notepad, at any stage of earning a card" {
  set_time_limit(120s)
  tab = open_before_call(10)
  wait(1240ms)
  expect notes_after_reload(tab) == 3
  tab.click("Switch on and listen")
  wait(5s)
  expect notes_after_reload(tab) == 10

  // Nor does it give a second guess.
  tab.click("It's The Monsoon Service")
  expect notes_after_reload(tab) == 0
}

test "notes that this release saved are read back by call sign, and strange ones are ignored" {
  set_time_limit(120s)
  tab = open_tab("/")
  marks = [
    ("KRF", 1), ("KRF", 3), ("KRF", 3), ("KRF", 10), ("KRF", -1), ("MRM", 0), ("???", 2),
  ].map(((sign, at)) => "\{\"call_sign\":\"{sign}\",\"position\":{at},\"heard_at\":5}")
  tab.store(:unsent, "night-dial.notes", "\{\"marks\":[{marks.join(",")}]}")
  expect notes_after_reload(tab) == 2
}

test "a wrong name means hearing the tune again" {
  set_time_limit(120s)
  tab = hear_first_tune()
  tab.click("It's The Monsoon Service")
  expect tab.is_visible("That wasn't The Monsoon Service. Listen again.")
  expect heading(tab) == "Who is this?" and notes_shown(tab) == 0
  tab.click("Skip the wait")
  wait(8s)
  tab.click("It's Radio Karafuu")
  expect heading(tab) == "Radio Karafuu"
}

test "a wrong name that's given between stations is refused in words, until the dial is turned" {
  set_time_limit(120s)
  tab = hear_first_tune()
  tab.type("Tuning", "6173000")
  tab.click("It's The Monsoon Service")
  expect tab.texts(role(:alert))
    == ["The tune on 6,165 kHz wasn't The Monsoon Service. Listen again."]
  tab.type("Tuning", "6181000")
  expect tab.count(role(:alert)) == 0
  tab.type("Tuning", "6165100")
  expect tab.texts(role(:alert)) == ["That wasn't The Monsoon Service. Listen again."]
}

// The ways that a whole tune can be on the notepad.
type Naming = on_station | tuned_away | faded | with_another_waiting

test "a wrong name is always answered, wherever the notepad goes next" {
  set_time_limit(120s)
  tab = hear_first_tune()
  match each(Naming.on_station, Naming.tuned_away, Naming.faded, Naming.with_another_waiting) {
    :on_station => {}
    :tuned_away => tab.type("Tuning", "6173000")
    :faded => {
      for _ in 0..8 { tab.click("Doze an hour") }
      wait(3s)
    }
    :with_another_waiting => {
      tab.type("Tuning", "6101000")
      tab.click("Skip the wait")
      wait(8s)
      tab.type("Tuning", "6173000")
    }
  }

  wrong = if tab.is_visible("It's Radio Meltemi") { "Radio Meltemi" } else { "Pamir Observatory" }
  tab.click("It's {wrong}")
  expect tab.has_text(css(".notepad"), "wasn't {wrong}. Listen again.")
}

test "nothing is taken down while the set is off, or while dozing" {
  set_time_limit(120s)
  tab = open_tab("/")
  tab.set_frame_rate(5)
  wait(20s)
  tab.click("Switch on and listen")
  tab.click("Doze an hour")
  wait(3s)
  expect heading(tab) == "Who is this?" and notes_shown(tab) == 0
}

test "a listener who wakes partway through a tune has missed its first notes" {
  set_time_limit(120s)
  tab = open_switched_on()
  wait(11900ms)

  // This doze takes about 1.3 seconds, and so ends during the fourth note of the call at 22:20.
  tab.click("Doze an hour")
  wait(1600ms)
  expect notes_shown(tab) == 1
}

test "a whole tune waits for its name between stations, and isn't mixed up with the next" {
  set_time_limit(120s)
  tab = hear_first_tune()
  tab.type("Tuning", "6173000")
  expect heading(tab) == "Whose tune was that?"
  tab.type("Tuning", "6181000")
  expect heading(tab) == "Who is this?" and notes_shown(tab) == 0
  tab.type("Tuning", "6165000")
  expect notes_shown(tab) == 10
}

test "a whole tune can be named after the needle has crossed another station and its own has gone" {
  set_time_limit(120s)
  tab = hear_first_tune()
  tab.type("Tuning", "6181000")
  wait(100ms)
  tab.type("Tuning", "6173000")
  for _ in 0..8 { tab.click("Doze an hour") }
  wait(3s)
  expect heading(tab) == "Whose tune was that?"
  tab.click("It's Radio Karafuu")
  expect tab.texts(css("dialog h3")) == ["Radio Karafuu"]
}

test "the notepad says which way a whistling station lies" {
  set_time_limit(120s)
  tab = open_tab("/")
  tab.type("Tuning", "6163000")
  expect tab.has_text(css(".notepad"), "a little higher")
  tab.type("Tuning", "6167000")
  expect tab.has_text(css(".notepad"), "a little lower")
  tab.type("Tuning", "6173000")
  expect heading(tab) == "Between stations"
}

test "the notepad says when a station is too faint" {
  set_time_limit(120s)
  tab = open_with_cards(on_night(1, 17, 2), [])
  expect heading(tab) == "Who is this?" and advice(tab) == "It's too faint to make out just now."
}

test "no call is promised from a station that's about to close" {
  set_time_limit(120s)
  tab = hear_first_tune()
  tab.type("Tuning", "6238000")  // Radio Meltemi closes at 23:00.
  tab.click("Skip the wait")
  tab.click("Power")
  tab.click("Doze an hour")
  wait(10s)
  tab.click("Power")
  expect advice(tab) == "It will be gone before it calls again. The handbook has its hours."
}

test "a tune can be played for comparison, one at a time, and stops by itself" {
  set_time_limit(120s)
  tab = hear_first_tune()
  play(tab, "Radio Karafuu")
  play(tab, "The Monsoon Service")
  expect tab.attribute(css(".notepad .play[aria-pressed=true]"), "aria-label")
    == "Play the tune of The Monsoon Service"
  wait(7s)
  expect tab.count(css(".notepad .play[aria-pressed=true]")) == 0
}

test "a tune that's played for comparison appears in the picture" {
  set_time_limit(120s)
  tab = hear_first_tune()
  tab.type("Tuning", "6173000")
  play(tab, "Radio Karafuu")
  wait(2s)
  middle = tab.bounding_box(css(".waterfall")).width / 2.0
  expect tab.color_at(css(".waterfall"), middle, 10.0).r > 200
  expect tab.color_at(css(".waterfall"), middle, 150.0).r < 70
}

// Anywhere else, its carrier would whistle and its notes would be out of tune.
test "a practice tune goes on the frequency that the set has locked on to" {
  set_time_limit(120s)
  tab = open_tab("/")
  tab.set_frame_rate(5)
  tab.type("Tuning", "6150200")
  for _ in 0..4 { tab.click("Zoom in") }
  tab.click("Play the tune of Skerry Light")
  wait(1s)
  width = tab.bounding_box(css(".waterfall")).width
  expect tab.color_at(css(".waterfall"), width * 0.475, 10.0).r > 200
  expect tab.color_at(css(".waterfall"), width * 0.5, 10.0).r < 70
}

test "a tune is taken down in a tab that's hidden" {
  set_time_limit(120s)
  tab = open_tab("/")
  tab.click("Switch on and listen")
  tab.click("Skip the wait")
  tab.hide()
  wait(8s)
  tab.show()
  expect heading(tab) == "Whose tune was that?"
}

test "nothing is taken down under a practice tune, which stops when the dial is turned" {
  set_time_limit(120s)
  tab = open_tab("/")
  tab.set_frame_rate(5)
  wait(11s)
  tab.click("Play the tune of Radio Karafuu")
  tab.click("Zoom in")
  wait(3s)
  expect advice(tab) == "Your practice oscillator is drowning it out." and notes_shown(tab) == 0
  tab.type("Tuning", "6134000")
  wait(100ms)
  expect advice(tab) == "That's its signature tune. Stay tuned while it's taken down…"
}

test "a higher note is drawn higher, and a longer one longer" {
  set_time_limit(120s)
  tab = hear_first_tune()
  first = tab.bounding_box(css(".notepad > .staff rect:nth-of-type(1)"))
  fourth = tab.bounding_box(css(".notepad > .staff rect:nth-of-type(4)"))
  expect fourth.x > first.x and fourth.y < first.y and fourth.width > 2.0 * first.width
}

test "a far station's echo is noted as it comes and goes" {
  set_time_limit(480s)
  tab = open_tab("/")
  tab.set_frame_rate(1)
  tab.type("Tuning", "6118000")
  expect becomes_true(2m, () => tab.texts(css(".facts")) == ["6,118 kHz · with an echo"])
  expect becomes_true(2m, () => tab.texts(css(".facts")) == ["6,118 kHz"])
}
