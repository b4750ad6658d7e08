fn tape(message: Str, dots: Size) -> Text {
  List.filled_by(dots, dot => if is_keyed(message, dot) { "#" } else { "_" }).join("")
}

expect tape("SOS", 29) == "#_#_#___###_###_###___#_#_#__"
expect tape("E T", 12) == "#_______###_"
expect tape("Z7", 28) == "###_###_#_#___###_###_#_#_#_"
