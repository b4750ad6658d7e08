import ../world/stations { station_count, stations }
import ../world/ticks { at }

fn called(call_sign: Str) -> Station {
  stations.first_where(station => station.call_sign == call_sign) else panic("no such station")
}

fn recording(station: Station, from: Tick, length: Size) -> List<List<Partial>> {
  List.filled_by(length, age => sound(station, from + age))
}

fn tape(station: Station, from: Tick, dots: Size) -> Text {
  List
    .filled_by(dots, dot => if sound(station, from + dot * 3).is_empty() { "_" } else { "#" })
    .join("")
}

test "the tune is the same at every call, and the music after it is new" {
  nightjar = called("NJR")
  expect recording(nightjar, at(21, 0), 180) == recording(nightjar, at(9000, 40), 180)
  expect recording(nightjar, at(21, 5), 180) != recording(nightjar, at(21, 25), 180)
}

test "every station has something to send between calls, and keeps to its channel" {
  partials = recording(stations[each(0..station_count)], at(21, 4), 800).flat_map(it => it)
  expect partials.size > 200
  expect partials.all(
    partial => 50.0 < partial.hz <= voices.highest_hz and 0.0 < partial.level <= 1.0
  )
}

test "a beacon begins with DE and its call sign, and finishes before the next call" {
  expect tape(called("SKY"), at(21, 0) + 180, 25) == "###_#_#___#_______#_#_#__"
  for station in stations.filter(it => it.format is :beacon(_)) {
    expect tape(station, at(21, 20) - 24, 8) == "________"
  }
}

test "a time signal spells out the next call's time, and gives five pips before it" {
  meridian = called("MER")
  expect tape(meridian, at(19, 44), 39) == "#_#_###_###_###___###_###_###_###_###__"  // 20:00
  for second in 1..=5 {
    pip = at(20, 0) - second * 25
    expect sound(meridian, pip - 1).is_empty() and sound(meridian, pip) == beep(1000.0)
  }
}

test "a picture's top row is sent last" {
  rows = recording(called("MTH"), at(21, 4), 800).filter(row => not row.is_empty())
  expect rows[rows.size - 1].map(partial => partial.hz) == [550.0, 660.0]  // A moth's feeler.
}
