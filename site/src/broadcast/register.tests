// register.txt records what each station has promised its listeners. A saved card holds only a call
// sign, and is printed afresh from the station, so to change a station is to alter cards that
// people already have. If a test here fails, mend the station. Only a new station needs a new row.
import ../world/station { Station }
import ../world/stations { station_count, stations }
import ../world/ticks { Tick, at }
import ./calls
import ./program

const register: [u8] = embed "register.txt"

type Column = call_sign | name | north | east | khz | hours | instrument | tune

fn rows() -> List<List<Text>> {
  register.utf8_lossy().lines()[1..].map(line => line.split('|').list().map(it => Text(it.trim())))
}

fn registered(station: Station, column: Column) -> Text {
  row = rows().first_where(it => it[0] == station.call_sign) else panic("it isn't in the register")
  row[Int(column)]
}

// Walks round the clock from each opening, as in "23-08", to its closing.
fn hours_on_air(station: Station) -> List<Int> {
  var hours = List<Int>()
  for session in registered(station, :hours).words() {
    ends = session.split('-').list().map(it => it.to_int() else panic("an hour is a number"))
    var hour = ends[0]
    while hour != ends[1] {
      hours.push(hour)
      hour = (hour + 1) % 24
    }
  }

  hours
}

// The name of the loudest note that a station is sending, such as "A4" for 440 Hz.
fn note_sent(station: Station, tick: Tick) -> Text {
  loudest = program.sound(station, tick).max_by(partial => partial.level) else return "silence"
  above_c0 = (12.0 * (loudest.hz / 16.3516).log2()).round().to_int_clamped()
  "{"C C# D Eb E F F# G Ab A Bb B".words().list()[above_c0 % 12]}{above_c0 / 12}"
}

test "no station has left the register, or is missing from it" {
  expect stations.map(station => station.call_sign) == rows().map(row => row[0])
}

test "each station keeps its name, its place, its frequency and its instrument" {
  station = stations[each(0..station_count)]
  place = station.position
  expect station.name == registered(station, :name)
  expect place.z.asin().to_degrees().to_fixed(1) == registered(station, :north)
  expect place.y.atan2(place.x).to_degrees().to_fixed(1) == registered(station, :east)
  expect "{station.khz}" == registered(station, :khz)
  expect station.instrument.name == registered(station, :instrument)
}

test "each station keeps its hours, from the first tick to the last" {
  station = stations[each(0..station_count)]
  promised = hours_on_air(station).sorted()
  for into_hour in [0, ticks.per_hour - 1] {
    kept = List
      .filled_by(24, hour => hour)
      .filter(hour => station.outlook(at(hour, 0) + into_hour) != :off_air)
    expect kept == promised
  }
}

test "each station sends its own tune, note for note and beat for beat" {
  station = stations[each(0..station_count)]
  var tick = each(at(21, 20), at(1_000_000, 40))
  for position, written in registered(station, :tune).words().list() {
    expect note_sent(station, tick + 1) == written.replace("-", "")

    // A beat is nine ticks.
    for _ in 0..9 * (1 + written.bytes.count(mark => mark == '-')) {
      expect calls.note_at(station, tick) == position
      tick += 1
    }
  }

  while tick % at(0, 20) != 0 {
    expect calls.note_at(station, tick) is none
    tick += 1
  }
}
