// What a station is, and how it's coming through at a given time.
import ./earth { Percent, Point }
import ./reception { Khz, Km }
import ./ticks { Tick }
import ./timetable { Session }
import ./tune { Tune }

pub type Instrument = music_box | bells | strings | marimba | flute | reed | oscillator

pub type Rhythm = waltz | lullaby | ripple | dance | drone

// What a station sends between its calls.
pub type Format = music(Rhythm) | beacon(message: Text) | time_signal | teleprinter | pictures

pub data Station {
  call_sign: Text,
  name: Text,
  place: Text,
  position: Point,
  khz: Khz,
  sessions: List<Session>,
  signature: Tune,
  instrument: Instrument,
  format: Format,
  about: Text,
  greeting: Text,  // This is written on its card.
}

pub fn Station.hz(self) -> Int { @khz * 1000 }

pub fn Station.km(self) -> Km { earth.km_from_home(@position) }

pub fn Station.hours_text(self) -> Text { @sessions.map(session => session.text()).join(", ") }

// The light at each point between the listener and the station.
pub fn Station.lights(self, tick: Tick) -> List<Percent> {
  // No point on the path is left out, and each is lit by the sun of that very tick.
  spec path = earth.path_to(@position)
  claim result.size == path.size == 25
  claim every i, point in path { result[i] == earth.light_at(point, earth.sun_at(tick)) }

  lights_along(earth.path_to(@position), tick)
}

fn lights_along(path: [Point], tick: Tick) -> List<Percent> {
  sun = earth.sun_at(tick)
  path.map(point => earth.light_at(point, sun))
}

pub fn Station.strength(self, tick: Tick) -> Percent {
  spec is_scheduled = any session in @sessions { timetable.is_running(session, tick) }
  claim result == if is_scheduled { reception.strength(@khz, @km(), @lights(tick)) } else { 0 }

  if not timetable.is_on_air(@sessions, tick) { return 0 }
  reception.strength(@khz, @km(), @lights(tick))
}

// Most of that work is finding the path, so whoever asks about many ticks finds it once.
pub fn Station.strength_along(self, path: List<Point>, tick: Tick) -> Percent {
  proved require identical(path, earth.path_to(@position))
  claim result == @strength(tick)

  if not timetable.is_on_air(@sessions, tick) { return 0 }
  reception.strength(@khz, @km(), lights_along(path, tick))
}

pub table Outlook | label: Str {
  clear           | "Coming through"
  daylight        | "Lost in daylight"
  skipping        | "Skipping overhead"
  off_air         | "Off the air"
}

// Whether the station can be made out, and if not, why.
pub fn Station.outlook(self, tick: Tick) -> Outlook {
  // The handbook never promises a station that can't be made out, or hides one that can.
  claim (result == :clear) == (@strength(tick) >= reception.readable)
  claim (result != :off_air) == any session in @sessions { timetable.is_running(session, tick) }

  @outlook_along(earth.path_to(@position), tick)
}

pub fn Station.outlook_along(self, path: List<Point>, tick: Tick) -> Outlook {
  proved require identical(path, earth.path_to(@position))

  if not timetable.is_on_air(@sessions, tick) { return :off_air }
  if @strength_along(path, tick) >= reception.readable { return :clear }
  would_darkness_help = reception.strength(@khz, @km(), [0]) >= reception.readable
  if would_darkness_help { :daylight } else { :skipping }
}
