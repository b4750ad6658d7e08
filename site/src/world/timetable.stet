// When a station is on the air. A timetable is the same every day.
import ./ticks { Tick }

pub type Hour = Int where 0 <= it < 24

// A session that closes at an earlier hour than it opens runs through midnight.
pub data Session { opens: Hour, closes: Hour }

pub fn Session.new(opens: Hour, closes: Hour) -> Session { Session { opens, closes } }

pub fn Session.text(self) -> Text { "{@opens.zero_pad(2)}:00–{@closes.zero_pad(2)}:00" }

fn Session.covers(self, tick: Tick) -> Bool {
  hour = ticks.hour_of(tick)
  if @opens <= @closes { @opens <= hour < @closes } else { hour >= @opens or hour < @closes }
}

// Less time has passed since the session last opened than the session lasts.
pub spec fn is_running(session: Session, tick: Tick) -> Bool {
  since_opening = (tick - session.opens * ticks.per_hour).floor_mod(ticks.per_day)
  since_opening < (session.closes - session.opens).floor_mod(24) * ticks.per_hour
}

pub fn is_on_air(sessions: [Session], tick: Tick) -> Bool {
  claim result == any session in sessions { is_running(session, tick) }

  sessions.any(session => session.covers(tick))
}
