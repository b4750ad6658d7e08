// How the band's clock follows the real one.
import json { Json }
import ./ticks { Tick }

// A first visit begins well after dark, a little before a call.
const first_evening = ticks.at(21, 14)

// A clock that's further behind than this hurries, and skips ticks to catch up.
const most_lag = 2 * ticks.per_second

// This is over a thousand real years.
const most_lead = 999_999_999_999

// The band's clock is this many ticks ahead of the real one. It's saved, so that the stations carry
// on while the page is closed.
pub data Setting { lead: Int } where -most_lead <= lead <= most_lead
pub Setting is Json

fn real_tick(moment: Moment) -> Tick { moment.ms().floor_div(ticks.tick_ms) }

pub fn Setting.new(first_visit: Moment) -> Setting {
  Setting { lead: first_evening - real_tick(first_visit) }
}

pub fn Setting.tick_at(self, moment: Moment) -> Tick { real_tick(moment) + @lead }

pub fn Setting.skip_to(edit self, tick: Tick, now: Moment) {
  // Time only goes forward, so a tick that has already passed changes nothing.
  spec furthest = real_tick(now) + 999_999_999_999
  claim @tick_at(now) == max(min(tick, furthest), (old self).tick_at(now))
  claim never panics

  @lead = tick.clamp(@tick_at(now), real_tick(now) + most_lead) - real_tick(now)
}

pub fn is_far_behind(shown: Tick, due: Tick) -> Bool { due - shown > most_lag }

// Whether a hurry across this many ticks has taken so long that it should go straight to its end.
// A slow or hidden page would otherwise sleep through the call that it was dozing for.
pub fn is_overdue(tick_count: Int, taken: Duration) -> Bool {
  claim if taken >= 3s { result }

  taken >= if tick_count <= ticks.at(0, 30) { 1s } else { 3s }
}

// The ticks to show next, when `shown` was the last one and it's now `due`.
pub fn next_ticks(shown: Tick, due: Tick, is_late: Bool = false) -> List<Tick> {
  // The picture never runs ahead of the clock, and never stalls while it's behind.
  claim every tick in result { tick <= due and (tick > shown or due < shown) }
  claim result.is_empty() == (shown == due)

  // A page that's up to ten seconds late misses nothing.
  claim if 0 <= (due - shown) * ticks.tick_ms <= 10_000 { result == range_list(shown + 1, due + 1) }

  // A hurry that's overdue ends at once, however far it has to go.
  claim if is_late and shown != due { result.last() == due }

  if due < shown { return [due] }
  if is_far_behind(shown, due) {
    return [if is_late { due } else { shown + stride(due - shown) }]
  }

  List.filled_by(due - shown, i => shown + 1 + i)
}

// A long hurry goes by whole days, or the page would flash between day and night.
fn stride(behind: Int) -> Int {
  days = behind / ticks.per_day
  if days >= 2 { max(1, days / 12) * ticks.per_day } else { max(most_lag, behind / 12) }
}
