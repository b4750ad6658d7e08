// How the band's clock follows the real one.
import json { Json }
import ./ticks { Tick }

// A first visit begins well after dark, a little before a call.
const first_evening = ticks.at(21, 14)

// A page may fall ten seconds behind and miss nothing. The other second is for a timer that was
// already due, since a hidden tab may get only one a second.
const most_lag = 11 * ticks.per_second

// Each stride of a hurry covers one part in this many of what's left, so that the picture slows as
// it arrives. At that rate an hour's doze takes a little over a second.
const stride_parts = 12

// A hurry skips at least this many ticks at a time, or it would crawl at the end.
const least_stride = 2 * ticks.per_second

// "Skip the wait" lands just two seconds before its call, so a doze to the very next call has to be
// over sooner than others. This lies between that doze's twenty minutes and "Doze an hour".
const longest_short_doze = ticks.at(0, 30)

// This is over a thousand real years.
const most_lead = 999_999_999_999

// A jump of the band's clock.
pub data Doze { from: Tick, to: Tick }
pub Doze is Json

// The band's clock is `lead` ticks ahead of the real one. It's saved, so that the stations carry on
// while the page is closed. The last doze is kept for a tab that's late to hear of it, and `alarm`
// is the last call that the listener asked to be woken for, in any tab.
pub data Setting { lead: Int, last_doze: Doze? = none, alarm: Tick? = none }
  where -most_lead <= lead <= most_lead

pub Setting is Json

fn real_tick(moment: Moment) -> Tick { moment.ms().floor_div(ticks.tick_ms) }

pub fn Setting.new(first_visit: Moment) -> Setting {
  Setting { lead: first_evening - real_tick(first_visit) }
}

pub fn Setting.tick_at(self, moment: Moment) -> Tick { real_tick(moment) + @lead }

pub fn Setting.doze_to(edit self, tick: Tick, moment: Moment) {
  // Time only goes forward, so a tick that has already passed changes nothing.
  spec furthest = real_tick(moment) + 999_999_999_999
  claim @tick_at(moment) == max(min(tick, furthest), (old self).tick_at(moment))
  claim never panics

  // The saved doze is just the ticks that were skipped.
  claim if @lead == old @lead {
    @last_doze == old @last_doze
  } else {
    @last_doze == Doze { from: (old self).tick_at(moment), to: @tick_at(moment) }
  }

  from = @tick_at(moment)
  doze = Doze { from, to: tick.clamp(from, real_tick(moment) + most_lead) }

  @lead = doze.to - real_tick(moment)
  if doze.to > doze.from { @last_doze = doze }
}

// A tick to show. One that goes by in a doze isn't heard.
pub data Step { tick: Tick, is_heard: Bool }

// The picture hurries after the clock, which has jumped `length` ticks in all and last landed on
// `to`. The real moment when it set off is `began`, as the clock now counts.
data Hurry { to: Tick, length: Int, began: Tick } where began <= to

// A further doze lengthens the hurry, which still counts its time from when it first set off.
fn Hurry.extended(self, to: Tick, gain: Int) -> Hurry {
  Hurry { to, length: @length + gain, began: min(@began + gain, to) }
}

// When the listener wakes, even if the picture hasn't caught up or the page isn't running.
fn Hurry.latest_end(self, alarm: Tick?) -> Tick {
  var end = @began + ticks.per_second * (if @length <= longest_short_doze { 1 } else { 3 })

  // The second lets the sound come back before the first note.
  if alarm is some(call) and call >= @to { end = min(end, call - ticks.per_second) }
  max(@to, end)
}

// One tab's place on the band's clock. It falls behind when the page is late and when the clock
// jumps, and tells the two apart by the clock's lead, which only a doze changes.
pub type Follower { pub readonly shown: Tick, pub readonly lead: Int, hurry: Hurry? = none }

pub fn Follower.new(setting: Setting, moment: Moment) -> Follower {
  Follower { shown: setting.tick_at(moment), lead: setting.lead }
}

pub fn Follower.is_hurrying(self) -> Bool { @hurry is not none }

// Where the doze that's under way has landed, if the saved clock says.
spec fn Follower.dozed_to(self, setting: Setting, present: Int) -> Tick? {
  if setting.lead == @lead { return @hurry?.to }
  doze = try setting.last_doze
  if 0 < setting.lead - @lead == doze.to - doze.from and doze.to <= present {
    doze.to
  } else {
    none
  }
}

// Returns the ticks to show next.
pub fn Follower.advance(edit self, setting: Setting, moment: Moment) -> List<Step> {
  spec present = setting.tick_at(moment)
  spec jump = setting.lead - old @lead

  // The picture never runs ahead of the clock, and never stalls while it's behind.
  claim every step in result {
    step.tick <= present and (step.tick > old @shown or present < old @shown)
  }

  claim result.is_empty() == (old @shown == present)
  claim @shown == (result.last()?.tick else old @shown) and @lead == setting.lead

  // A page that's awake and up to ten seconds late misses nothing.
  claim if old @hurry is none
      and jump == 0
      and 0 <= (present - old @shown) * ticks.tick_ms <= 10_000 {
    result.size == present - old @shown
      and every i, step in result { step.tick == old @shown + 1 + i and step.is_heard }
  }

  // Only a doze begins a hurry, which is over three seconds later, however far it has to go.
  claim @hurry is not none or @shown == present
  claim if @hurry is some(hurry) {
    (present - hurry.to) * ticks.tick_ms < 3000
      and if jump > 0 { hurry.to <= present } else { @hurry == old @hurry }
  }

  // Nothing is heard until the tick that was dozed to, even after a further doze, unless the
  // device's clock is set back.
  claim if old @hurry is some(hurry) and present >= old @shown {
    earliest = if jump > 0 {
      min(hurry.to, (old self).dozed_to(setting, present) else present)
    } else {
      hurry.to
    }

    every step in result { not step.is_heard or step.tick >= earliest }
  }

  // A page that's late to hear of a doze, however short, hears none of what it skipped. If it was
  // awake and up to ten seconds late, it hears all that came before.
  claim if setting.last_doze is some(doze)
      and 0 < jump == doze.to - doze.from
      and doze.to <= present {
    (every step in result { not step.is_heard or not (doze.from < step.tick < doze.to) })
      and (@hurry is none or @hurry?.to == doze.to)
      and if old @hurry is none and (doze.from - old @shown) * ticks.tick_ms <= 10_000 {
        every i in 0..doze.from - old @shown {
          result.get(i) is some(step) and step.tick == old @shown + 1 + i and step.is_heard
        }
      }
  } else {
    // After any other jump, such as two dozes at once, nothing before the present is heard.
    jump <= 0
      or ((@hurry is none or @hurry?.to == present)
        and every step in result { not step.is_heard or step.tick == present })
  }

  // A doze that stops short of the promised call is over a second before it, or as soon as it has
  // landed. A page that's up to ten seconds late for that hears the call from its first tick.
  claim if setting.alarm is some(call) and @hurry is some(hurry) and hurry.to <= call {
    (call - present) * ticks.tick_ms > 1000 or present < hurry.to
  }

  claim if setting.alarm is some(call)
      and (old self).dozed_to(setting, present) is some(to)
      and to <= call
      and old @shown < call
      and (present - to) * ticks.tick_ms <= 10_000 {
    every back in 0..=present - call {
      result.get(result.size - 1 - back) is some(step)
        and step.tick == present - back
        and step.is_heard
    }
  }

  due = setting.tick_at(moment)
  gain = setting.lead - @lead
  @lead = setting.lead

  // The device's clock has been set back, and the band goes with it.
  if due < @shown {
    (@shown, @hurry) = (due, none)
    return [Step { tick: due, is_heard: gain <= 0 }]
  }

  if gain <= 0 { return @run_to(due, setting.alarm) }

  doze = @missed_doze(setting, gain, due)
  before = if doze.from > @shown { @run_to(doze.from, setting.alarm) } else { [] }
  @hurry_to(doze.to, gain)
  before + @run_to(due, setting.alarm)
}

// The ticks that were skipped as the clock's lead grew by `gain`. If the saved doze isn't the whole
// of that jump, then any tick since the last one shown may have been.
fn Follower.missed_doze(self, setting: Setting, gain: Int, due: Tick) -> Doze {
  if setting.last_doze is some(it) and it.from <= due - gain and it.from + gain == it.to {
    it
  } else {
    Doze { from: @shown, to: due }
  }
}

fn Follower.hurry_to(edit self, to: Tick, gain: Int) {
  @hurry = match @hurry {
    some(hurry) => hurry.extended(to, gain)
    none => Hurry { to, length: gain, began: to }
  }
}

// Moves toward `due`, across a stretch in which the clock hasn't jumped.
fn Follower.run_to(edit self, due: Tick, alarm: Tick?) -> List<Step> {
  if @hurry is some(hurry) {
    end = hurry.latest_end(alarm)
    if due < end {
      if due - @shown > least_stride { return @show_only(@shown + stride(due - @shown)) }
      @hurry = none
      return @show_each_to(due, is_heard: false)
    }

    (@shown, @hurry) = (max(@shown, end - 1), none)
  }

  if due - @shown > most_lag { @show_only(due) } else { @show_each_to(due, is_heard: true) }
}

fn Follower.show_only(edit self, tick: Tick) -> List<Step> {
  @shown = tick
  [Step { tick, is_heard: false }]
}

fn Follower.show_each_to(edit self, tick: Tick, is_heard: Bool) -> List<Step> {
  first = replace(edit @shown, tick) + 1
  List.filled_by(tick + 1 - first, i => Step { tick: first + i, is_heard })
}

// A long hurry goes by whole days, or the page would flash between day and night.
fn stride(behind: Int) -> Int {
  days = behind / ticks.per_day
  if days >= 2 { return max(1, days / stride_parts) * ticks.per_day }
  max(least_stride, behind / stride_parts)
}
