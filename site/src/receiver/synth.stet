// Turns the air into samples. It counts the ticks for itself, so that a busy page can't make the
// music stumble, and the page only has to keep it informed.
import ../broadcast/dice { Dice }
import ../broadcast/rehearsal { Rehearsal, air_with }
import ../world/ticks { Tick }
import ./hearing { Tone }
import ./oscillator { Oscillator }
import ./tuning { Hz }

pub const sample_rate = 24_000
const samples_per_tick = sample_rate / ticks.per_second

// Its count may differ from the page's by this much before it's put right.
const most_drift = 4

// `tick` is the one that the picture has reached.
pub data Knobs { tick: Tick, needle: Hz, volume: F64, rehearsal: Rehearsal? = none }

pub type Synth {
  knobs: Knobs,
  next_tick: Tick,
  samples_left: Int = 0,
  oscillators: List<Oscillator> = [],
  gain: F64 = 1.0,
  volume: F64 = 0.0,
  crash: F64 = 0.0,
  hiss: F64 = 0.0,
  dice: Dice = Dice(0),
}

pub fn Synth.new(knobs: Knobs) -> Synth { Synth { knobs, next_tick: knobs.tick + 1 } }

pub fn Synth.set(edit self, knobs: Knobs) {
  claim identical(@knobs, knobs)

  // However far it had strayed, either way, it's now within a sixth of a second of the picture.
  claim -167 < (@next_tick - 1 - knobs.tick) * ticks.tick_ms < 167

  @knobs = knobs
  if (@next_tick - 1 - knobs.tick).abs() > most_drift { @next_tick = knobs.tick + 1 }
}

pub fn Synth.fill(edit self, edit samples: [F32]) {
  for edit sample in samples {
    if @samples_left == 0 { @begin_tick() }
    @samples_left -= 1
    var sum = @gain * @next_static()
    for edit oscillator in @oscillators { sum += oscillator.next() }
    @volume += (@knobs.volume - @volume) * 0.002
    sample = F32(@volume * limited(sum))
  }
}

fn Synth.begin_tick(edit self) {
  // Time moves on by one tick, wherever the needle is.
  claim @next_tick == old @next_tick + 1

  // Nothing goes on sounding but the tones in this tick's air, which are all in the picture.
  spec heard = hearing.tones(air_with(old @knobs.rehearsal, old @next_tick), old @knobs.needle)
  claim every oscillator in @oscillators {
    oscillator.is_released() or any tone in heard { tone.line.voice == oscillator.voice }
  }

  now = air_with(@knobs.rehearsal, @next_tick)
  (@next_tick, @samples_left) = (now.tick + 1, samples_per_tick)
  (@crash, @dice) = (now.crash, Dice(now.tick))

  // The set turns itself up as a signal fades, which is why the hiss swells and sinks.
  signal = hearing.signal(now, @knobs.needle)
  wanted = 1.0 / (signal + 0.2)
  @gain += (wanted - @gain) * (if wanted < @gain { 0.8 } else { 0.08 })

  // A carrier is far stronger than its music, so it has to be tamed when it can be heard.
  tones = hearing.tones(now, @knobs.needle)
  is_whistling = tones.any(tone => tone.loudness >= signal)
  @play(tones, if is_whistling { 0.35 * @gain } else { @gain })
}

fn Synth.play(edit self, tones: [Tone], gain: F64) {
  claim every oscillator in @oscillators {
    oscillator.is_released() or any tone in tones { tone.line.voice == oscillator.voice }
  }

  samples = F64(samples_per_tick)
  @oscillators.retain(oscillator => not oscillator.is_silent())
  for edit oscillator in @oscillators { oscillator.release(samples) }
  for tone in merged(tones) {
    step = F64(tone.pitch) / F64(sample_rate)
    at = @oscillators.find_where(it => it.voice == tone.line.voice) else @oscillators.size
    if at == @oscillators.size { @oscillators.push(Oscillator(tone.line.voice, step)) }
    @oscillators[at].aim(step, tone.loudness * gain, samples)
  }
}

// Tones of one pitch share an oscillator, since two might cancel each other.
fn merged(tones: [Tone]) -> List<Tone> {
  claim every kept in result {
    any tone in tones { tone.line.voice == kept.line.voice }
  }

  var by_pitch = Map<Int, Tone>()
  for tone in tones {
    by_pitch.get_or_insert(tone.pitch, Tone { ..tone, loudness: 0.0 }).loudness += tone.loudness
  }

  by_pitch.values()
}

// A crash is a burst of louder hiss, with pops in it.
fn Synth.next_static(edit self) -> F64 {
  white = 2.0 * @dice.at(@samples_left).fraction() - 1.0
  pop = if white.abs() > 0.99 { 3.5 } else { 1.0 }
  @hiss += (white * (0.05 + 0.2 * @crash * pop) - @hiss) * 0.3
  @hiss
}

// Rounds off the peaks, as a tube does.
fn limited(sum: F64) -> F64 {
  x = (0.4 * sum).clamp(-1.0, 1.0)
  1.45 * (x - x * x * x / 3.0)
}
