import math { tau }
import ../broadcast/air { Air, Line }
import ../broadcast/calls
import ../world/stations { station_count, stations }
import ../world/ticks { at }
import ./spectrum
import ./tuning { Tuning }

fn tuned(first_tick: Tick, needle: Int) -> Synth {
  Synth(Knobs { tick: first_tick - 1, needle: Hz(needle), volume: 1.0 })
}

fn Synth.record(edit self, tick_count: Size) -> List<F32> {
  var samples = List.filled(tick_count * samples_per_tick, F32(0.0))
  @fill(edit samples)
  samples
}

// How much of one pitch there is in some samples, by one term of a Fourier transform.
fn amount_of(hz: F64, samples: [F32]) -> F64 {
  var real = 0.0, imaginary = 0.0
  for i, sample in samples {
    angle = tau * hz * F64(i) / F64(sample_rate)
    real += F64(sample) * angle.cos()
    imaginary += F64(sample) * angle.sin()
  }

  2.0 * real.hypot(imaginary) / F64(samples.size)
}

fn loudest_hz(samples: [F32]) -> Int? {
  List.filled_by(160, i => 25 * (i + 1)).max_by(hz => amount_of(F64(hz), samples))
}

fn power(samples: [F32]) -> F64 { math.sum_of(samples, it => F64(it * it)) / F64(samples.size) }

test "each station's signature can be read back out of the samples" {
  station = stations[each(0..station_count)]
  call = List.filled_by(72, i => i * calls.interval).max_by(tick => station.strength(tick))
    else panic("a day has calls")
  var synth = tuned(call, station.hz())
  pitches = List.filled_by(48, i => 52 + i)
  for note in station.signature.notes {
    attack = synth.record(note.beats * calls.beat_ticks)[..3 * samples_per_tick].list()
    expect pitches.max_by(it => amount_of(440.0 * (F64(it - 69) / 12.0).exp2(), attack))
      == note.pitch
  }
}

test "a station that's 1,300 Hz from the needle whistles at 1,300 Hz" {
  var synth = tuned(at(21, 10), 6_135_300)
  expect loudest_hz(synth.record(5)) == 1300
}

test "a broadcast has carried on when the set comes back to it" {
  var stayed = tuned(at(21, 10), 6_012_000), strayed = tuned(at(21, 10), 6_012_000)
  _ = strayed.record(10)
  strayed.set(Knobs { tick: at(21, 10) + 9, needle: 6_134_000, volume: 1.0 })
  _ = strayed.record(60)
  strayed.set(Knobs { tick: at(21, 10) + 69, needle: 6_012_000, volume: 1.0 })
  _ = strayed.record(10)
  _ = stayed.record(80)
  for _ in 0..12 {
    expect loudest_hz(strayed.record(2)) == loudest_hz(stayed.record(2))
  }
}

test "it rides out a late message, but follows a jump in time" {
  var synth = tuned(100, 6_012_000)
  _ = synth.record(3)
  synth.set(Knobs { ..synth.knobs, tick: 100 })
  expect synth.next_tick == 103
  synth.set(Knobs { ..synth.knobs, tick: 3100 })
  expect synth.next_tick == 3101
}

test "an empty channel hisses, and is louder in a crash" {
  crash = List.filled_by(2000, i => at(21, 0) + i).first_where(tick => Air.at(tick).crash > 0.5)
    else panic("there's lightning every night")
  var synth = tuned(crash - 20, 6_035_000)
  _ = synth.record(19)
  hiss = power(synth.record(1))
  expect hiss > 0.0 and power(synth.record(1)) > 4.0 * hiss
}

test "the sound never clips, however the dial is spun" (tick: u32, needles: [Hz; 6]) {
  var synth = tuned(tick, 6_012_000)
  for needle in needles {
    expect synth.record(2).all(sample => sample.abs() < 1.0)
    synth.set(Knobs { ..synth.knobs, needle })
  }
}

test "with the volume down it's silent" {
  var synth = Synth(Knobs { tick: at(21, 0), needle: 6_012_000, volume: 0.0 })
  expect power(synth.record(5)) == 0.0
}

test "a rehearsed tune is heard at its true pitch, even between stations" {
  var synth = tuned(at(21, 10), 6_035_123)
  synth.set(Knobs {
    ..synth.knobs,
    rehearsal: Rehearsal { id: 1, hz: 6_035_123, began: at(21, 10) },
  })

  expect amount_of(880.0, synth.record(20)) > 0.1
}

test "the volume can be turned down while it plays, and is silent within a sixth of a second" {
  var loud = tuned(at(21, 10), 6_011_000), soft = tuned(at(21, 10), 6_011_000)
  _ = (loud.record(4), soft.record(4))
  soft.set(Knobs { ..soft.knobs, tick: at(21, 10) + 3, volume: 0.5 })
  _ = (loud.record(4), soft.record(4))
  expect (power(soft.record(2)) / power(loud.record(2))).is_near(0.25, 0.001)
  soft.set(Knobs { ..soft.knobs, tick: at(21, 10) + 9, volume: 0.0 })
  _ = soft.record(4)
  expect soft.record(2).all(sample => sample.abs() < 0.0001)
}

// Drops the first fifth of a tick, in which old notes stop, and fades the rest in and out so that
// one pitch doesn't smear into the others.
fn settled(samples: [F32]) -> List<F32> {
  rest = samples[samples.size / 5..]
  List.filled_by(rest.size, i => rest[i] * F32(1.0 - (tau * F64(i) / F64(rest.size)).cos()))
}

// The sounder is drawn 300 Hz further on in each row, and its whistle glides between the two marks.
fn with_glide(now: Air) -> Air {
  sounder = now.lines.first_where(line => line.voice == 9) else return now
  passed = [100, 200, 300].map(back => Line { ..sounder, hz: sounder.hz - back })
  Air { ..now, lines: now.lines + passed }
}

test "every pitch that stands out of the hiss is in the same tick's row of the picture" {
  station = stations[each(0..station_count)]
  dial = Tuning { hz: Hz(station.hz() + each(0, 700)), span: 8000 }
  call = List.filled_by(72, i => i * calls.interval).max_by(tick => station.strength(tick))
    else panic("a day has calls")
  var synth = tuned(call, dial.hz), pitches_found = 0
  for tick in call + 6..call + 280 by 7 {
    samples = settled(synth.record(7)[6 * samples_per_tick..])
    now = Air.at(tick)
    hiss = synth.gain * (0.008 + 0.04 * now.crash)

    // Each column is 50 Hz wide, and the needle is at the left edge of column 80.
    row = spectrum.levels(with_glide(now), dial, 160)
    for away in 2..=78 {
      if amount_of(50.0 * F64(away), samples) <= hiss { continue }
      expect row[78 + away..82 + away].sum() + row[78 - away..82 - away].sum() > 0
      pitches_found += 1
    }
  }

  expect pitches_found > 40
}
