// The set's switch and its loudspeaker.
import browser
import sound
import ../broadcast/rehearsal { Rehearsal }
import ../receiver/synth { Knobs, Synth }
import ../receiver/tuning { Hz }
import ../world/stations { StationId, stations }
import ../world/ticks { Tick }
import ./night
import ./radio

pub var is_on = false
pub var is_broken = false
pub var volume = 70
var practice: Rehearsal? = none

pub live rehearsing: StationId? = if @practice is some(it) and it.is_playing(night.now) {
  it.id
} else {
  none
}

// A browser allows sound only after a click or a key press, so this waits for the switch.
var audio: AudioContext? = none

live needle = radio.dial.hz

// The picture skips ticks while time hurries, so the sound is hushed.
live knobs = Knobs {
  tick: night.now,
  needle: @needle,
  volume: if night.is_hurrying { 0.0 } else { (F64(@volume) / 100.0).powi(2) },
  rehearsal: @practice,
}

// The controls that decide what's made of the air.
pub data Setup { is_on: Bool, needle: Hz, practice: Rehearsal? }

pub live setup = Setup { is_on: @is_on, needle: @needle, practice: @practice }

pub fn Setup.plays_band_at(self, tick: Tick) -> Bool {
  is_drowned_out = @practice is some(it) and it.is_playing(tick)
  @is_on and not is_drowned_out
}

pub fn set_volume(percent: Int) { @volume = percent }

pub fn switch_on() {
  if @audio is none and window.supports("AudioContext") {
    @audio = AudioContext(sample_rate: synth.sample_rate)
  }

  @is_on = true
  follow_switch()
}

pub fn switch_off() {
  @is_on = false
  stop_rehearsal()
  follow_switch()
}

pub fn flip_switch() {
  if @is_on { switch_off() } else { switch_on() }
}

pub fn rehearse(id: StationId) {
  switch_on()
  hz = radio.locked.map(it => stations[it].hz()) else radio.dial.hz
  @practice = Rehearsal { id, hz, began: night.due() }
}

pub fn stop_rehearsal() { @practice = none }

// Turning the dial means that the listener wants the band back.
task stop_rehearsal_on_tuning {
  restart on @needle

  stop_rehearsal()
}

action follow_switch() {
  overlap if running

  context = @audio else return
  if @is_on { await context.resume() } else { await context.suspend() }
}

task play {
  run while @is_on

  @is_broken = false
  await keep_playing()
  @is_broken = true
}

// This only returns if the browser can't make the sound.
fn keep_playing() {
  context = @audio else return
  first = @knobs
  var (node, kept, _) =
    await sound.keep_ahead(context, () => Synth(first), Synth.fill, ahead: 80ms) else return
  node.connect(context.destination)
  loop {
    sent = @knobs
    await kept.run((edit it) => it.set(sent))
    await until @knobs != sent
  }
}
