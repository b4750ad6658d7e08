// The keyboard's shortcuts.
import widgets/shortcuts { Command }
import ./radio
import ./speaker

const nudge_hz = 300

pub type Move = down | up | seek_down | seek_up | hold | zoom_in | zoom_out | power

pub const commands: List<Command<Move>> = [
  Command { id: Move.down, label: "Tune a little lower", keys: "left" },
  Command { id: Move.up, label: "Tune a little higher", keys: "right" },
  Command { id: Move.seek_down, label: "Go to the previous station", keys: "shift+left" },
  Command { id: Move.seek_up, label: "Go to the next station", keys: "shift+right" },
  Command { id: Move.hold, label: "Hold the dial, or let it go", keys: "h" },
  Command { id: Move.zoom_in, label: "Zoom in", keys: "i" },
  Command { id: Move.zoom_out, label: "Zoom out", keys: "o" },
  Command { id: Move.power, label: "Switch on or off", keys: "p" },
]

var listener = shortcuts.Listener()

pub fn press(event: KeyEvent) {
  move = @listener.press(event, commands) else return
  match move {
    :down => radio.turn_to(radio.dial.hz - nudge_hz)
    :up => radio.turn_to(radio.dial.hz + nudge_hz)
    :seek_down => radio.seek_down()
    :seek_up => radio.seek_up()
    :hold => if not event.repeat { radio.flip_hold() }
    :zoom_in => radio.zoom(2.0)
    :zoom_out => radio.zoom(0.5)
    :power => speaker.flip_switch()
  }
}

// For a control that uses the arrows itself, so that they don't turn the dial as well.
pub fn keep_arrows(event: KeyEvent) {
  if event.key.starts_with("Arrow") { event.stop_propagation() }
}
