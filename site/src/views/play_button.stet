import icons { Icon }
import ../state/speaker
import ../world/stations { StationId, stations }
import ./staff { WholeTune }

// A station's signature tune, which plays when it's pressed.
pub view PlayButton(id: StationId) {
  live is_playing = speaker.rehearsing == id

  <button
    class="plain play"
    aria-label="Play the tune of {stations[id].name}"
    aria-pressed={@is_playing}
    on.click={if @is_playing { speaker.stop_rehearsal() } else { speaker.rehearse(id) }}
  >
    <Icon name={if @is_playing { icons.square } else { icons.play }}/>
    <WholeTune tune={stations[id].signature}/>
  </button>
}
