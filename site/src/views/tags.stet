// A label above each station in the picture.
import ../receiver/seeking
import ../state/album
import ../state/night
import ../state/radio
import ../world/stations { StationId, stations }

// In a wider view than this, there's room only for call signs.
const widest_with_names = 50_000

// Beyond this, a phone has room only for dots.
const widest_on_phone = 130_000

fn label(id: StationId) -> Text {
  if not album.log.has(id) { return "?" }
  if radio.dial.span <= widest_with_names { stations[id].name } else { stations[id].call_sign }
}

pub view Tags() {
  for id in seeking.arriving(night.latest) {
    across = radio.dial.across(stations[id].hz())
    if 0.0 < across < 1.0 {
      <b
        class="tag"
        class.crowded={radio.dial.span > widest_on_phone}
        class.packed={radio.dial.shows_all() and album.log.has(id)}
        class.logged={album.log.has(id)}
        style.left="{(100.0 * across).round_to(2)}%"
      >
        {label(id)}
      </b>
    }
  }
}
