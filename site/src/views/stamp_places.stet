// The four places on a card for its season stamps.
import icons { Drawing, Icon }
import ../state/album
import ../world/calendar { Season }
import ../world/stations { StationId }

table emblem(season: Season) -> Drawing {
  :winter => icons.snowflake
  :spring => icons.flower
  :summer => icons.sun
  :autumn => icons.leaf
}

pub view StampPlaces(id: StationId) {
  <ul class="places" aria-label="Season stamps">
    for season in Season.all {
      is_stamped = album.stamps.has(album.log, id, season)
      <li
        class="place-{season.name}"
        class.stamped={is_stamped}
        aria-label="{season.title}, {if is_stamped { "stamped" } else { "not stamped yet" }}"
      >
        if is_stamped { <Icon name={emblem(season)}/> }
        {season.title}
      </li>
    }
  </ul>
}
