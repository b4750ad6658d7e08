// The cards that stations send to those who identify them.
import icons { Icon }
import widgets/dialog
import ../state/album
import ../state/desk
import ../world/calendar { Season }
import ../world/stations { StationId, station_count, station_ids, stations }
import ../world/ticks { Tick }
import ./card_art { CardArt }
import ./staff { WholeTune }
import ./stamp_places { StampPlaces }

view CardFace(id: StationId, heard_at: Tick) {
  live station = stations[id]

  <article class="qsl">
    <CardArt station={@station}/>
    <header>
      <b>{@station.call_sign}</b>
      <h3>{@station.name}</h3>
      <small>{@station.place}</small>
    </header>
    <dl>
      <div><dt>"Heard on"</dt><dd>"{@station.khz.with_commas()} kHz"</dd></div>
      <div><dt>"Night {ticks.night_of(heard_at)}"</dt><dd>{ticks.clock_text(heard_at)}</dd></div>
      <div><dt>"Distance"</dt><dd>"{@station.km().with_commas()} km"</dd></div>
    </dl>
    <WholeTune tune={@station.signature}/>
    <StampPlaces id={id}/>
    <p>{@station.greeting}</p>
  </article>
}

pub view CardInHand() {
  id = desk.card_in_hand else return
  card = album.log.card_from(id) else return

  <dialog.Dialog
    class="in-hand"
    aria-label="Card from {stations[id].name}"
    on.close={desk.put_card_away()}
  >
    <div class="slot"><CardFace id={id} heard_at={card.heard_at}/></div>
    <footer>
      <p class="tally">
        if album.card_count == station_count {
          "You've logged every station on the dial. Good night."
        } else {
          "{album.card_count} of {station_count} stations pinned on your globe"
        }
      </p>
      <button on.click={Window.print()}><Icon name={icons.printer}/>"Print"</button>
      <button class="primary" autofocus on.click={desk.put_card_away()}>"Keep listening"</button>
    </footer>
  </dialog.Dialog>
}

pub view Album() {
  <p class="stamp-count">
    "{album.stamps.count(album.log)} of {station_count * Season.all.size} stamps"
  </p>
  if album.card_count == 0 {
    <p class="empty">
      "No cards yet. Stay on a station through its signature tune, and then name it."
    </p>
  }
  <div class="album">
    for id in station_ids {
      card = album.log.card_from(id) else continue
      <div class="slot">
        <CardFace id={id} heard_at={card.heard_at}/>
        <button
          class="plain"
          aria-label="Open the card from {stations[id].name}"
          on.click={desk.pick_up_card(id)}
        ></button>
      </div>
    }
  </div>
}
