// The pad beside the set, which says what's being heard and what to do next.
import icons { Icon }
import ../broadcast/air
import ../broadcast/calls
import ../broadcast/planning
import ../receiver/seeking
import ../receiver/tuning { reach_hz }
import ../state/album
import ../state/desk
import ../state/night
import ../state/pad
import ../state/radio
import ../state/speaker
import ../world/calendar
import ../world/reception { readable }
import ../world/stations { StationId, stations }
import ../world/ticks { Tick }
import ./play_button { PlayButton }
import ./staff { Staff, WholeTune }

// The wait that "Skip the wait" leaves.
const skip_lead = 2 * ticks.per_second

pub view Notepad() {
  <section class="notepad" aria-label="Notepad" tabindex="-1">
    // A wrong name tears up its tune, so the notepad moves on unless that station is being heard.
    if desk.mistake is some(it) and it.needle == radio.dial.hz and desk.subject != it.report.heard {
      <Refusal
        tune="The tune on {stations[it.report.heard].khz.with_commas()} kHz"
        named={it.report.named}
      />
    }
    <div class="news" role="status">
      for id in album.stamps.just_given(night.now) {
        <p>"New stamp: {night.season.name}, from {stations[id].name}."</p>
      }
    </div>
    match desk.subject {
      none => <BetweenStations/>
      some(id) if album.log.has(id) => <Known id={id}/>
      some(id) if pad.card_notes.is_whole(id) => <Choices key={id} id={id}/>
      some(id) => <Unknown id={id}/>
    }
  </section>
}

view Refusal(tune: Str, named: StationId) {
  <p class="mistake" role="alert">"{tune} wasn't {stations[named].name}. Listen again."</p>
}

view BetweenStations() {
  if seeking.nearest(night.latest, radio.dial.hz, reach_hz) is some(hz) {
    <h2>"A whistle"</h2>
    <p>
      "There's a station a little {if hz > radio.dial.hz { "higher" } else { "lower" }} on the dial. Its whistle falls as you close in."
    </p>
  } else {
    <h2>"Between stations"</h2>
    <p>
      if radio.dial.is_held { "Let go of the dial, and click" } else { "Click" }
      " a bright thread to tune to it. Far stations come through only when it's dark all the way to them."
    </p>
  }
}

view Known(id: StationId) {
  live station = stations[id]

  <h2>{@station.name}</h2>
  <p class="facts">"{@station.place} · {@station.km().with_commas()} km"<Echo id={id}/></p>
  <WholeTune tune={@station.signature}/>
  <p>"{@station.about}. On the air {@station.hours_text()}."</p>
  if album.stamps.is_owed(album.log, id, night.season) {
    <OwedStamp id={id}/>
  } else {
    <CardButton id={id}/>
  }
}

view CardButton(id: StationId) {
  <button class="plain stamp" on.click={desk.pick_up_card(id)}>"See its card"</button>
}

view OwedStamp(id: StationId) {
  live next_call = planning.next_clear_call(stations[id], night.last_call)
  live is_next = @next_call == night.last_call + calls.interval
  live is_on_course = speaker.setup.plays_band_at(night.now)
    and calls.note_at(stations[id], night.now) is some(position)
    and pad.stamp_notes.of_call(night.now).taken_from(id).size > position

  <p class="owed">"It owes you its {night.season.name} stamp."</p>
  if @is_on_course {
    <p class="advice">"That's its signature tune. Stay tuned to the last note…"</p>
  } else if @next_call is some(call) {
    season = calendar.season_of(call)
    <p class="advice">
      if not speaker.is_on { "Switch the set on to hear it. " }
      "Its next clear call is at {ticks.clock_text(call)}"
      if not @is_next { " on {calendar.date_text(call)}" }
      if season == night.season { "." } else { ", but that's in {season.name}." }
    </p>
  }
  <div class="pair">
    <CardButton id={id}/>
    if not @is_on_course and @next_call is some(call) {
      <SkipButton
        call={call}
        to={if @is_next { call - skip_lead } else { planning.waking_time(call) }}
      />
    }
  </div>
}

view SkipButton(call: Tick, to: Tick) {
  <button class="plain stamp" on.click={night.wake_for(call, to)}>
    <Icon name={icons.fast_forward}/>"Skip the wait"
  </button>
}

view Echo(id: StationId) {
  if air.echo_delay(stations[id], night.now) is not none { " · with an echo" }
}

view Unknown(id: StationId) {
  <h2>"Who is this?"</h2>
  <p class="facts">"{stations[id].khz.with_commas()} kHz"<Echo id={id}/></p>
  <Staff tune={stations[id].signature} notes={pad.card_notes.taken_from(id)}/>
  if desk.mistake?.report is some(report) and report.heard == id {
    <Refusal tune="That" named={report.named}/>
  }
  <Advice id={id}/>
}

view Advice(id: StationId) {
  live call = night.last_call + calls.interval

  if not speaker.is_on {
    <p class="advice">
      "Switch the set on to take down its signature tune. Name the station, and it will send you a card."
    </p>
  } else if speaker.rehearsing is not none {
    <p class="advice">"Your practice oscillator is drowning it out."</p>
  } else if night.latest.strengths[id] < readable {
    <p class="advice">"It's too faint to make out just now."</p>
  } else if calls.note_at(stations[id], night.now) is not none {
    <p class="advice">"That's its signature tune. Stay tuned while it's taken down…"</p>
  } else if stations[id].outlook(@call) != :clear {
    <p class="advice">"It will be gone before it calls again. The handbook has its hours."</p>
  } else {
    seconds = (@call - night.due_at_last_look).ceil_div(ticks.per_second)
    <p class="advice">
      "It plays its signature tune at {ticks.clock_text(@call)}, in {seconds.with_noun("second", "seconds")}."
    </p>
    <SkipButton call={@call} to={@call - skip_lead}/>
  }
}

view Choices(id: StationId) {
  <h2>"Whose tune was that?"</h2>
  <WholeTune tune={stations[id].signature}/>
  <ul class="choices">
    for choice in album.log.choices(id) {
      station = stations[choice]
      <li>
        <PlayButton id={choice}/>
        <button
          class="plain stamp"
          aria-label="It's {station.name}"
          on.click={
            speaker.stop_rehearsal()
            desk.identify(id, choice)
          }
        >
          {station.name}
        </button>
      </li>
    }
  </ul>
}
