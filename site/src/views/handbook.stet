// The list of stations, with their tunes and timetables.
import fields
import extra/data_table { column }
import ../broadcast/planning
import ../state/album
import ../state/night
import ../state/radio
import ../world/calendar
import ../world/forecast
import ../world/station { Outlook }
import ../world/stations { StationId, station_ids, stations }
import ../world/ticks { Tick }
import ./double_press
import ./play_button { PlayButton }

// The handbook gives a frequency only to within this, until the station has been identified.
const rough_khz = 50

live noon = forecast.last_noon(night.due_at_last_look)

pub data Entry {
  id: Int,
  name: Text,
  km: Int,
  khz: Int,
  hours: Text,
  outlook: Text,
  next_call: Int?,
}

pub Entry is fields.Fields

fn entry_for(id: StationId, outlook: Str, next_call: Tick?) -> Entry {
  station = stations[id]
  khz = if album.log.has(id) { station.khz } else { station.khz / rough_khz * rough_khz }
  Entry {
    id,
    name: station.name,
    km: station.km(),
    khz,
    hours: station.hours_text(),
    outlook,
    next_call,
  }
}

pub view Handbook() {
  live outlooks = stations.map(station => station.outlook(night.now))
  live next_calls = stations.map(station => planning.next_clear_call(station, night.last_call))
  live entries = station_ids.map(id => entry_for(id, @outlooks[id].label, @next_calls[id]))
  live columns = [
    column("name", "Station"),
    column("tune", "Signature tune", sortable: false, has_data: false),
    column("km", "Distance", numeric: true),
    column("khz", "kHz", numeric: true),
    column("hours", "On the air", sortable: false),
    column("outlook", "Just now"),
    column("next_call", "Next clear call"),
  ]
  live table = data_table.table(@entries, entry => entry.name, @columns, default_sort: "km")

  <p class="legend">
    "Each bar runs from noon on {calendar.date_text(@noon)} to the next noon. It's "
    <b>"lit"</b>
    " while the station reaches you, and gray while it's on the air but can't. A call is clear if its whole tune reaches you."
  </p>
  <data_table.Table table={@table} label="Stations">
    view cell(entry, field) {
      <Cell id={StationId(entry.id)} entry={entry} field={field}/>
    }
  </data_table.Table>
}

view Cell(id: StationId, entry: Entry, field: Str) {
  match field {
    "name" => <div class="name">
      <b>{entry.name}</b><small>"{stations[id].place} · {stations[id].about}"</small>
      if album.stamps.is_owed(album.log, id, night.season) {
        <small class="owed">"Owes its {night.season.name} stamp"</small>
      }
    </div>
    "tune" => <PlayButton id={id}/>
    "km" => "{entry.km.with_commas()} km"
    "khz" if album.log.has(id) => <button
      class="small"
      aria-label="Tune to {entry.name}"
      on.click={tune_to(id, event)}
    >
      {entry.khz.with_commas()}
    </button>
    "khz" => <span class="muted">
      "{entry.khz.with_commas()}–{(entry.khz + rough_khz).with_commas()}"
    </span>
    "hours" => <div class="hours"><small>{entry.hours}</small><DayBar id={id}/></div>
    "next_call" => {
      call = entry.next_call else return
      <div class="next-call">
        <time><small>"{calendar.date_text(call)} "</small>{ticks.clock_text(call)}</time>
        <button
          class="small"
          aria-label="Wake me for {entry.name}"
          on.click={wake_for(id, call, event)}
        >
          "Wake me"
        </button>
      </div>
    }
    else => <span class="status" class.success={entry.outlook == Outlook.clear.label}>
      {entry.outlook}
    </span>
  }
}

fn show_set(click: PointerEvent) {
  double_press.cover_spot(click)
  Window.scroll_into_view("set")
}

fn tune_to(id: StationId, click: PointerEvent) {
  radio.let_go()
  radio.settle_near(stations[id].hz(), 0)
  show_set(click)
}

fn wake_for(id: StationId, call: Tick, click: PointerEvent) {
  night.wake_for(call, planning.waking_time(call))

  // A glide would stop short if the tab were hidden during the doze.
  if album.log.has(id) {
    radio.let_go()
    radio.turn_to(stations[id].hz())
  }

  // If the focus stayed, the page would scroll back to this row as it's sorted into its new place.
  Window.focus("set")
  show_set(click)
}

// A mark under the bar for each hour, which is longer for every sixth.
const hour_marks =
  List.filled_by(25, hour => "M{60 * hour} 8v{if hour % 6 == 0 { 4 } else { 2 }}").join("")

view DayBar(id: StationId) {
  live spells = forecast.spells(stations[id], @noon)

  <svg viewBox="0 0 1440 12" preserveAspectRatio="none" aria-hidden="true">
    for spell in @spells key spell.from {
      <rect
        class="spell-{spell.outlook.name}"
        x={spell.from}
        y="2"
        width={spell.minutes}
        height="6"
      />
    }
    <path d={hour_marks}/>
    <rect class="now" x={forecast.minutes_after_noon(night.now) - 5} width="10" height="10"/>
  </svg>
  <div class="ruler" aria-hidden="true">
    for hour in 12..=36 by 6 key hour { <span>{(hour % 24).zero_pad(2)}</span> }
  </div>
}
