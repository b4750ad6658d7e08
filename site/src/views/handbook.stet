// The list of stations, with their tunes and timetables.
import fields
import extra/data_table { column }
import ../state/desk
import ../state/night
import ../state/radio
import ../world/forecast
import ../world/station { Outlook }
import ../world/stations { StationId, station_ids, stations }
import ./play_button { PlayButton }

// The handbook gives a frequency only to within this, until the station has been identified.
const rough_khz = 50

pub data Entry { id: Int, name: Text, km: Int, khz: Int, hours: Text, outlook: Text }
pub Entry is fields.Fields

fn entry_for(id: StationId, outlook: Str) -> Entry {
  station = stations[id]
  khz = if desk.log.has(id) { station.khz } else { station.khz / rough_khz * rough_khz }
  Entry { id, name: station.name, km: station.km(), khz, hours: station.hours_text(), outlook }
}

pub view Handbook() {
  live outlooks = stations.map(station => station.outlook(night.now))
  live entries = station_ids.map(id => entry_for(id, @outlooks[id].label))
  live columns = [
    column("name", "Station"),
    column("tune", "Signature tune", sortable: false, has_data: false),
    column("km", "Distance", numeric: true),
    column("khz", "kHz", numeric: true),
    column("hours", "On the air", sortable: false),
    column("outlook", "Just now"),
  ]
  live table = data_table.table(@entries, entry => entry.name, @columns, default_sort: "km")

  <p class="legend">
    "Each bar runs from noon to noon. It's "
    <b>"lit"</b>
    " while the station reaches you, and gray while it's on the air but can't."
  </p>
  <data_table.Table table={@table} label="Stations">
    view cell(entry, field) {
      <Cell id={StationId(entry.id)} entry={entry} field={field}/>
    }
  </data_table.Table>
}

view Cell(id: StationId, entry: Entry, field: Str) {
  match field {
    "name" => <div class="name">
      <b>{entry.name}</b><small>"{stations[id].place} · {stations[id].about}"</small>
    </div>
    "tune" => <PlayButton id={id}/>
    "km" => "{entry.km.with_commas()} km"
    "khz" if desk.log.has(id) => <button
      class="small"
      aria-label="Tune to {entry.name}"
      on.click={tune_to(id)}
    >
      {entry.khz.with_commas()}
    </button>
    "khz" => <span class="muted">
      "{entry.khz.with_commas()}–{(entry.khz + rough_khz).with_commas()}"
    </span>
    "hours" => <div class="hours"><small>{entry.hours}</small><DayBar id={id}/></div>
    else => <span class="status" class.success={entry.outlook == Outlook.clear.label}>
      {entry.outlook}
    </span>
  }
}

fn tune_to(id: StationId) {
  radio.settle_near(stations[id].hz(), 0)
  Window.scroll_into_view("set")
}

view DayBar(id: StationId) {
  live noon = forecast.last_noon(night.goal)
  live spells = forecast.spells(stations[id], @noon)

  <svg viewBox="0 0 1440 10" preserveAspectRatio="none" aria-hidden="true">
    for spell in @spells key spell.from {
      <rect
        class="spell-{spell.outlook.name}"
        x={spell.from}
        y="2"
        width={spell.minutes}
        height="6"
      />
    }
    <rect class="now" x={forecast.minutes_after_noon(night.now) - 5} width="10" height="10"/>
  </svg>
}
