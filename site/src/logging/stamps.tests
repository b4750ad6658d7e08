import ../broadcast/air { Air }
import ../broadcast/planning
import ../receiver/tuning { Hz }
import ../world/stations { station_count }
import ../world/ticks { at, per_day }

// The Moth Lantern's tune has eight notes, and the fifth begins 36 ticks into a call.
const moth: StationId = 11

fn logbook_with(id: StationId, heard_at: Tick) -> Logbook {
  card = Card { call_sign: stations[id].call_sign, heard_at }
  json.try_decode<Logbook>("\{\"cards\":[{json.encode(card)}]}") else panic("it's a logbook")
}

fn Notes.listen_to(edit self, id: StationId, from: Tick, until: Tick) {
  for tick in from..until by calls.beat_ticks { @listen(Air.at(tick), Hz(stations[id].hz())) }
}

fn Stamps.seasons(self, log: Logbook, id: StationId) -> List<Season> {
  Season.all.filter(season => @has(log, id, season))
}

test "every station can give all four stamps, each at its season's first clear call" {
  id = StationId(each(0..station_count))
  log = logbook_with(id, 0)
  var stamps = Stamps().joined([
    Stamp { call_sign: stations[id].call_sign, heard_at: 41 * per_day, came_with_card: true },
  ])

  // These are 1 March, 1 June and 1 September.
  for (day, season) in [(131, Season.spring), (223, Season.summer), (315, Season.autumn)] {
    call = planning.next_clear_call(stations[id], day * per_day) else panic("it's heard again")
    expect not stamps.has(log, id, season)
    var heard = Notes()
    heard.listen_to(id, call, call + calls.length)
    stamps = stamps.joined([stamps.earned_by(log, heard, id, call + 130) else panic("it's earned")])
    expect stamps.has(log, id, season) and stamps.earned_by(log, heard, id, call + 131) is none
  }

  expect stamps.count(log) == 4
  expect planning.next_clear_call(stations[id], 41 * per_day).map(season_of) == Season.winter
}

test "an old card has autumn's stamp whatever its date, and keeps it when it earns another" {
  log = logbook_with(moth, 99 * per_day + at(22, 1))  // 28 January.
  expect Stamps().seasons(log, moth) == [:autumn] and Stamps().count(log) == 1
  stamp = Stamp { call_sign: "MTH", heard_at: 100 * per_day, came_with_card: false }
  expect Stamps().joined([stamp]).seasons(log, moth) == [:winter, :autumn]
}

test "a new card has only the stamp for its own time" {
  log = logbook_with(moth, 131 * per_day - 1)  // The last tick of February.
  expect Stamps().joined(log.cards.map(Stamp.first_on)).seasons(log, moth) == [:winter]
}

test "halves of two calls earn nothing, and neither does a whole call without a card" {
  log = logbook_with(moth, 0)
  call = 60 * per_day + at(21, 20)
  next = call + calls.interval
  var (first, second) = (Notes(), Notes())
  first.listen_to(moth, call, call + 36)
  second.listen_to(moth, next + 36, next + 99)
  expect first.joined(second).is_whole(moth)
  expect Stamps().earned_by(log, first.joined(second), moth, next + 98) is none
  second.listen_to(moth, next, next + 36)
  expect Stamps().earned_by(log, first.joined(second), moth, next + 98) is not none
  expect Stamps().earned_by(Logbook(), second, moth, next + 98) is none
  expect Stamps().earned_by(log, second, moth, next + 365 * per_day) is none
}

test "stamps for a strange station, or one with no card, aren't counted" (heard_at: Tick) {
  strays = ["???", "KRF"].map(sign => Stamp { call_sign: sign, heard_at, came_with_card: true })
  expect Stamps().joined(strays).count(logbook_with(moth, heard_at)) == 1
}
