import json
import test_tabs { BrowserTab, css, open_blank_tab, open_tab, wait }
import ../state/device { DeviceClock }
import ../world/pace { Setting }
import ../world/stations { stations }
import ../world/ticks { Tick }

// Opens the page, which is tuned to Radio Karafuu, and listens through its call at 21:20.
pub fn hear_first_tune() -> BrowserTab {
  tab = open_tab("/")
  tab.set_frame_rate(5)
  tab.click("Switch on and listen")
  tab.click("Skip the wait")
  wait(8s)
  tab
}

// Adding to `lost` stalls the page for that long, which leaves it behind until its next tick.
pub data StallingClock { lost: Duration = 0s }

pub StallingClock is DeviceClock {
  fn reading(self, real: Moment) -> Moment { real + @lost }
}

// Changes the saved clock as another tab's doze would.
pub fn put_clock_forward(tab: BrowserTab, tick_count: Int, is_heard: Bool = true) {
  saved = tab.stored(:local, "night-dial.clock") else panic("the clock is saved")
  setting = json.try_decode<Setting>(saved) else panic("the clock can be read")
  later = Setting { lead: setting.lead + tick_count }
  tab.store(:local, "night-dial.clock", json.encode(later), is_heard: is_heard)
}

// A time in a night, which runs from noon to noon.
pub fn on_night(number: Int, hour: Int, minute: Int) -> Tick {
  (if hour < 12 { number } else { number - 1 }) * ticks.per_day + ticks.at(hour, minute)
}

pub fn reopen_at(tab: BrowserTab, tick: Tick) {
  setting = Setting { lead: tick - Clock.now().ms().floor_div(ticks.tick_ms) }
  tab.store(:local, "night-dial.clock", json.encode(setting), is_heard: false)
  tab.reload()
}

pub fn open_at(tick: Tick) -> BrowserTab {
  tab = open_tab("/")
  tab.set_frame_rate(5)
  reopen_at(tab, tick)
  tab
}

// The date and the season, the night, and the time.
pub fn clock(tab: BrowserTab) -> List<Text> { tab.texts(css(".date, .clock > *")) }

pub fn middle_of(tab: BrowserTab, part: Str, whole: Str) -> F64 {
  (inner, outer) = (tab.bounding_box(css(part)), tab.bounding_box(css(whole)))
  (inner.x + inner.width / 2.0 - outer.x) / outer.width
}

pub fn is_held(tab: BrowserTab) -> Bool { tab.attribute("Hold the dial", "aria-pressed") == "true" }

// The seasons that are stamped on the cards in a part of the page.
pub fn stamps_shown(tab: BrowserTab, part: Str) -> List<Text> { tab.texts(css("{part} .stamped")) }

pub fn frequency(tab: BrowserTab) -> Text { tab.texts(css(".frequency b")).join("") }

// A first visit on a phone, with the set on.
pub fn open_on_phone() -> BrowserTab {
  tab = open_blank_tab()
  tab.add_touch_screen()
  tab.resize(390, 800)
  tab.visit("/")
  tab.set_frame_rate(5)
  tab.click("Switch on and listen")
  tab
}

// This is 21:21 on the first night.
const early_card = 64_090

// Saves a logbook as another tab would. Its form is written out, so that a change to it is noticed.
pub fn save_cards(
  tab: BrowserTab,
  call_signs: [Str],
  heard_at: Tick = early_card,
  is_heard: Bool = true,
) {
  cards = call_signs.map(sign => "\{\"call_sign\":\"{sign}\",\"heard_at\":{heard_at}}")
  tab.store(:local, "night-dial.logbook", "\{\"cards\":[{cards.join(",")}]}", is_heard: is_heard)
}

pub fn save_all_cards(tab: BrowserTab) { save_cards(tab, stations.map(it => it.call_sign)) }

// Opens the page with the set on, and with old cards from the first night.
pub fn open_with_cards(tick: Tick, call_signs: [Str]) -> BrowserTab {
  tab = open_at(tick)
  tab.set_frame_rate(1)
  save_cards(tab, call_signs)
  tab.click("Switch on and listen")
  tab
}

pub fn news(tab: BrowserTab) -> List<Text> { tab.texts(css(".notepad [role=status] p")) }

pub fn notes_shown(tab: BrowserTab) -> Int { tab.count(css(".notepad > .staff rect")) }
