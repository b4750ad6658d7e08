// What the page tests share: ways to open the page, to change what's saved, and to read what shows.
import json
import test_tabs { BrowserTab, css, open_blank_tab, open_tab, wait }
import ../state/device { DeviceClock }
import ../world/pace { Setting }
import ../world/stations { stations }
import ../world/ticks { Tick }

// A time in a night, which runs from noon to noon.
pub fn on_night(number: Int, hour: Int, minute: Int) -> Tick {
  (if hour < 12 { number } else { number - 1 }) * ticks.per_day + ticks.at(hour, minute)
}

// A first visit, which is tuned to Radio Karafuu, with the set on.
pub fn open_switched_on() -> BrowserTab { switch_on(open_tab("/"), frame_rate: 5) }

pub fn open_on_phone() -> BrowserTab {
  tab = open_blank_tab()
  tab.add_touch_screen()
  tab.resize(390, 800)
  tab.visit("/")
  switch_on(tab, frame_rate: 5)
}

// A first visit that has listened through Radio Karafuu's call at 21:20.
pub fn hear_first_tune() -> BrowserTab {
  tab = open_switched_on()
  tab.click("Skip the wait")
  wait(8s)
  tab
}

// Opens the page with the set off.
pub fn open_at(tick: Tick) -> BrowserTab {
  tab = open_tab("/")
  tab.set_frame_rate(5)
  reopen_at(tab, tick)
  tab
}

pub fn reopen_at(tab: BrowserTab, tick: Tick) {
  save_clock(tab, Setting { lead: tick - Clock.now().ms().floor_div(ticks.tick_ms) }, false)
  tab.reload()
}

// Opens the page with the set on, this many ticks before Radio Karafuu's first call.
pub fn open_before_call(tick_count: Int) -> BrowserTab {
  switch_on(open_at(on_night(1, 21, 20) - tick_count), frame_rate: 1)
}

// Opens the page with the set on, and with old cards from the first night.
pub fn open_with_cards(tick: Tick, call_signs: [Str], frame_rate: Int = 1) -> BrowserTab {
  tab = open_at(tick)
  save_cards(tab, call_signs)
  switch_on(tab, frame_rate: frame_rate)
}

// Every frame has to be drawn while a test waits, so fewer make it quicker.
fn switch_on(tab: BrowserTab, frame_rate: Int) -> BrowserTab {
  tab.set_frame_rate(frame_rate)
  tab.click("Switch on and listen")
  tab
}

// This is 21:21 on the first night.
const early_card = 64_090

// Saves a logbook as another tab would. Its form is written out, so that a change to it is noticed.
pub fn save_cards(
  tab: BrowserTab,
  call_signs: [Str],
  heard_at: Tick = early_card,
  is_heard: Bool = true,
) {
  cards = call_signs.map(sign => "\{\"call_sign\":\"{sign}\",\"heard_at\":{heard_at}}")
  tab.store(:local, "night-dial.logbook", "\{\"cards\":[{cards.join(",")}]}", is_heard: is_heard)
}

pub fn save_all_cards(tab: BrowserTab) { save_cards(tab, stations.map(it => it.call_sign)) }

fn saved_clock(tab: BrowserTab) -> Setting {
  saved = tab.stored(:local, "night-dial.clock") else panic("the clock is saved")
  json.try_decode<Setting>(saved) else panic("the clock can be read")
}

fn save_clock(tab: BrowserTab, setting: Setting, is_heard: Bool) {
  tab.store(:local, "night-dial.clock", json.encode(setting), is_heard: is_heard)
}

// Changes the saved clock as a doze in an earlier release's tab would, with no record of the doze.
pub fn put_clock_forward(tab: BrowserTab, tick_count: Int, is_heard: Bool = true) {
  save_clock(tab, Setting { lead: saved_clock(tab).lead + tick_count }, is_heard)
}

// Changes the saved clock as a tab of this release would, for a doze that's pressed at `moment`.
pub fn doze_in_another_tab(tab: BrowserTab, to: Tick, moment: Moment) {
  var setting = saved_clock(tab)
  setting.doze_to(to, moment)
  save_clock(tab, setting, true)
}

// Adding to `lost` stalls the page for that long, which leaves it behind until its next tick.
// Taking from it sets the device's clock back.
pub data StallingClock { lost: Duration = 0s }

pub StallingClock is DeviceClock {
  fn reading(self, real: Moment) -> Moment { real + @lost }
}

// The date and the season, the night, and the time.
pub fn clock(tab: BrowserTab) -> List<Text> { tab.texts(css(".date, .clock > *")) }

pub fn frequency(tab: BrowserTab) -> Text { tab.texts(css(".frequency b")).join("") }

pub fn is_held(tab: BrowserTab) -> Bool { tab.attribute("Hold the dial", "aria-pressed") == "true" }

pub fn middle_of(tab: BrowserTab, part: Str, whole: Str) -> F64 {
  (inner, outer) = (tab.bounding_box(css(part)), tab.bounding_box(css(whole)))
  (inner.x + inner.width / 2.0 - outer.x) / outer.width
}

pub fn heading(tab: BrowserTab) -> Text { tab.texts(css(".notepad h2")).join("") }

pub fn advice(tab: BrowserTab) -> Text { tab.texts(css(".notepad .advice")).join("") }

pub fn is_owed(tab: BrowserTab) -> Bool { tab.count(css(".notepad .owed")) == 1 }

pub fn news(tab: BrowserTab) -> List<Text> { tab.texts(css(".notepad [role=status] p")) }

pub fn notes_shown(tab: BrowserTab) -> Int { tab.count(css(".notepad > .staff rect")) }

// The seasons that are stamped on the cards in a part of the page.
pub fn stamps_shown(tab: BrowserTab, part: Str) -> List<Text> { tab.texts(css("{part} .stamped")) }

// The x of a point that's this far across the picture, which at first shows 6,105 to 6,225 kHz.
pub fn picture_x(tab: BrowserTab, across: F64) -> F64 {
  tab.bounding_box(css(".glass")).width * across
}

pub fn point_at_picture(tab: BrowserTab, across: F64) {
  tab.point_at(css(".glass"), picture_x(tab, across), 100.0)
}

pub fn click_picture(tab: BrowserTab, across: F64) {
  point_at_picture(tab, across)
  tab.pointer_down()
  tab.pointer_up()
}
