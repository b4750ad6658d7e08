import test_tabs { BrowserTab, css, wait }
import ./helpers { frequency, news, on_night, open_with_cards }

with test_tabs

// These take a spot in the window, and press whatever is there by then.
fn press_spot(tab: BrowserTab, spot: (F64, F64), is_finger: Bool) {
  page = tab.bounding_box(css("body"))
  (x, y) = (spot.0 - page.x, spot.1 - page.y)
  if is_finger {
    tab.finger_down(css("body"), x, y)
  } else {
    tab.point_at(css("body"), x, y)
    tab.pointer_down()
  }
}

fn lift(tab: BrowserTab, is_finger: Bool) {
  if is_finger { tab.finger_up() } else { tab.pointer_up() }
}

fn click_spot(tab: BrowserTab, spot: (F64, F64), is_finger: Bool) {
  press_spot(tab, spot, is_finger)
  lift(tab, is_finger)
}

// Scrolls a button to this far down the window, and gives its middle.
fn bring_to(tab: BrowserTab, button: Str, y: F64) -> (F64, F64) {
  tab.focus(button)
  before = tab.bounding_box(button)
  tab.scroll_by(button, 0.0, before.y + before.height / 2.0 - y)
  box = tab.bounding_box(button)
  expect (box.y + box.height / 2.0).is_near(y, 1.0)
  (box.x + box.width / 2.0, y)
}

fn open_with_moths_card(is_phone: Bool) -> BrowserTab {
  tab = open_with_cards(on_night(61, 21, 5), ["MTH"], frame_rate: 5)
  if is_phone { tab.resize(390, 800) }
  tab
}

test "a double click on a frequency tunes to it, and a click a second later tunes as usual" {
  set_time_limit(120s)
  tab = open_with_moths_card(false)
  spot = bring_to(tab, "Tune to The Moth Lantern", 400.0)
  click_spot(tab, spot, false)
  gap = each(100ms, 300ms)
  wait(gap)
  click_spot(tab, spot, false)
  if each(false, true) {
    wait(2s)
    expect frequency(tab) == "6,181.0"
  } else {
    wait(1s - gap)
    click_spot(tab, spot, false)
    wait(2s)
    expect frequency(tab) > "6,200.0"  // The spot is well to the right of the needle.
  }
}

test "a double tap on Wake me earns the stamp, and a tap a second later tunes as usual" {
  set_time_limit(120s)
  tab = open_with_moths_card(true)
  spot = bring_to(tab, "Wake me for The Moth Lantern", 400.0)
  click_spot(tab, spot, true)
  wait(200ms)
  click_spot(tab, spot, true)
  if each(false, true) {
    tab.set_frame_rate(1)
    wait(15s)
    expect frequency(tab) == "6,181.0"
    expect news(tab) == ["New stamp: winter, from The Moth Lantern."]
  } else {
    wait(800ms)
    click_spot(tab, spot, true)
    wait(2s)
    expect frequency(tab) > "6,200.0"
  }
}

fn controls(tab: BrowserTab) -> List<Text?> {
  [
    frequency(tab),
    tab.value("Volume"),
    tab.attribute("Power", "aria-pressed"),
    tab.attribute("Hold the dial", "aria-pressed"),
    tab.texts(css(".scale > span")).join(" "),
  ]
}

test "a second press does nothing, whatever part of the set has come under it, and however long it is" {
  set_time_limit(240s)
  is_phone = each(false, true)
  button =
    each("Tune to The Moth Lantern", "Wake me for The Moth Lantern", "Wake me for Skerry Light")
  tab = open_with_moths_card(is_phone)
  if not is_phone { tab.resize(1280, 640) }  // In this, any of those rows can reach the top.
  tab.type("Tuning", "6181000")
  wanted = controls(tab)
  top = tab.bounding_box(css(".set")).y
  heights = tab.bounding_boxes(css(".whole-band, .glass, .band button, .frequency, .power"))
    .map(box => (box.y + box.height / 2.0 - top).to_int_clamped())
  for height in Set.of(heights) {
    if button.contains("Moth") { tab.type("Tuning", "6165000") }
    (x, y) = bring_to(tab, button, F64(height))
    click_spot(tab, (x, y), is_phone)
    clock = tab.stored(:local, "night-dial.clock")
    wait(490ms)
    press_spot(tab, (x - 10.0, y + 5.0), is_phone)
    wait(200ms)
    lift(tab, is_phone)
    wait(1s)
    expect controls(tab) == wanted and tab.stored(:local, "night-dial.clock") == clock
  }
}

test "a press somewhere else works at once" {
  set_time_limit(120s)
  tab = open_with_moths_card(false)
  (x, y) = bring_to(tab, "Tune to The Moth Lantern", 400.0)
  click_spot(tab, (x, y), false)
  click_spot(tab, (x + 60.0, y), false)
  wait(2s)
  expect frequency(tab) > "6,190.0"
}
