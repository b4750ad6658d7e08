import test_tabs { BoundingBox, BrowserTab, css, open_blank_tab, open_tab }
import ./helpers { save_all_cards }

with test_tabs

fn holds(outer: BoundingBox, inner: BoundingBox) -> Bool {
  outer.x <= inner.x
    and inner.x + inner.width <= outer.x + outer.width
    and outer.y <= inner.y
    and inner.y + inner.height <= outer.y + outer.height
}

test "a narrow phone shows the whole of the switch, the volume and the tuning buttons" {
  set_time_limit(120s)
  tab = open_blank_tab()
  tab.add_touch_screen()
  tab.resize(each(320, 340), 640)
  tab.visit("/")
  for control in ["Power", "Volume", "Previous station", "Next station", "Hold the dial"] {
    expect holds(tab.bounding_box(css(".set")), tab.bounding_box(control))
  }

  expect not tab.overflows_horizontally(css("html"))
}

test "with all of the band shown on a phone, the scale has just the labels that fit" {
  set_time_limit(120s)
  tab = open_tab("/")
  tab.click("Show all")
  for width in [320, 340, 390] {
    tab.resize(width, 640)
    expect tab.texts(css(".scale > span")) == ["6,050", "6,100", "6,150", "6,200", "6,250"]
  }
}

// The set is at its narrowest on the smallest phone, and just after each change of layout.
const widths = [
  320, 330, 345, 360, 369, 375, 390, 480, 560, 600, 620, 704, 705, 769, 1024, 1025, 1100, 1280,
]

fn expect_whole(tab: BrowserTab, parts: Str, within: Str) {
  (frame, boxes) = (tab.bounding_box(css(within)), tab.bounding_boxes(css(parts)))
  for i, box in boxes {
    expect holds(frame, box)
    expect not boxes[..i].any(other => other.overlaps(box))
  }
}

test "at any width, no control or label of the set is cut off or lies over another" {
  set_time_limit(120s)
  tab = open_blank_tab()
  if each(false, true) { tab.add_touch_screen() }
  tab.visit("/")
  save_all_cards(tab)
  tab.click("Show all")
  for width in widths {
    tab.resize(width, 640)
    expect_whole(tab, ".set :is(button, input, .meter, .frequency)", ".set")
    expect_whole(tab, ".face span", ".set")
    expect_whole(tab, ".scale > *", ".scale")
    expect tab.texts(css(".scale > span")).size >= 5 and not tab.overflows_horizontally(css("html"))
  }
}
