import test_tabs { BoundingBox, css, open_blank_tab, open_tab }

with test_tabs

fn holds(outer: BoundingBox, inner: BoundingBox) -> Bool {
  outer.x <= inner.x
    and inner.x + inner.width <= outer.x + outer.width
    and outer.y <= inner.y
    and inner.y + inner.height <= outer.y + outer.height
}

test "a narrow phone shows the whole of the switch, the volume and the tuning buttons" {
  set_time_limit(120s)
  tab = open_blank_tab()
  tab.add_touch_screen()
  tab.resize(each(320, 340), 640)
  tab.visit("/")
  for control in ["Power", "Volume", "Previous station", "Next station", "Hold the dial"] {
    expect holds(tab.bounding_box(css(".set")), tab.bounding_box(control))
  }

  expect not tab.overflows_horizontally(css("html"))
}

test "with all of the band shown on a phone, the scale has just the labels that fit" {
  set_time_limit(120s)
  tab = open_tab("/")
  tab.click("Show all")
  for width in [320, 340, 390] {
    tab.resize(width, 640)
    expect tab.texts(css(".scale > span")) == ["6,050", "6,100", "6,150", "6,200", "6,250"]
  }
}
