import test_tabs { css }
import ./helpers { on_night, open_with_cards }

with test_tabs

test "a logged station's tag has its call sign, and its name once there's room" {
  set_time_limit(120s)
  tab = open_with_cards(on_night(1, 21, 14), ["KRF"])
  tab.click("Zoom in")
  expect tab.texts(css(".tag")) == ["?", "KRF", "?"]
  tab.click("Zoom in")
  expect tab.texts(css(".tag")) == ["Radio Karafuu"]
}
