import test_tabs { css, open_tab, wait }

with test_tabs

test "the clock starts in the evening, and carries on while the page is closed" {
  tab = open_tab("/")
  expect tab.texts(css(".clock > *")) == ["Night 1", "21:14"]
  wait(2s)
  expect tab.texts(css(".clock b")) == ["21:15"]
  tab.close()
  wait(50m)
  expect open_tab("/").texts(css(".clock > *")) == ["Night 2", "22:15"]
}
