import test_tabs { BrowserTab, open_tab, wait }

// Opens the page, which is tuned to Radio Karafuu, and listens through its call at 21:20.
pub fn hear_first_tune() -> BrowserTab {
  tab = open_tab("/")
  tab.set_frame_rate(5)
  tab.click("Switch on and listen")
  tab.click("Skip the wait")
  wait(8s)
  tab
}
