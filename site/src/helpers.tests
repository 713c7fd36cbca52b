import test_tabs { BrowserTab, css, open_blank_tab }

// A small window and few frames keep a test quick, since it draws without a GPU.
pub fn open_plaza() -> BrowserTab {
  tab = open_blank_tab()
  tab.resize(800, 600)
  tab.set_frame_rate(10)
  tab.visit("/")
  tab
}

pub fn readouts(tab: BrowserTab) -> List<Text> { tab.texts(css(".readouts dd")) }
