import test_tabs { BrowserTab, css, open_tab }
import ./model/particles { arrivals }

// The clock is stopped at two, which makes every figure exact.
pub fn open_paused(address: Str = "/?afternoon=417") -> BrowserTab {
  tab = open_tab(address)
  tab.click("Pause")
  tab
}

pub fn skip(tab: BrowserTab, minutes: Int) {
  for _ in 0..minutes / 5 { tab.click("Skip 5 min") }
}

pub fn text_of(tab: BrowserTab, selector: Str) -> Text { tab.texts(css(selector)).join(" | ") }

// The particles of afternoon 417 between two times, which are in seconds.
pub fn particles_between(from: Int, to: Int) -> Int {
  var count = 0
  for second in from..to { count += arrivals(417, second).size }
  count
}
