import test_tabs { css }
import ../page_helpers { open_paused, skip, text_of }

with test_tabs

test "each finished afternoon is noted once, and is still there after a reload" {
  set_time_limit(120s)
  tab = open_paused()
  expect tab.is_visible("Reach four o’clock, and the result is kept here.")
  skip(tab, 120)
  tab.click("Look back")
  tab.click("Report")
  tab.click("Same particles again")
  tab.click("Pause")
  tab.type("Clearing voltage", "600")
  skip(tab, 120)
  tab.reload()
  expect tab.texts(css(".notebook td")).chunks(6).map(row => row.join(" | ")) == [
    "2 | 417 | Already running | 5,317 | 0% | —",
    "1 | 417 | Already running | 5,317 | 8% | 42.4 a minute",
  ]
}

test "a notebook that can't be read, or can't be saved, doesn't stop the afternoon" {
  set_time_limit(120s)
  tab = open_paused()
  tab.store(:local, "cloud-chamber-notebook", "smudged")
  tab.set_storage_full(true)
  skip(tab, 120)
  expect text_of(tab, ".report h2") == "Sensitive for 8% of the afternoon"
}
