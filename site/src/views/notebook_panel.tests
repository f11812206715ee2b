import test_tabs { BrowserTab, css, wait }
import ../page_helpers { open_paused, skip, text_of }

with test_tabs

test "each finished afternoon is noted once, and is still there after a reload" {
  set_time_limit(120s)
  tab = open_paused()
  expect tab.is_visible("Reach four o’clock, and the result is kept here.")
  skip(tab, 120)
  tab.click("Look back")
  tab.click("Report")
  tab.click("Same particles again")
  tab.click("Pause")
  tab.type("Clearing voltage", "600")
  skip(tab, 120)
  tab.reload()
  expect tab.texts(css(".notebook td")).chunks(7).map(row => row.join(" | ")) == [
    "2 | 417 | Already running | 5,317 | 0% | — | —",
    "1 | 417 | Already running | 5,317 | 8% | 42.4 a minute | —",
  ]
}

test "a notebook that can't be read, or can't be saved, doesn't stop the afternoon" {
  set_time_limit(120s)
  tab = open_paused()
  tab.store(:local, "cloud-chamber-notebook", "smudged")
  tab.set_storage_full(true)
  skip(tab, 120)
  expect text_of(tab, ".report h2") == "Sensitive for 8% of the afternoon"
}

// The try and the afternoon's number, for each row.
fn tries_in(tab: BrowserTab) -> List<Text> {
  tab.texts(css(".notebook td")).chunks(7).map(row => "{row[0]}: {row[1]}")
}

test "the last 20 results are kept, and the oldest goes" {
  set_time_limit(120s)
  rest = `"start":"warm","arrived":4000,"sensitive_percent":50,"rate":333`
  earlier = List.filled_by(20, age => "\{\"ordinal\":{20 - age},\"number\":5,{rest}}")
  tab = open_paused()
  tab.store(:local, "cloud-chamber-notebook", "\{\"attempts\":[{earlier.join(",")}]}")
  skip(tab, 120)
  tab.reload()
  expect tries_in(tab) == ["21: 417"] + List.filled_by(19, age => "{20 - age}: 5")
}

test "two tabs whose clocks run to four together each have their afternoon noted, once" {
  set_time_limit(120s)
  tabs = [open_paused(), open_paused("/?afternoon=12")]
  for tab in tabs {
    tab.set_frame_rate(4)
    skip(tab, 115)
  }

  for tab in tabs { tab.click("60×") }
  wait(7s)
  for tab in tabs {
    expect text_of(tab, ".clock") == "4:00:00 pm"
    tab.click("Look back")
    expect tries_in(tab) == ["2: 12", "1: 417"] or tries_in(tab) == ["2: 417", "1: 12"]
  }
}

test "a drill's score is kept, even if it's 0, and a result that was saved before drills has a dash" {
  set_time_limit(120s)
  saved = `{"attempts":[{"ordinal":1,"number":5,"start":"warm","arrived":4000,"sensitive_percent":50,"rate":333}]}`
  tab = open_paused("/?afternoon=417&drill=1")
  tab.store(:local, "cloud-chamber-notebook", saved)
  skip(tab, 120)
  tab.click("Same particles again")
  tab.click("Pause")

  // The tube has been blocked since 2:21:28.
  skip(tab, 25)
  tab.click("Check the tube")
  skip(tab, 95)
  tab.reload()
  expect tab.texts(css(".notebook td")).chunks(7).map(row => "{row[1]}: {row[6]}")
    == ["417: 17", "417: 0", "5: —"]
}
