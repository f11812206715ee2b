import test_tabs { css, wait }
import ../page_helpers { open_paused, open_start, particles_between, skip, text_of }

with test_tabs

// Left alone, afternoon 417 is sensitive for its first 629 seconds.
test "the report gives the estimate beside the truth, and says where the time went" {
  set_time_limit(120s)
  expect (particles_between(0, 629), particles_between(0, 7200), true_rate(417))
    == (445, 5_317, 450)
  tab = open_paused()
  skip(tab, 115)
  expect tab.count(css(".truth")) == 0 and not tab.is_visible("True rate")
  skip(tab, 5)
  expect text_of(tab, ".report h2") == "Sensitive for 8% of the afternoon"
  expect text_of(tab, ".report hgroup p") == "You counted 445 of the 5,317 particles that passed."
  expect text_of(tab, ".report dd") == "42.4 a minute | 45.0 a minute | 3.7 a minute"
  expect text_of(tab, ".report .verdict")
    == "The true rate is inside your likely range of 38.6 to 46.7."
  expect text_of(tab, ".report li span")
    == "The tray needs more dry ice | 74 min 34 s | The felt is too dry | 34 min 57 s"

  tab.click("Look back")
  expect tab.attribute(css(".truth"), "y1") == "-450"
  expect tab.is_disabled("Warm lid")
    and tab.is_disabled("Add ice")
    and tab.count(css(".advice")) == 0
  tab.click("Report")
  expect tab.count(css(".report")) == 1
}

test "an afternoon with no sensitive time reports no estimate, though the same particles passed" {
  set_time_limit(120s)
  tab = open_paused()
  tab.type("Clearing voltage", "600")
  skip(tab, 120)
  expect text_of(tab, ".report hgroup p") == "You counted 0 of the 5,317 particles that passed."
  expect text_of(tab, ".report dd") == "— | 45.0 a minute | —"
  expect tab.is_visible("The chamber was never sensitive, so there was nothing to measure.")

  tab.click("Same particles again")
  expect text_of(tab, ".clock") == "2:00:00 pm" and tab.value("Clearing voltage") == "160"
  skip(tab, 5)
  expect tab.texts(css(".rate dd"))[0] == "{particles_between(0, 300)}"
}

test "the same particles come again to the same start" {
  set_time_limit(120s)
  tab = open_start("Left in a fog", 12)
  skip(tab, 120)
  tab.click("Same particles again")
  expect text_of(tab, ".clock, .condition") == "2:00:00 pm | Foggy"
  expect tab.address() == "/?afternoon=12"
}

test "the clock stops at four, whether it runs there or a skip would overshoot" {
  set_time_limit(120s)
  tab = open_paused()
  tab.set_frame_rate(4)
  skip(tab, 115)
  tab.click("60×")
  wait(1100ms)
  if each(true, false) { skip(tab, 5) } else { wait(6s) }
  expect text_of(tab, ".clock") == "4:00:00 pm" and tab.count(css(".report")) == 1
}

test "a range that misses the true rate says so" {
  estimate = Estimate { rate: 300, low: 280, high: 320, uncorrected_rate: 10, corrected_count: 1 }
  expect verdict(estimate, 320).contains("inside") and verdict(estimate, 330).contains("outside")
  expect verdict(estimate, 270).contains("outside")
}

test "an afternoon that loses no time is told so, and is kept once though another is called off" {
  set_time_limit(120s)
  tab = open_paused()
  tab.type("Alcohol supply", "4")
  for minutes in [35, 45] {
    skip(tab, minutes)
    tab.click("Add ice")
  }

  skip(tab, 40)
  expect text_of(tab, ".report hgroup p") == "You counted 5,317 of the 5,317 particles that passed."
  expect text_of(tab, ".report .yours dd, .report .uncorrected dd")
    == "44.3 a minute | 44.3 a minute"
  expect tab.is_visible("Not a second was lost. You’re ready for the real one.")

  tab.click("Another afternoon")
  expect text_of(tab, "dialog h2") == "New afternoon"
  tab.click("Cancel")
  expect text_of(tab, ".clock") == "4:00:00 pm" and tab.count(css("dialog")) == 0
  expect tab.is_enabled("Report")
  expect text_of(tab, ".notebook td")
    == "1 | 417 | Already running | 5,317 | 100% | 44.3 a minute | —"
}

test "afternoon 22, left alone, is one whose likely range misses the true rate" {
  set_time_limit(120s)
  tab = open_paused("/?afternoon=22")
  skip(tab, 120)
  expect text_of(tab, ".report hgroup p") == "You counted 557 of the 5,894 particles that passed."
  expect text_of(tab, ".report dd") == "53.1 a minute | 48.0 a minute | 4.6 a minute"
  expect text_of(tab, ".report .verdict")
    == "The true rate is outside your likely range of 48.8 to 57.8. Chance does that about one time in 20."
}
