import test_tabs { css }
import ../page_helpers { open_paused, open_warm, particles_between, run_on, skip, text_of }

with test_tabs

test "the logbook lists each spell with its cause, newest first" {
  tab = open_paused()
  expect tab.is_visible("Spells are noted here once the clock runs.")
  skip(tab, 5)
  tab.type("Alcohol supply", "4")
  tab.type("Clearing voltage", "600")
  skip(tab, 10)
  expect tab.texts(css(".logbook td")) == [
    "2:05:00", "Faded", "The voltage is too high", "10 min", "not counted",
    "2:00:00", "Sensitive", "Every particle leaves a trail", "5 min", "{particles_between(0, 300)}",
  ]

  tab.click(css(".logbook th button", text: "Lasted"))
  expect text_of(tab, ".spell") == "Sensitive | Faded"
}

test "a drill's logbook and timeline join spells that look alike, and get their causes back at four" {
  set_time_limit(120s)
  tab = open_warm(30, -30, 4, 160, is_drill: true)
  run_on(tab, 590)
  expect text_of(tab, ".clock") == "2:09:50 pm"
  expect tab.texts(css(".logbook td")) == [
    "2:05:35", "Sensitive", "4 min 15 s", "171",
    "2:00:00", "Faded", "5 min 35 s", "not counted",
  ]
  expect tab.count(css(".spells rect")) == 2
  expect tab.attribute(css(".spells .look-faded"), "data-tip") == "From 2:00:00: Faded"

  skip(tab, 115)
  tab.click("Look back")
  tab.click(css(".logbook th button", text: "From"))
  expect tab.texts(css(".logbook td"))[..10] == [
    "2:00:00", "Faded", "The plate is still cooling", "2 min 22 s", "not counted",
    "2:02:22", "Faded", "The vapor is still spreading", "3 min 13 s", "not counted",
  ]
}
