import test_tabs { css }
import ../page_helpers { open_paused, particles_between, skip, text_of }

with test_tabs

test "the logbook lists each spell with its cause, newest first" {
  tab = open_paused()
  expect tab.is_visible("Spells are noted here once the clock runs.")
  skip(tab, 5)
  tab.type("Alcohol supply", "4")
  tab.type("Clearing voltage", "600")
  skip(tab, 10)
  expect tab.texts(css(".logbook td")) == [
    "2:05:00", "Faded", "The voltage is too high", "10 min", "not counted",
    "2:00:00", "Sensitive", "Every particle leaves a trail", "5 min", "{particles_between(0, 300)}",
  ]

  tab.click(css(".logbook th button", text: "Lasted"))
  expect text_of(tab, ".spell") == "Sensitive | Faded"
}
