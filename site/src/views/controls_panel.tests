import test_tabs
import ../page_helpers { console_of, open_paused, skip, text_of }

with test_tabs

test "the gauges show what the chamber is doing" {
  tab = open_paused()
  expect text_of(tab, ".setting") == "30 °C | −30 °C | 1 mL/h | 160 V"
  expect text_of(tab, ".actual") == "Now at 30.0 °C | Now at −30.0 °C | Evaporating 2.8 mL/h"
  expect text_of(tab, ".amount") == "1277 g | 42% wet | 10.1 mL | 15%"
}

test "the felt dries, the console says so, and its advice brings the trails back" {
  tab = open_paused()
  expect console_of(tab) == "Sensitive | Every particle leaves a trail"
  skip(tab, 5)
  expect console_of(tab)
    == "Sensitive | Every particle leaves a trail | The felt is losing alcohol faster than it drips in."
  skip(tab, 15)
  expect console_of(tab)
    == "Blank | The felt is too dry | Turn the alcohol supply up. | Alcohol supply | Turn up"

  tab.type("Alcohol supply", "12")
  expect console_of(tab) == "Blank | The felt is soaking up alcohol | Give it a moment."
  skip(tab, 5)
  expect text_of(tab, ".condition") == "Sensitive"
}

test "too much alcohol fogs the chamber, and turning it down clears the fog" {
  tab = open_paused()
  tab.type("Alcohol supply", "15")
  skip(tab, 10)
  expect console_of(tab)
    == "Foggy | The felt is dripping | Turn the alcohol supply down. | Alcohol supply | Turn down"

  tab.type("Alcohol supply", "3")
  skip(tab, 5)
  expect text_of(tab, ".condition") == "Sensitive"
}

test "the plate warms, and ice can be added only while there's room and a spare" {
  tab = open_paused()
  tab.type("Alcohol supply", "4")
  expect tab.is_disabled("Add ice") and tab.is_visible("2 spare, no room yet")
  skip(tab, 50)
  expect console_of(tab) == "Blank | The tray needs more dry ice | Add ice. | Add ice"
  tab.click("Add ice")
  expect tab.is_disabled("Add ice") and tab.is_visible("1 spare, no room yet")
  skip(tab, 30)
  expect text_of(tab, ".condition") == "Sensitive"
  tab.click("Add ice")
  expect tab.is_visible("None left")
}
