import test_tabs { BrowserTab, css }
import ../page_helpers { open_drill, open_paused, open_warm, run_on, skip, text_of }

with test_tabs

const buttons: List<Text> = [
  "Check the heater", "Check the ice", "Check the tube", "Check the lead", "Ask the console",
]

fn score(tab: BrowserTab) -> Text { text_of(tab, ".score b") }

test "an ordinary afternoon has no checks, score or guide to mishaps, and a drill has" {
  (address, panels, signs) = each(("/?afternoon=417", 0, 0), ("/?afternoon=417&drill=1", 1, 4))
  tab = open_paused(address)
  expect tab.count(css(".drill")) == panels and tab.count(css(".guide .signs li")) == signs
}

test "the console's answer is of the moment that it was asked, and marks no control" {
  tab = open_warm(30, -30, 4, 0, is_drill: true)
  run_on(tab, 180)
  expect text_of(tab, ".diagnosis") == "Blank" and text_of(tab, ".answer") == ""
  tab.click("Ask the console")
  answer = text_of(tab, ".answer")
  expect text_of(tab, ".answer .when, .answer b, .answer strong")
    == "Asked at 2:03:00 | Fog is coming: the voltage is too low | Turn the clearing voltage up."
  expect tab.count(css(".advised, .advice")) == 0

  run_on(tab, 120)
  expect text_of(tab, ".clock, .diagnosis") == "2:05:00 pm | Foggy"
  expect text_of(tab, ".answer") == answer and score(tab) == "0"
}

test "asking brings the early warning that an ordinary afternoon would have" {
  tab = open_paused("/?afternoon=417&drill=1")
  skip(tab, 5)
  tab.click("Ask the console")
  expect text_of(tab, ".answer b, .answer strong")
    == "Every particle leaves a trail | The felt is losing alcohol faster than it drips in."
}

// The lead comes off drill 1 at 2:10:47.
test "a lead that's off shows in the gauges and not the slider, and only its own check finds it" {
  set_time_limit(120s)
  tab = open_drill(1)
  run_on(tab, 647 + 20)
  expect text_of(tab, ".condition") == "Foggy"
  run_on(tab, 130)
  expect text_of(tab, ".knob-voltage .setting, .knob-voltage .amount") == "160 V | 100%"
  tab.click("Check the heater")
  expect text_of(tab, ".outcome span") == "Checked at 2:13:17 | Nothing is wrong with the heater."
  expect score(tab) == "0"
  tab.click("Check the lead")
  expect text_of(tab, ".outcome .found") == "A lead has come off. It’s mended now."
  expect score(tab) == "13"
  run_on(tab, 15)
  expect text_of(tab, ".condition") == "Sensitive"

  skip(tab, 110)
  tab.click("Look back")
  tab.click(css(".logbook th button", text: "From"))
  expect tab.texts(css(".logbook td"))[6..8] == ["Foggy", "A lead has come off"]
  expect tab.texts(css(".logbook td"))[10] == "2:13:17"
  expect buttons.all(button => tab.is_disabled(button)) and score(tab) == "13"
}

// The ice slips in drill 4 at 2:15:18, and again at 2:39:20.
test "asking names slipped ice and its check, and mends nothing" {
  set_time_limit(120s)
  tab = open_drill(4)
  run_on(tab, 918 + 150)
  tab.click("Ask the console")
  expect text_of(tab, ".answer b, .answer strong") == "The ice has slipped | Check the ice."
  tab.click("Check the ice")
  expect score(tab) == "13" and text_of(tab, ".answer b") == "The ice has slipped"
  run_on(tab, 150)
  expect text_of(tab, ".condition") == "Sensitive"
}

// The heater cuts out in drill 11 at 2:11:40.
test "asking names a heater that has cut out while the chamber is still sensitive" {
  tab = open_drill(11)
  run_on(tab, 700 + 180)
  expect text_of(tab, ".condition, .knob-lid .setting, .knob-lid .actual")
    == "Sensitive | 30 °C | Now at 10.0 °C"
  tab.click("Ask the console")
  expect text_of(tab, ".answer b, .answer strong") == "The heater has cut out | Check the heater."
}

test "one check mends two of a kind, a second is wrong, and another drill starts clean" {
  set_time_limit(120s)
  tab = open_drill(4)
  run_on(tab, 49 * 60)
  tab.click("Check the ice")
  expect text_of(tab, ".outcome .found") == "The ice has slipped, 2 times over. It’s mended now."
  expect score(tab) == "16"
  tab.click("Check the ice")
  expect text_of(tab, ".outcome span") == "Checked at 2:49:00 | Nothing is wrong with the ice."
  tab.click("Ask the console")
  expect score(tab) == "6"

  tab.click("New afternoon")
  tab.click("Begin")
  expect text_of(tab, ".outcome, .score b, .answer") == " | 0 | "
}

test "at 1366 by 768 the buttons are in view with the chamber and the sliders, and stay put" {
  tab = open_warm(30, -30, 4, 0, is_drill: true)
  tab.resize(1366, 768)
  first = tab.bounding_box("Ask the console")
  tab.click("Ask the console")
  tab.click("Check the heater")
  expect tab.bounding_box("Ask the console") == first
  for part in ["h1", "canvas", ".controls", ".drill"] {
    box = tab.bounding_box(css(part))
    expect box.y >= 0.0 and box.y + box.height <= 768.0 and box.x + box.width <= 1366.0
  }
}
