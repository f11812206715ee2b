import test_tabs { css, open_tab, wait }
import ../page_helpers { open_paused, open_start, skip, text_of }

with test_tabs

test "a new afternoon starts from two o'clock with nothing counted, and goes in the address" {
  tab = open_paused()
  skip(tab, 5)
  tab.click("New afternoon")
  tab.click("From room temperature")
  tab.type("Afternoon number", "12")
  tab.click("Begin")
  expect tab.address() == "/?afternoon=12" and text_of(tab, "hgroup p").starts_with("Afternoon 12.")
  expect text_of(tab, ".clock, .condition") == "2:00:00 pm | Blank"
  expect text_of(tab, ".rate dd") == "0 | 0 s | 0 s | —"
  expect tab.value("Cold plate") == "-10" and tab.count(css(".spells rect")) == 0
}

test "a number that's blank or out of range can't be begun" {
  tab = open_paused()
  tab.click("New afternoon")
  for typed in ["", "0", "10000", "cloud"] {
    tab.type("Afternoon number", "5")
    expect tab.is_enabled("Begin")
    tab.type("Afternoon number", typed)
    expect tab.is_disabled("Begin")
  }
}

test "the clock waits for the dialog, and canceling it loses nothing" {
  tab = open_tab("/?afternoon=417")
  tab.set_frame_rate(4)
  skip(tab, 5)
  tab.click("New afternoon")
  tab.click("Left in a fog")
  wait(2s)
  tab.press("escape")
  expect text_of(tab, ".clock, .condition") == "2:05:00 pm | Sensitive"
  wait(1s)
  expect text_of(tab, ".clock") == "2:05:10 pm"
}

test "an address with a bad number gets an afternoon all the same" {
  tab = open_paused("/?afternoon={each("0", "fog")}")
  expect text_of(tab, ".condition") == "Sensitive"
}

test "a drill can have any start, and the heading and the address say that it's one" {
  (start, condition) = each(
    ("Already running", "Sensitive"),
    ("From room temperature", "Blank"),
    ("Left in a fog", "Foggy"),
  )
  tab = open_paused()
  expect text_of(tab, "h1") == "Coaxing the Cloud Chamber"
  tab.click("New afternoon")
  tab.click(start)
  tab.click("Drill")
  tab.type("Afternoon number", "12")
  tab.click("Begin")
  expect tab.address() == "/?afternoon=12&drill=1" and text_of(tab, ".diagnosis") == condition
  expect text_of(tab, "h1") == "Coaxing the Cloud Chamber Drill"
}

test "a link opens a drill, and the next afternoon is one too unless that's unchecked" {
  tab = open_paused("/?afternoon=417&drill=1")
  expect text_of(tab, "h1 .badge") == "Drill"
    and text_of(tab, "hgroup p").starts_with("Afternoon 417.")
  tab.click("New afternoon")
  expect tab.is_checked("Drill")
  tab.click("Drill")
  tab.type("Afternoon number", "12")
  tab.click("Begin")
  expect tab.address() == "/?afternoon=12" and tab.count(css("h1 .badge")) == 0
  expect text_of(tab, ".diagnosis h2") == "Every particle leaves a trail"
  expect tab.count(css(".logbook th", text: "Diagnosis")) == 1
}

test "a link carries the number and the drill, but not the start" {
  tab = open_start("Left in a fog", 12, is_drill: true)
  expect tab.address() == "/?afternoon=12&drill=1" and text_of(tab, ".diagnosis") == "Foggy"

  linked = open_paused(tab.address())
  expect text_of(linked, "h1 .badge, .diagnosis") == "Drill | Sensitive"
  expect text_of(linked, ".setting") == "30 °C | −30 °C | 1 mL/h | 160 V"

  ordinary = open_paused("/?afternoon=12&drill=0")
  expect ordinary.count(css("h1 .badge, .drill")) == 0
  expect text_of(ordinary, ".diagnosis h2") == "Every particle leaves a trail"
}
