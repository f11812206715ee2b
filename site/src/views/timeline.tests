import test_tabs { BrowserTab, css }
import ../page_helpers { open_paused, open_warm, particles_between, skip }

with test_tabs

fn points(tab: BrowserTab, selector: Str) -> List<Text> {
  text = tab.attribute(css(selector), "points") else ""
  text.split(' ').map(point => Text(point)).filter(point => not point.is_empty())
}

test "the timeline is empty where the chamber was blank, and its lines start with sensitive time" {
  tab = open_paused()
  tab.type("Clearing voltage", "600")
  skip(tab, 5)
  expect tab.attribute(css("path.ready"), "d") == ""
  expect points(tab, ".estimate") == [] and points(tab, ".uncorrected") == []

  tab.type("Clearing voltage", "160")
  tab.type("Alcohol supply", "4")
  skip(tab, 5)
  ready = tab.attribute(css("path.ready"), "d") else ""
  expect ready.starts_with("M330 -1V-7h-30V-1Z") and ready.split('M').list().size == 11
  expect tab.attribute(css("path.fog"), "d") == ""

  // The 208 trails came in five sensitive minutes, out of ten.
  expect points(tab, ".estimate").first() == "330,{-20 * particles_between(300, 330)}"
  expect points(tab, ".estimate").last() == "600,-416"
  expect points(tab, ".uncorrected").last() == "600,-208"
  expect points(tab, "polygon.range")[9..11] == ["600,-478", "600,-362"]
  expect tab.attribute(css(".spells .look-faded"), "width") == "300"
  expect tab.attribute(css(".spells .look-sensitive"), "x") == "300"
}

test "fog is drawn where it formed" {
  tab = open_paused()
  tab.type("Clearing voltage", "0")
  tab.type("Alcohol supply", "8")
  skip(tab, 10)

  // With no field, everything past 4× is fog, and a wet felt keeps that from 0.5 to 4.5 cm.
  expect (tab.attribute(css("path.fog"), "d") else "").ends_with("M600 -1V-9h-30V-1Z")
}

test "an estimate above 60 a minute is still on the chart" {
  tab = open_warm(44, -38, 8, 160, number: 61)
  skip(tab, 10)

  // There were 29 trails in the 25 seconds before the fog.
  expect points(tab, ".estimate").last() == "600,-696"
  expect tab.attribute(css(".rates"), "viewBox") == "0 -800 7200 800"
  expect tab.texts(css(".second + .scale span")) == ["80", "40", "0"]
}
