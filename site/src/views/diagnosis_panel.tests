import test_tabs { css }
import ../page_helpers {
  console_of, open_paused, open_warm, run_on, set_controls, skip, skip_to_change, text_of,
}

with test_tabs

test "with no voltage, the advice from the start is to turn it up, and then to wait" {
  tab = open_warm(30, -30, 4, 0)
  expect console_of(tab)
    == "Blank | Fog is coming: the voltage is too low | Turn the clearing voltage up. | Clearing voltage | Turn up"
  run_on(tab, 3 * 60)
  expect text_of(tab, ".clock") == "2:03:00 pm"
  expect console_of(tab)
    == "Blank | Fog is coming: the voltage is too low | Turn the clearing voltage up. | Clearing voltage | Turn up"
  expect tab.is_visible("Nothing to measure")

  tab.type("Clearing voltage", "160")
  expect console_of(tab) == "Blank | The vapor is still spreading | Give it a moment."
}

test "the logbook gives the time before the fog as faded, under the cause that was shown" {
  tab = open_warm(30, -30, 4, 0)
  skip(tab, 10)
  expect console_of(tab)
    == "Foggy | The voltage is too low | Turn the clearing voltage up. | Clearing voltage | Turn up"
  expect tab.texts(css(".logbook td")) == [
    "2:04:52", "Foggy", "The voltage is too low", "5 min 8 s", "not counted",
    "2:00:00", "Faded", "Fog is coming: the voltage is too low", "4 min 52 s", "not counted",
  ]
}

test "the report keeps the time before the fog apart from the fog" {
  set_time_limit(120s)
  tab = open_warm(30, -30, 4, 0)
  skip(tab, 5)
  tab.type("Clearing voltage", "160")
  skip(tab, 115)
  expect text_of(tab, ".report .look-faded span")
    .contains("Fog is coming: the voltage is too low | 4 min 52 s")
  expect text_of(tab, ".report .look-foggy span").contains("The voltage is too low | 8 s")
}

test "a lid that's far too hot, or a plate that's far too cold, is marked at once" {
  tab = open_warm(44, -38, 8, 160)
  expect console_of(tab)
    == "Blank | Fog is coming: the lid is too hot | Turn the warm lid down. | Warm lid | Turn down"

  tab.type("Warm lid", "30")
  tab.type("Cold plate", "-42")
  tab.type("Alcohol supply", "4")
  expect console_of(tab)
    == "Blank | Fog is coming: the plate is too cold | Turn the cold plate up. | Cold plate | Turn up"
}

test "no voltage in a chamber that was close to fog is blamed, in the logbook and the report too" {
  set_time_limit(120s)
  tab = open_paused()
  set_controls(tab, 28, -34, 4, 160)
  skip(tab, 15)
  tab.type("Clearing voltage", "0")
  for seconds in [60, 9 * 60] {
    run_on(tab, seconds)
    expect console_of(tab)
      == "Foggy | The voltage is too low | Turn the clearing voltage up. | Clearing voltage | Turn up"
  }

  for minutes in [10, 35] {
    skip(tab, minutes)
    tab.click("Add ice")
  }

  skip(tab, 50)
  expect text_of(tab, ".report li span") == "The voltage is too low | 104 min 58 s"
  expect tab.texts(css(".logbook td"))[..5]
    == ["2:15:02", "Foggy", "The voltage is too low", "104 min 58 s", "not counted"]
}

test "a warm lid isn't blamed for having no voltage either" {
  set_time_limit(120s)
  tab = open_paused()
  set_controls(tab, 34, -32, 5, 160)
  skip(tab, 15)
  tab.type("Clearing voltage", "0")
  for seconds in [60, 9 * 60] {
    run_on(tab, seconds)
    expect console_of(tab)
      == "Foggy | The voltage is too low | Turn the clearing voltage up. | Clearing voltage | Turn up"
  }
}

test "too high a voltage is blamed in a chamber that had only just vapor enough" {
  tab = open_paused()
  set_controls(tab, 26, -26, 5, 160)
  skip(tab, 15)
  tab.type("Clearing voltage", "600")
  for minutes in [0, 10] {
    skip(tab, minutes)
    expect console_of(tab)
      == "Blank | The voltage is too high | Turn the clearing voltage down. | Clearing voltage | Turn down"
  }

  tab.type("Clearing voltage", "160")
  expect text_of(tab, ".condition") == "Sensitive"
}

test "the plate is blamed when it's at fault" {
  cold = open_paused()
  set_controls(cold, 28, -50, 4, 160)
  expect skip_to_change(cold) == "2:00:34"
  expect console_of(cold)
    == "Foggy | The plate is too cold | Turn the cold plate up. | Cold plate | Turn up"

  warm = open_paused()
  set_controls(warm, 30, -10, 4, 160)
  expect skip_to_change(warm) == "2:00:39"
  expect console_of(warm)
    == "Patchy | The plate is too warm | Turn the cold plate down. | Cold plate | Turn down"
}

test "at 120 V a close call goes against the lid, and at 100 V against the voltage" {
  tab = open_paused()
  set_controls(tab, 34, -32, 5, 160)
  skip(tab, 15)
  tab.type("Clearing voltage", "120")
  expect skip_to_change(tab) == "2:19:19"
  expect console_of(tab)
    == "Foggy | The lid is too hot | Turn the warm lid down. | Warm lid | Turn down"
  tab.type("Clearing voltage", "100")
  expect console_of(tab)
    == "Foggy | The voltage is too low | Turn the clearing voltage up. | Clearing voltage | Turn up"
  tab.type("Clearing voltage", "160")
  expect skip_to_change(tab) == "2:19:20" and text_of(tab, ".condition") == "Sensitive"
}

test "once the alcohol has run out, no control is marked" {
  set_time_limit(120s)
  tab = open_paused()
  tab.type("Alcohol supply", "15")
  skip(tab, 35)
  tab.click("Add ice")
  for time in ["2:40:21", "2:40:41", "2:59:05", "3:06:06"] { expect skip_to_change(tab) == time }
  expect console_of(tab) == "Patchy | The alcohol has run out"
}

test "once the last of the ice runs low, no control is marked, and no block can be added" {
  set_time_limit(120s)
  tab = open_paused()
  set_controls(tab, 24, -38, 3, 160)
  for _ in 0..2 {
    skip(tab, 35)
    tab.click("Add ice")
  }

  skip(tab, 45)
  expect console_of(tab)
    == "Sensitive | Every particle leaves a trail | The dry ice is getting low."
  expect skip_to_change(tab) == "3:56:51"
  expect console_of(tab) == "Patchy | Too little dry ice is left"
  expect tab.is_disabled("Add ice") and text_of(tab, ".ice small") == "None left"
}

test "a soaking felt isn't waited for with no voltage" {
  tab = open_paused()
  skip(tab, 20)
  tab.type("Alcohol supply", "12")
  expect console_of(tab) == "Blank | The felt is soaking up alcohol | Give it a moment."
  tab.type("Clearing voltage", "0")
  expect console_of(tab)
    == "Blank | Fog is coming: the voltage is too low | Turn the clearing voltage up. | Clearing voltage | Turn up"
}

test "on a narrow phone, the sliders stay put when a fog is foretold" {
  tab = open_warm(30, -30, 4, 160)
  tab.resize(340, 800)
  height = tab.bounding_box(css(".diagnosis")).height
  tab.type("Clearing voltage", "0")
  expect tab.bounding_box(css(".diagnosis")).height == height
}

test "until four, a drill's console gives no cause, advice, early warning or marked control" {
  set_time_limit(120s)
  tab = open_paused("/?afternoon=417&drill=1")

  // An ordinary afternoon has a warning at 2:05, a slider marked at 2:20, and the ice at 2:50.
  for (minutes, condition) in [(5, "Sensitive"), (15, "Blank"), (30, "Blank")] {
    skip(tab, minutes)
    expect text_of(tab, ".diagnosis") == condition
    expect tab.count(css(".advised, .advice, .ice .primary")) == 0
  }

  skip(tab, 70)
  expect text_of(tab, ".diagnosis h2, .diagnosis p")
    == "The tube is blocked | Nothing leaves the bottle."
}
