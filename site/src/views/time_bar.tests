import test_tabs { BrowserTab, css, open_tab, wait }
import ../page_helpers {
  console_of, open_drill, open_paused, open_warm, run_on, set_controls, skip, skip_to_change,
  text_of,
}

with test_tabs

fn trails(tab: BrowserTab) -> Text { tab.texts(css(".rate dd"))[0] }

test "left alone, five skips stop at each change and at four, and log what 24 blind ones do" {
  set_time_limit(120s)
  tab = open_paused()
  expect skip_to_change(tab) == "2:01:43"
  expect console_of(tab)
    == "Sensitive | Every particle leaves a trail | The felt is losing alcohol faster than it drips in."
  expect trails(tab) == "66"
  expect skip_to_change(tab) == "2:10:30"
  expect console_of(tab)
    == "Patchy | The felt is too dry | Turn the alcohol supply up. | Alcohol supply | Turn up"
  expect trails(tab) == "445"
  expect skip_to_change(tab) == "2:14:23"
  expect console_of(tab)
    == "Blank | The felt is too dry | Turn the alcohol supply up. | Alcohol supply | Turn up"
  expect skip_to_change(tab) == "2:45:27"
  expect console_of(tab) == "Blank | The tray needs more dry ice | Add ice. | Add ice"
  expect tab.count(css(".report, .notebook td")) == 0

  expect skip_to_change(tab) == "4:00:00"
  expect text_of(tab, ".report hgroup p") == "You counted 445 of the 5,317 particles that passed."
  expect text_of(tab, ".report .yours dd") == "42.4 a minute"
  expect text_of(tab, ".notebook td")
    == "1 | 417 | Already running | 5,317 | 8% | 42.4 a minute | —"

  logbook = tab.texts(css(".logbook td"))
  tab.click("Same particles again")
  tab.click("Pause")
  skip(tab, 120)
  expect tab.texts(css(".logbook td")) == logbook and logbook.size == 3 * 5
}

test "from room temperature, skips stop as the chamber comes to life" {
  tab = open_warm(30, -30, 4, 160)
  for (time, condition) in [("2:02:23", "Blank"), ("2:04:53", "Patchy")] {
    expect skip_to_change(tab) == time
    expect console_of(tab) == "{condition} | The vapor is still spreading | Give it a moment."
    expect text_of(tab, ".rate .headline p").starts_with("Nothing to measure")
  }

  expect skip_to_change(tab) == "2:05:36" and text_of(tab, ".condition") == "Sensitive"
  expect text_of(tab, ".rate .headline p").starts_with("60.0 a minute")
  expect text_of(tab, ".rate dd").starts_with("1 | 1 s | ")
}

test "a skip stops for a warning in time to act, and not for the ice that was added before it" {
  set_time_limit(120s)
  tab = open_paused()
  tab.type("Alcohol supply", "4")
  expect skip_to_change(tab) == "2:36:34"
  expect console_of(tab)
    == "Sensitive | Every particle leaves a trail | The dry ice is getting low."
  expect trails(tab) == "1,623"
  tab.click("Add ice")
  expect console_of(tab) == "Sensitive | Every particle leaves a trail"
  expect skip_to_change(tab) == "3:18:14"
  expect console_of(tab)
    == "Sensitive | Every particle leaves a trail | The dry ice is getting low."
  tab.click("Add ice")
  expect skip_to_change(tab) == "3:59:54"
  expect skip_to_change(tab) == "4:00:00"
  expect text_of(tab, ".report h2") == "Sensitive for 100% of the afternoon"
}

test "a skip stops when one warning takes another's place" {
  set_time_limit(120s)
  tab = open_paused()
  tab.type("Alcohol supply", "6")
  expect skip_to_change(tab) == "2:25:03"
  expect console_of(tab)
    == "Sensitive | Every particle leaves a trail | The felt is filling up, and will drip."
  expect skip_to_change(tab) == "2:36:34"
  expect console_of(tab)
    == "Sensitive | Every particle leaves a trail | The dry ice is getting low."
  expect skip_to_change(tab) == "2:38:02"
  expect console_of(tab)
    == "Foggy | The felt is dripping | Turn the alcohol supply down. | Alcohol supply | Turn down"
}

test "a skip runs straight to a fade that comes with no warning" {
  tab = open_paused()
  set_controls(tab, 24, -30, 2, 160)
  expect console_of(tab) == "Sensitive | Every particle leaves a trail"
  expect skip_to_change(tab) == "2:18:45"
  expect console_of(tab)
    == "Patchy | The felt is too dry | Turn the alcohol supply up. | Alcohol supply | Turn up"
}

// The time and the warning after three presses, or fewer if the ice is said to be low by then.
fn skip_toward_low_ice(tab: BrowserTab) -> Text {
  for _ in 0..3 {
    _ = skip_to_change(tab)
    if console_of(tab).ends_with("The dry ice is getting low.") { break }
  }

  text_of(tab, ".clock, .diagnosis strong")
}

test "a felt that has settled at a third wet doesn't keep stopping the skips" {
  set_time_limit(120s)
  running = open_paused()
  set_controls(running, 40, -26, 5, 160)
  skip(running, 35)
  running.click("Add ice")
  expect skip_toward_low_ice(running) == "3:19:12 pm | The dry ice is getting low."

  warm = open_warm(46, -20, 8, 160)
  skip(warm, 15)
  expect skip_toward_low_ice(warm) == "2:50:56 pm | The dry ice is getting low."
}

test "a change may be only a second away" {
  tab = open_paused()
  tab.type("Alcohol supply", "4")
  tab.type("Clearing voltage", "0")
  expect skip_to_change(tab) == "2:00:15"
  expect console_of(tab)
    == "Foggy | The voltage is too low | Turn the clearing voltage up. | Clearing voltage | Turn up"
  tab.type("Clearing voltage", "160")
  expect console_of(tab) == "Foggy | The fog is clearing | Give it a moment."
  expect skip_to_change(tab) == "2:00:16" and text_of(tab, ".condition") == "Sensitive"
}

test "skipping to a change pauses a running clock, and keeps its speed" {
  (speed, a_second_later) = each(("1×", "2:01:44 pm"), ("10×", "2:01:53 pm"), ("60×", "2:02:43 pm"))
  tab = open_tab("/?afternoon=417")
  tab.set_frame_rate(4)
  tab.click(speed)
  wait(1s)
  expect skip_to_change(tab) == "2:01:43"
  wait(5s)
  expect text_of(tab, ".clock") == "2:01:43 pm"
  tab.click("Resume")
  wait(1s)
  expect text_of(tab, ".clock") == a_second_later
}

test "a skip of five minutes still runs past changes, and after four neither skip is offered" {
  set_time_limit(120s)
  tab = open_paused()
  skip(tab, 15)
  expect text_of(tab, ".clock") == "2:15:00 pm"
  expect skip_to_change(tab) == "2:45:27"
  expect tab.is_visible("Skip 5 min") and tab.is_visible("Skip to next change")
  expect skip_to_change(tab) == "4:00:00"
  tab.click("Look back")
  expect not tab.is_visible("Skip 5 min") and not tab.is_visible("Skip to next change")
}

test "the button keeps the focus, so that Enter skips again" {
  tab = open_tab("/?afternoon=417")
  tab.focus("Skip to next change")
  for time in ["2:01:43 pm", "2:10:30 pm", "2:14:23 pm"] {
    tab.press("enter")
    expect text_of(tab, ".clock") == time and tab.is_focused("Skip to next change")
  }
}

// The heater cuts out in drill 11 at 2:11:40, and the trails last for minutes more.
test "in a drill, a skip stops when a mishap shows and not when it strikes, and costs nothing" {
  watched = open_drill(11)
  run_on(watched, 933)
  expect text_of(watched, ".clock, .diagnosis") == "2:15:33 pm | Sensitive"

  tab = open_drill(11)
  expect skip_to_change(tab) == "2:15:34" and text_of(tab, ".diagnosis") == "Patchy"
  tab.click("Check the heater")
  expect text_of(tab, ".score b") == "17"
}

test "in a drill, a skip stops for no warning, and for no mishap that makes no difference" {
  set_time_limit(120s)
  expect skip_to_change(open_paused("/?afternoon=417&drill=1")) == "2:10:30"
  expect skip_to_change(open_warm(10, -10, 0, 0, number: 1_111, is_drill: true)) == "4:00:00"
}

test "the two skips are side by side, and on the screen at any width" {
  tab = open_paused()
  for width in [320, 390, 600, 730, 768, 1366] {
    tab.resize(width, 768)
    (left, right) = (tab.bounding_box("Skip 5 min"), tab.bounding_box("Skip to next change"))
    expect left.y == right.y and 0.0 <= left.x < right.x and right.x + right.width <= F64(width)
    expect not tab.overflows_horizontally(css("html"))
  }
}

test "at 1366 by 768 the clock's buttons stay beside the heading, and push nothing down" {
  tab = open_paused(each("/?afternoon=9999", "/?afternoon=9999&drill=1"))
  tab.resize(1366, 768)
  expect tab.bounding_box(css("main")).y < 80.0
}
