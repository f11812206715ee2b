import test_tabs { css, open_blank_tab, open_tab, wait }
import ./page_helpers {
  console_of, is_heading_in_view, open_paused, open_warm, skip, skip_to_change, skip_to_four,
  text_of,
}

with test_tabs

test "the first try in README.md goes as it's shown" {
  tab = open_paused("/?afternoon=417")
  expect skip_to_change(tab) == "2:01:43"
  expect console_of(tab)
    == "Sensitive | Every particle leaves a trail | The felt is losing alcohol faster than it drips in."
  expect skip_to_change(tab) == "2:10:30"
  expect console_of(tab)
    == "Patchy | The felt is too dry | Turn the alcohol supply up. | Alcohol supply | Turn up"
  tab.type("Alcohol supply", "8")
  expect console_of(tab) == "Patchy | The felt is soaking up alcohol | Give it a moment."
  skip(tab, 5)
  expect text_of(tab, ".clock") == "2:15:30 pm"
  expect console_of(tab) == "Sensitive | Every particle leaves a trail"
}

test "the clock runs at the chosen speed, and not while it's paused" {
  tab = open_tab("/")
  tab.set_frame_rate(4)
  tab.click("Pause")
  wait(2s)
  expect text_of(tab, ".clock") == "2:00:00 pm"

  tab.click("60×")
  wait(2s)
  expect text_of(tab, ".clock") == "2:02:00 pm"
  tab.click("1×")
  wait(3s)
  expect text_of(tab, ".clock") == "2:02:03 pm"
}

test "the afternoon waits for a hidden tab" {
  tab = open_tab("/")
  tab.set_frame_rate(4)
  tab.click("1×")
  wait(2s)
  tab.hide()
  wait(10m)
  tab.show()
  wait(1s)
  expect text_of(tab, ".clock") == "2:00:03 pm"
}

test "the browser asks before an unfinished afternoon is lost, but not once it's in the notebook" {
  set_time_limit(120s)
  (minutes, messages) = each((0, 0), (5, 1), (115, 1), (120, 0))
  tab = open_paused()
  skip(tab, minutes)
  tab.reload()
  expect tab.browser_messages() == List.filled(messages, "Leave site?")
}

test "someone who asks for reduced motion finds the clock paused" {
  tab = open_blank_tab()
  tab.set_reduced_motion(true)
  tab.visit("/")
  wait(1s)
  expect text_of(tab, ".clock") == "2:00:00 pm" and tab.is_visible("Resume")
}

test "the console fits a phone, a tablet and a laptop" {
  set_time_limit(120s)
  tab = open_paused(each("/?afternoon=417", "/?afternoon=417&drill=1"))
  tab.resize(each(340, 768, 1280), 800)
  skip(tab, 15)
  expect not tab.overflows_horizontally(css("html"))
  expect not tab.overflows_horizontally(css(".controls"))
}

table opener(sheet: session.Sheet) -> Str {
  :setup  => "New afternoon"
  :report => "Report"
}

test "every dialog opens at its heading, with the focus inside it, in a window of any shape" {
  set_time_limit(120s)
  tab = open_paused(each("/?afternoon=417", "/?afternoon=417&drill=1"))
  skip_to_four(tab)
  tab.press("escape")
  for width in [320, 568, 1280] {
    for height in [240, 390, 664] {
      tab.resize(width, height)
      for sheet in session.Sheet.all {
        tab.click(opener(sheet))
        expect is_heading_in_view(tab) and tab.count(css("dialog :focus")) == 1
        tab.press("escape")
      }
    }
  }
}

test "whatever has a tip can take the focus, apart from the spells, which the logbook lists" {
  tab = open_paused()
  skip(tab, 15)
  expect tab.count(css("[data-tip]:not(button, [tabindex], .spells *)")) == 0
  expect tab.count(css(".spells [data-tip]")) == 2 and tab.count(css(".logbook .spell")) == 2
}

test "random clicking breaks nothing" {
  set_time_limit(120s)
  tab = open_paused(each("/?afternoon=417", "/?afternoon=417&drill=1"))
  tab.set_frame_rate(2)
  tab.run_random_steps(60)
}

// At these settings no mishap changes what reaches the chamber, and no particle is seen. So
// anything that differed between two drills would be giving their mishaps away.
test "until four, drills look the same if their mishaps make no difference to the chamber" {
  set_time_limit(120s)
  tabs = [
    open_warm(10, -10, 0, 0, number: 1_111, is_drill: true),
    open_warm(10, -10, 0, 0, number: 2_222, is_drill: true),
  ]
  for _ in 0..23 {
    for tab in tabs { skip(tab, 5) }
    expect tabs[0].screen().replace("1111", "2222") == tabs[1].screen()
    for tab in tabs {
      expect tab.count(css(".spells rect")) == 1
      expect tab.attribute(css(".spells rect"), "data-tip") == "From 2:00:00: Faded"
    }
  }

  for tab in tabs { skip(tab, 5) }
  expect text_of(tabs[0], ".logbook td") != text_of(tabs[1], ".logbook td")
}
