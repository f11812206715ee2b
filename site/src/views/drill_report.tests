import test_tabs { BrowserTab, css }
import ../page_helpers {
  is_heading_in_view, open_drill, open_paused, run_on, skip, skip_to_four, text_of,
}

with test_tabs

fn mishaps_in(tab: BrowserTab) -> List<Text> {
  tab.texts(css(".drill-report td")).chunks(4).map(row => row.join(" | "))
}

test "a drill that's left alone scores 0, and has the same mishaps when it's run another way" {
  set_time_limit(120s)
  tab = open_drill(417)
  skip(tab, 10)
  expect text_of(tab, ".rate .figure") == "42.1 a minute" and tab.texts(css(".rate dd"))[0] == "421"
  skip(tab, 110)
  expect text_of(tab, ".report hgroup p").ends_with("of the 5,317 particles that passed.")
  expect text_of(tab, ".drill-report h3, .drill-report header p")
    == "Score: 0 out of 100 | 0 wrong checks, 0 questions"
  expect mishaps_in(tab) == [
    "The tube is blocked | 2:21:28 | never found | 0",
    "The ice has slipped | 2:33:11 | never found | 0",
    "A lead has come off | 2:52:36 | never found | 0",
    "A lead has come off | 3:16:40 | never found | 0",
    "The tube is blocked | 3:30:02 | never found | 0",
  ]

  tab.click("Same particles again")
  tab.click("Pause")
  expect tab.address() == "/?afternoon=417&drill=1"
  tab.type("Warm lid", "34")
  tab.click("Check the tube")
  run_on(tab, 22 * 60)
  tab.click("Check the tube")
  tab.click("Ask the console")
  skip(tab, 55)
  tab.click("Check the lead")
  tab.click("Check the lead")
  skip(tab, 45)
  expect text_of(tab, ".drill-report h3, .drill-report header p")
    == "Score: 30 out of 100 | 2 wrong checks, 1 question"
  expect mishaps_in(tab) == [
    "The tube is blocked | 2:21:28 | 2:22:00 | 20",
    "The ice has slipped | 2:33:11 | never found | 0",
    "A lead has come off | 2:52:36 | 3:17:00 | 5",
    "A lead has come off | 3:16:40 | 3:17:00 | 20",
    "The tube is blocked | 3:30:02 | never found | 0",
  ]
}

test "on a phone, a drill's report opens at its heading, and does again after it's been scrolled" {
  set_time_limit(120s)
  (width, height) = each((390, 664), (320, 568), (844, 390))
  tab = open_paused("/?afternoon=417&drill=1")
  tab.resize(width, height)
  skip_to_four(tab)
  expect text_of(tab, ".report h2") == "Sensitive for 8% of the afternoon"
  expect is_heading_in_view(tab)

  tab.scroll_by(css("dialog"), 0.0, 2000.0)
  expect not is_heading_in_view(tab)
  tab.click("Look back")
  tab.click("Report")
  expect is_heading_in_view(tab)
}

test "insensitive time is put down to the oldest mishap, though a dry felt came first" {
  set_time_limit(120s)
  tab = open_paused("/?afternoon=417&drill=1")
  skip(tab, 60)
  tab.click("Check the tube")
  skip(tab, 60)

  // The felt dried at 2:10:29, the tube was blocked from 2:21:28, and the ice slipped at 2:33:11.
  expect text_of(tab, ".report li span")
    == "The ice has slipped | 60 min | The tube is blocked | 38 min 32 s | The felt is too dry | 10 min 59 s"
}

test "the timeline marks when each mishap stood, but not until four" {
  set_time_limit(120s)
  tab = open_drill(417)
  skip(tab, 25)
  tab.click("Check the tube")
  skip(tab, 90)
  expect tab.count(css(".mishap")) == 0
  skip(tab, 5)
  tab.click("Look back")
  expect tab.count(css(".mishap")) == 5
  for (label, from, to) in [
    ("The tube is blocked, from 2:21:28 to 2:25:00", "1288", "1500"),
    ("The ice has slipped, from 2:33:11 to 4:00:00", "1991", "7200"),
  ] {
    line = css(".mishap[aria-label='{label}'] line")
    expect tab.attribute(line, "x1") == from and tab.attribute(line, "x2") == to
  }
}
