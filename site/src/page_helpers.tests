import test_tabs { BrowserTab, css, open_tab, wait }
import ./model/particles { arrivals }

// The clock is stopped at two, which makes every figure exact.
pub fn open_paused(address: Str = "/?afternoon=417") -> BrowserTab {
  tab = open_tab(address)
  tab.click("Pause")
  tab
}

pub fn set_controls(tab: BrowserTab, lid: Int, plate: Int, supply: Int, volts: Int) {
  tab.type("Warm lid", "{lid}")
  tab.type("Cold plate", "{plate}")
  tab.type("Alcohol supply", "{supply}")
  tab.type("Clearing voltage", "{volts}")
}

// Begins an afternoon from the dialog, with the start of this title, and pauses its clock.
pub fn open_start(start: Str, number: Int, is_drill: Bool = false) -> BrowserTab {
  tab = open_paused()
  tab.click("New afternoon")
  tab.click(start)
  if is_drill { tab.click("Drill") }
  tab.type("Afternoon number", "{number}")
  tab.click("Begin")
  tab.click("Pause")
  tab
}

// Begins from room temperature, and makes these settings with the clock paused.
pub fn open_warm(
  lid: Int,
  plate: Int,
  supply: Int,
  volts: Int,
  number: Int = 417,
  is_drill: Bool = false,
) -> BrowserTab {
  tab = open_start("From room temperature", number, is_drill: is_drill)
  set_controls(tab, lid, plate, supply, volts)
  tab
}

// Opens a drill that's already running, with the supply at 4 and the clock paused.
pub fn open_drill(number: Int) -> BrowserTab {
  tab = open_paused("/?afternoon={number}&drill=1")
  tab.type("Alcohol supply", "4")
  tab
}

// Runs a paused clock on by exactly this many seconds, and pauses it again.
pub fn run_on(tab: BrowserTab, seconds: Int) {
  skip(tab, seconds / 300 * 5)
  tab.set_frame_rate(4)
  for (speed, real_seconds) in [("60×", seconds % 300 / 60), ("1×", seconds % 60)] {
    if real_seconds == 0 { continue }
    tab.click(speed)
    wait(1s * real_seconds)
    tab.click("Pause")
  }
}

// For a time that the button can't make, there's `run_on`.
pub fn skip(tab: BrowserTab, minutes: Int) {
  require minutes % 5 == 0

  for _ in 0..minutes / 5 { tab.click("Skip 5 min") }
}

// Returns the time at which the clock stopped.
pub fn skip_to_change(tab: BrowserTab) -> Text {
  tab.click("Skip to next change")
  text_of(tab, ".clock").replace(" pm", "")
}

pub fn skip_to_four(tab: BrowserTab) {
  while skip_to_change(tab) != "4:00:00" {}
}

// Whether the open dialog's heading is wholly inside it, and so inside the window.
pub fn is_heading_in_view(tab: BrowserTab) -> Bool {
  (frame, heading) = (tab.bounding_box(css("dialog")), tab.bounding_box(css("dialog h2")))
  0.0 <= frame.y <= heading.y and heading.y + heading.height <= frame.y + frame.height
}

pub fn text_of(tab: BrowserTab, selector: Str) -> Text { tab.texts(css(selector)).join(" | ") }

// The condition, and then whichever of these the console has: the cause, the advice or the warning,
// and the control that's marked, with the way to turn it.
pub fn console_of(tab: BrowserTab) -> Text {
  text_of(tab, ".condition, .diagnosis :is(h2, strong), .advised label, .advice, .ice .primary")
}

// The particles of afternoon 417 between two times, which are in seconds.
pub fn particles_between(from: Int, to: Int) -> Int {
  var count = 0
  for second in from..to { count += arrivals(417, second).size }
  count
}
