import test_tabs { BrowserTab, css, wait }
import ../page_helpers { open_paused, skip, text_of }

with test_tabs

// Layer 4 is the fifth group that holds a bar.
const fifth_layer = ".layer:nth-of-type(5)"

fn open_settled() -> BrowserTab {
  tab = open_paused()
  tab.type("Alcohol supply", "5")
  skip(tab, 30)
  tab
}

fn readout_of(tab: BrowserTab, selector: Str) -> Text {
  tab.hover(css(selector))
  text_of(tab, ".readout")
}

// By hand, layer 4 lies 5/21 of the way from the plate to the lid. That's −15.7 °C, where the air
// holds 3.51 times what it does at the plate. The vapor there is 21.7 times that, which is 6.18×.
test "a layer's bar and its readout show its settled temperature and vapor" {
  tab = open_settled()
  expect readout_of(tab, fifth_layer) == "2.0–2.5 cm: −15.7 °C, 6.1×, ready for trails"
  width = tab.attribute(css("{fifth_layer} .vapor"), "width")?.to_float() else panic("no width")
  expect width.is_near(6.18 * 20.0, 0.5)
  expect tab.attribute(css("{fifth_layer} .vapor"), "y") == "169"
  expect text_of(tab, ".layers .summary") == "Trails can form at 0.5–4.5 cm."
  expect tab.count(css(".vapor-ready")) == 8
}

test "a layer's readout says what a particle would meet there" {
  tab = open_paused()
  expect readout_of(tab, ".layer:nth-of-type(1)").ends_with(", too thin for trails")
  tab.type("Clearing voltage", "600")
  expect readout_of(tab, fifth_layer).ends_with(", trails are swept away")
  tab.type("Clearing voltage", "0")
  skip(tab, 5)
  expect readout_of(tab, fifth_layer).ends_with(", fog")
}

test "the keyboard reaches each layer's figures, through one stop of the Tab key" {
  tab = open_settled()
  tab.press_in("Clearing voltage", "tab")
  for _ in 0..2 { tab.press("up") }
  expect text_of(tab, ".readout") == "2.0–2.5 cm: −15.7 °C, 6.1×, ready for trails"

  for _ in 0..20 { tab.press("down") }
  for layer in 1..=20 {
    expect tab.is_focused(css(".layer:nth-of-type({layer})"))
    tab.press("up")
  }

  tab.press("shift+tab")
  expect tab.is_focused("Clearing voltage")
}

test "a layer that's being pointed at isn't still called ready once it has thinned" {
  tab = open_paused()
  tab.set_frame_rate(4)
  skip(tab, 10)
  tab.click("60×")
  tab.hover(css(".layer:nth-of-type(6)"))
  wait(400ms)
  expect tab.screen().contains("ready for trails")
  wait(5s)
  expect not tab.screen().contains("ready for trails")
}

test "whichever layer is chosen, by mouse or keyboard, what's shown of it is always its bar's" {
  set_time_limit(120s)
  tab = open_paused()
  tab.set_frame_rate(4)
  tab.type("Cold plate", "-45")
  tab.click("60×")
  for number in 1..=20 {
    bar = css(".layer:nth-of-type({number})")
    below = css(".layer:nth-of-type({number - 1})")
    if number % 2 == 1 { tab.hover(bar) } else { tab.press_in(below, "up") }
    for _ in 0..2 {
      wait(500ms)
      expect text_of(tab, ".readout") == tab.name_of(bar)
    }
  }
}

test "the voltage moves the limits, and the bars between them change state" {
  tab = open_settled()
  expect text_of(tab, ".limit text") == "trails 4.0× | fog 7.7×"
  tab.type("Clearing voltage", "600")
  expect text_of(tab, ".limit text") == "trails 8.0× | fog 7.7×"
  expect tab.attribute(css(".limit.trails"), "transform") == "translate(204 0)"
  expect tab.attribute(css(".limit.fog"), "transform") == "translate(199.8 0)"
  expect text_of(tab, ".layers .summary") == "No layer can hold a trail."
  expect tab.count(css(".vapor-swept")) == 8 and tab.count(css(".window")) == 0
}
