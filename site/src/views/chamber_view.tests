import test_tabs { BrowserTab, TestColor, css, wait }
import ../model/space { Point }
import ../page_helpers { open_paused, skip }

with test_tabs

fn open_from_the_side() -> BrowserTab {
  tab = open_paused()
  tab.click("Side")
  wait(1s)
  tab
}

// The canvas's colors along a level line, this many millimeters above the plate.
fn colors_at(tab: BrowserTab, millimeters: Int) -> List<TestColor> {
  box = tab.bounding_box(css("canvas"))
  camera = Camera(Viewpoint.side.pose, box.width, box.height)
  List.filled_by(70, step => {
    pixel = camera.see(Point { across: 100 + step * 40, back: 0, up: millimeters * 10 })
    tab.color_at(css("canvas"), pixel.x, pixel.y)
  })
}

// The walls and the beam are faint, so anything this solid is a droplet or a ring.
fn is_painted(color: TestColor) -> Bool { color.a > 150 }

fn is_amber(color: TestColor) -> Bool { color.a > 80 and color.r > color.b + 80 }

test "trails are painted in the ready layers alone, and go when the field sweeps those" {
  set_time_limit(120s)
  tab = open_from_the_side()
  expect not colors_at(tab, 22).any(is_painted)
  skip(tab, 5)
  wait(100ms)
  expect colors_at(tab, 22).any(is_painted)
  expect not colors_at(tab, 52).any(is_painted) and not colors_at(tab, 3).any(is_painted)

  tab.type("Clearing voltage", "600")
  wait(100ms)
  expect not colors_at(tab, 22).any(is_painted)
}

test "unseen particles are ringed in amber, but only on request" {
  set_time_limit(120s)
  tab = open_from_the_side()
  tab.type("Clearing voltage", "600")
  skip(tab, 5)
  wait(100ms)
  before = colors_at(tab, 17) + colors_at(tab, 22)
  expect not before.any(color => color.a > 80)

  tab.click("Ring unseen particles")
  wait(100ms)
  after = colors_at(tab, 17) + colors_at(tab, 22)
  expect after.any(is_amber)

  // Once nothing is missed, the old rings fade.
  tab.type("Clearing voltage", "160")
  tab.set_frame_rate(4)
  tab.click("10×")
  wait(3s)
  expect not (colors_at(tab, 17) + colors_at(tab, 22)).any(is_amber)
}

test "trails come back with the vapor, and new ones keep coming while the clock runs" {
  set_time_limit(120s)
  tab = open_from_the_side()
  tab.set_frame_rate(4)
  skip(tab, 20)
  wait(500ms)
  expect not colors_at(tab, 22).any(is_painted)

  tab.type("Alcohol supply", "12")
  skip(tab, 5)
  wait(500ms)
  expect colors_at(tab, 22).any(is_painted)

  // By now, every trail from the skip has gone.
  tab.click("60×")
  wait(1s)
  tab.click("Pause")
  wait(500ms)
  expect (colors_at(tab, 17) + colors_at(tab, 22)).any(is_painted)
}
