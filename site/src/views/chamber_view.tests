import test_tabs { BrowserTab, TestColor, css, wait }
import ../model/afternoon { Afternoon }
import ../model/air { layer_count }
import ../model/clock
import ../model/particles { Kind }
import ../model/space { Point }
import ../model/trails { condense }
import ../page_helpers { open_paused, run_on, skip, skip_to_change, text_of }

with test_tabs

fn open_from_the_side() -> BrowserTab {
  tab = open_paused()
  tab.click("Side")
  wait(1s)
  tab
}

fn camera_of(tab: BrowserTab, chosen: Viewpoint) -> Camera {
  box = tab.bounding_box(css("canvas"))
  Camera(chosen.pose, box.width, box.height)
}

// This asks for the middle of a pixel, since at its very edge the answer may be its neighbor's.
fn color_of(tab: BrowserTab, camera: Camera, point: Point) -> TestColor {
  pixel = camera.see(point)
  tab.color_at(css("canvas"), pixel.x.floor() + 0.5, pixel.y.floor() + 0.5)
}

// From the side, the colors of evenly spaced pixels at one height, from one wall to the other. The
// height is in tenths of a millimeter.
fn row_at(tab: BrowserTab, up: Int, count: Int) -> List<TestColor> {
  camera = camera_of(tab, :side)
  List.filled_by(count, step => {
    color_of(tab, camera, Point { across: 50 + step * 2900 / count, back: 0, up })
  })
}

// The walls and the beam are faint, so anything this solid is a droplet or a ring.
fn is_painted(color: TestColor) -> Bool { color.a > 150 }

fn is_amber(color: TestColor) -> Bool { color.a > 80 and color.r > color.b + 80 }

test "trails are painted in the ready layers alone, and go when the field sweeps those" {
  set_time_limit(120s)
  tab = open_from_the_side()
  expect not row_at(tab, 220, 70).any(is_painted)
  skip(tab, 5)
  wait(100ms)
  expect row_at(tab, 220, 70).any(is_painted)
  expect not row_at(tab, 520, 70).any(is_painted) and not row_at(tab, 30, 70).any(is_painted)

  tab.type("Clearing voltage", "600")
  wait(100ms)
  expect not row_at(tab, 220, 70).any(is_painted)
}

test "unseen particles are ringed in amber, but only on request" {
  set_time_limit(120s)
  tab = open_from_the_side()
  tab.type("Clearing voltage", "600")
  skip(tab, 5)
  wait(100ms)
  before = row_at(tab, 170, 70) + row_at(tab, 220, 70)
  expect not before.any(color => color.a > 80)

  tab.click("Ring unseen particles")
  wait(100ms)
  after = row_at(tab, 170, 70) + row_at(tab, 220, 70)
  expect after.any(is_amber)

  // Once nothing is missed, the old rings fade.
  tab.type("Clearing voltage", "160")
  tab.set_frame_rate(4)
  tab.click("10×")
  wait(3s)
  expect not (row_at(tab, 170, 70) + row_at(tab, 220, 70)).any(is_amber)
}

test "trails come back with the vapor, and new ones keep coming while the clock runs" {
  set_time_limit(120s)
  tab = open_from_the_side()
  tab.set_frame_rate(4)
  skip(tab, 20)
  wait(500ms)
  expect not row_at(tab, 220, 70).any(is_painted)

  tab.type("Alcohol supply", "12")
  skip(tab, 5)
  wait(500ms)
  expect row_at(tab, 220, 70).any(is_painted)

  // By now, every trail from the skip has gone.
  tab.click("60×")
  wait(1s)
  tab.click("Pause")
  wait(500ms)
  expect (row_at(tab, 170, 70) + row_at(tab, 220, 70)).any(is_painted)
}

// One letter for the middle of each layer, from the plate up.
fn sketch(tab: BrowserTab, count: Int, letter_for: fn([TestColor]) -> Char) -> Text {
  var letters = ""
  for layer in 0..layer_count {
    letters.push_char(letter_for(row_at(tab, layer * 50 + 25, count)))
  }

  letters
}

// The walls and the beam change smoothly along a row, so a sudden change is a droplet.
fn has_droplets(row: [TestColor]) -> Bool {
  any step in 1..row.size { (row[step].a - row[step - 1].a).abs() > 5 }
}

// Eight droplets, from all along a trail, are each far whiter than the wall or the plate behind.
fn is_trail_at(tab: BrowserTab, camera: Camera, droplets: [Point]) -> Bool {
  every step in 0..8 {
    color = color_of(tab, camera, droplets[step * droplets.size / 8])
    color.r * color.a / 255 > 60
  }
}

test "from every viewpoint, each trail is painted where its droplets are" {
  set_time_limit(120s)
  chosen = each(Viewpoint.angled, Viewpoint.side, Viewpoint.above)
  tab = open_paused()
  tab.click(chosen.label)
  wait(2s)
  skip(tab, 5)
  wait(100ms)

  var afternoon = Afternoon(417, :running)
  bright = clock.skip(edit afternoon, 300).filter(sighting => sighting.progress < 0.5)
  expect Kind.all.all(kind => bright.any(sighting => sighting.trail?.kind == kind))
  for sighting in bright {
    trail = sighting.trail else panic("a sensitive chamber missed one")
    droplets = trail.droplets_at(sighting.age(), afternoon.reading())
    expect is_trail_at(tab, camera_of(tab, chosen), droplets)
  }
}

test "a skip to a change leaves the last few seconds' trails, even if it's a second long" {
  set_time_limit(120s)
  tab = open_from_the_side()
  tab.type("Alcohol supply", "4")
  if each(true, false) {
    run_on(tab, 93)
    skip(tab, 35)
    expect text_of(tab, ".clock") == "2:36:33 pm"
  }

  expect skip_to_change(tab) == "2:36:34"
  wait(500ms)

  var afternoon = Afternoon(417, :running)
  afternoon.turn(:supply, 4)
  recent = clock.skip(edit afternoon, 2_194).filter(sighting => sighting.progress < 0.5)
  expect recent.any(sighting => sighting.progress > 0.05)
  for sighting in recent {
    trail = sighting.trail else panic("a sensitive chamber missed one")
    expect is_trail_at(
      tab,
      camera_of(tab, :side),
      trail.droplets_at(sighting.age(), afternoon.reading()),
    )
  }
}

test "trails reach the edges of the ready layers, and stop there" {
  set_time_limit(120s)
  tab = open_from_the_side()
  skip(tab, 5)
  wait(100ms)
  expect text_of(tab, ".layers .summary") == "Trails can form at 0.5–3.5 cm."

  // These rows have every pixel. A droplet's halo reaches about a millimeter from it.
  expect row_at(tab, 60, 540).any(is_painted) and row_at(tab, 340, 540).any(is_painted)
  expect not has_droplets(row_at(tab, 35, 540)) and not has_droplets(row_at(tab, 365, 540))
}

test "while the clock runs, every particle's trail is painted when it's due" {
  set_time_limit(120s)
  tab = open_from_the_side()
  tab.set_frame_rate(4)
  var afternoon = Afternoon(417, :running), kinds = Set<Kind>()
  for second in 0..30 {
    tab.click("1×")
    wait(1s)
    tab.click("Pause")
    wait(250ms)
    if second == 0 { continue }

    // A second's particles come during the next one, and at 1× a trail lasts for 3.5 seconds.
    for particle in afternoon.run_a_second().particles {
      age = (1000 - particle.delay) * 10 / 35
      if age < 40 { continue }  // It's still flashing up.
      trail = condense(particle, afternoon.reading()) else panic("a sensitive chamber missed one")
      expect is_trail_at(tab, camera_of(tab, :side), trail.droplets_at(age, afternoon.reading()))
      kinds.add(particle.kind)
    }
  }

  expect kinds.size == Kind.all.size
}

test "mist is painted in each ready layer, and in no other" {
  set_time_limit(120s)
  tab = open_from_the_side()
  expect text_of(tab, ".layers .summary") == "Trails can form at 0.5–4.0 cm."
  expect sketch(tab, 90, row => if has_droplets(row) { 'm' } else { '.' }) == ".mmmmmmm............"

  tab.type("Clearing voltage", "600")
  wait(100ms)
  expect sketch(tab, 90, row => if has_droplets(row) { 'm' } else { '.' }) == ".".repeat(20)
}

fn make_fog(tab: BrowserTab) {
  tab.type("Clearing voltage", "0")
  tab.type("Alcohol supply", "8")
  skip(tab, 10)
  wait(100ms)
}

// A wall and the beam together are less than a third solid.
fn fog_letter(row: [TestColor]) -> Char {
  if row.any(color => color.a > 100) { 'f' } else { '.' }
}

test "fog is painted in the foggy layers, and goes when they clear" {
  set_time_limit(120s)
  tab = open_from_the_side()
  make_fog(tab)
  expect tab.count(css(".vapor-fog")) == 8
  expect sketch(tab, 30, fog_letter) == ".ffffffff..........."

  // The strongest field clears the stray ions, and leaves no trails to mistake for fog.
  tab.type("Clearing voltage", "600")
  tab.type("Alcohol supply", "3")
  skip(tab, 5)
  wait(100ms)
  expect sketch(tab, 30, fog_letter) == ".".repeat(20)
}

// The initial of the layer's state. Ready is cyan, swept is yellow, and fog is a pale violet.
fn tint_letter(row: [TestColor]) -> Char {
  wall = row.min_by(color => color.a) else panic("a row has pixels")
  if wall.g < 170 { return 't' }
  if wall.b > wall.r + 80 { return 'r' }
  if wall.b < wall.r { 's' } else { 'f' }
}

test "the walls are tinted by the state of each layer" {
  set_time_limit(120s)
  tab = open_from_the_side()
  expect sketch(tab, 5, tint_letter) == "trrrrrrrtttttttttttt"
  tab.type("Clearing voltage", "600")
  wait(100ms)
  expect sketch(tab, 5, tint_letter) == "tssssssstttttttttttt"
  make_fog(tab)

  // The fog's puffs spill over the layer on either side of it, and hide that one's tint.
  foggy = sketch(tab, 5, tint_letter)
  expect foggy[1..9] == "ffffffff" and foggy[10..] == "tttttttttt"
}

test "the beam is painted from 1 to 3 cm, and the ruler's marks are at their heights" {
  tab = open_from_the_side()
  tab.type("Clearing voltage", "600")
  wait(100ms)

  // Only the beam is brighter on the left than on the right.
  expect sketch(tab, 5, row => if row[1].a > row[4].a + 4 { 'b' } else { '.' })
    == "..bbbb.............."

  // The marks stand just outside the glass, and are a pixel thick.
  camera = camera_of(tab, :side)
  marked = List.filled_by(17, step => 50 + step * 50).filter(up => {
    color_of(tab, camera, Point { across: -14, back: 0, up: up - 2 }).a > 100
  })

  expect marked == [100, 300, 500]
}

test "pausing holds the trails and the mist still" {
  set_time_limit(120s)
  tab = open_from_the_side()
  tab.set_frame_rate(4)
  skip(tab, 5)
  wait(500ms)
  before = row_at(tab, 220, 200)
  wait(5s)
  expect before.any(is_painted) and row_at(tab, 220, 200) == before
}

test "a new afternoon has none of the last one's trails" {
  set_time_limit(120s)
  tab = open_from_the_side()
  fresh = row_at(tab, 220, 200)
  skip(tab, 5)
  wait(100ms)
  expect row_at(tab, 220, 200).any(is_painted)

  tab.click("New afternoon")
  tab.click("Begin")
  tab.click("Pause")
  wait(100ms)
  expect row_at(tab, 220, 200) == fresh
}
