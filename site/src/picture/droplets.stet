// Paints what's in the air: trails, mist, fog and drips.
import browser
import math { tau }
import random
import ../model/air { layer_count }
import ../model/particles { Kind }
import ../model/reading { Reading }
import ../model/sightings { Sighting }
import ../model/space { Point, depth, height, layer_height, width }
import ../model/trails { Trail, can_hold_droplet }
import ./apparatus { Pen, trace_shape }
import ./camera { Camera, corners }

// Specks of mist start from these places, and keep falling through the chamber.
const specks = scattered(2_400)

fn scattered(count: Size) -> List<Point> {
  var rng = random.new(1)
  List.filled_by(count, _ => Point {
    across: rng.below(width),
    back: rng.below(depth),
    up: rng.below(height),
  })
}

// `speed` is in the chamber's units a second.
fn fallen(speck: Point, seconds: F64, speed: F64) -> Point {
  pace = speed * (0.6 + F64(speck.across % 9) / 10.0)
  distance = (seconds * pace).to_int_clamped()
  Point {
    ..speck,
    across: (speck.across + distance / 2) % width,
    up: (speck.up - distance).floor_mod(height),
  }
}

// A square of this color and this many pixels across, centered on a droplet.
data Coat { color: Text, size: F64 }

// Trails and mist reach the canvas only through this, so claims can say where they're painted.
fn paint_droplets(pen: Pen, camera: Camera, points: [Point], coats: [Coat]) {
  pixels = points.map(point => camera.see(point))
  for coat in coats {
    pen.fill_style = coat.color
    for pixel in pixels {
      pen.fill_rect(pixel.x - coat.size / 2.0, pixel.y - coat.size / 2.0, coat.size, coat.size)
    }
  }
}

// A working chamber always has a thin drizzle in the layers that can hold droplets.
pub fn paint_mist(pen: Pen, camera: Camera, reading: Reading, seconds: F64) {
  var points = List<Point>()
  for speck in specks {
    point = fallen(speck, seconds, 45.0)
    if can_hold_droplet(reading, point) { points.push(point) }
  }

  paint_droplets(pen, camera, points, [Coat { color: "rgb(190 220 245 / 0.3)", size: 1.0 }])
}

// Fog is a veil for each foggy layer, and puffs that roll through it.
pub fn paint_fog(pen: Pen, camera: Camera, reading: Reading, seconds: F64) {
  claim before Camera.see(_, point) {
    0 <= point.up < height and reading.state(point.up / layer_height) == :fog
  }

  claim trace_shape.calls.size
    == range_list(0, layer_count).count(layer => reading.state(layer) == :fog)

  for layer in 0..layer_count {
    if reading.state(layer) != :fog { continue }
    pen.fill_style = "rgb(200 198 228 / 0.035)"
    trace_shape(pen, camera, corners(layer * layer_height + layer_height / 2))
    pen.fill()
  }

  radius = 190.0 * camera.scale
  for speck in specks[..420] {
    point = fallen(speck, seconds, 30.0)
    layer = point.layer() else continue
    if reading.state(layer) != :fog { continue }
    pixel = camera.see(point)
    puff = pen.create_radial_gradient(pixel.x, pixel.y, 0, pixel.x, pixel.y, radius)
    puff.add_color_stop(0, "rgb(215 212 240 / 0.1)")
    puff.add_color_stop(1, "rgb(215 212 240 / 0)")
    pen.fill_style = puff
    pen.fill_rect(pixel.x - radius, pixel.y - radius, radius * 2.0, radius * 2.0)
  }
}

pub fn paint_drips(pen: Pen, camera: Camera, seconds: F64) {
  pen.fill_style = "rgb(127 220 164 / 0.7)"
  for speck in specks[..14] {
    pixel = camera.see(Point { ..speck, up: fallen(speck, seconds, 1_100.0).up })
    pen.fill_rect(pixel.x, pixel.y - 7.0, 1.5, 7)
  }
}

table brightness(kind: Kind) -> F64 {
  :alpha    => 1.0
  :electron => 0.85
  :muon     => 0.8
}

// A trail flashes up and then slowly fades. Each droplet is a bright core in a faint halo.
pub fn paint_trail(pen: Pen, camera: Camera, reading: Reading, trail: Trail, sighting: Sighting) {
  claim paint_droplets(points: trail.droplets_at(sighting.age(), reading)) called

  progress = sighting.progress
  strength = brightness(trail.kind) * min(progress * 25.0, 1.0) * (1.0 - progress * progress)
  core = Coat {
    color: "rgb(235 246 255 / {strength * (0.9 - 0.5 * progress)})",
    size: max(camera.scale * 7.0, 1.1),
  }

  // A halo that's any fainter would be rounded to green.
  halo = Coat {
    color: "rgb(130 200 255 / {if strength < 0.25 { 0.0 } else { strength * 0.07 }})",
    size: core.size * (2.6 + 2.0 * progress),
  }

  paint_droplets(pen, camera, trail.droplets_at(sighting.age(), reading), [halo, core])
}

// A particle that left no trail gets a ring, which can't be mistaken for one.
pub fn paint_unseen(pen: Pen, camera: Camera, sighting: Sighting) {
  pixel = camera.see(sighting.crossing)
  pen.stroke_style = "rgb(242 182 85 / {1.0 - sighting.progress})"
  pen.line_width = 1.5
  pen.begin_path()
  pen.arc(pixel.x, pixel.y, 4.0 + 8.0 * sighting.progress, 0, tau)
  pen.stroke()
}
