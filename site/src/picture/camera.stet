// From places in the chamber to pixels on the canvas.
import ../model/space { Point, depth, height, width }

// The angles are in radians. `stretch` exaggerates heights, so that thin layers can be told apart.
pub data Pose { tilt: F64, turn: F64, perspective: F64, stretch: F64 }
pub Pose is vector

pub table Viewpoint | label: Str | pose: Pose {
  angled            | "Angled"   | Pose { tilt: 0.38, turn: 0.14, perspective: 0.00012, stretch: 1.3 }
  side              | "Side"     | Pose { tilt: 0.0, turn: 0.0, perspective: 0.0, stretch: 1.7 }
  above             | "Above"    | Pose { tilt: 1.5707, turn: 0.0, perspective: 0.00004, stretch: 1.0 }
}

// Closes a share of the gap, and arrives exactly once the rest is too small to see.
pub fn Pose.toward(self, goal: Pose, share: F64) -> Pose {
  if (goal.tilt - @tilt).abs() < 0.002 { goal } else { self + (goal - self) * min(share, 1.0) }
}

// The ruler's labels take this many pixels beside the chamber.
const ruler_room = 44.0

pub data Pixel { x: F64, y: F64 }

pub type Camera {
  pub readonly pose: Pose,
  // This is in pixels for each of the chamber's units.
  pub readonly scale: F64,
  center: Pixel,
  tilt_sine: F64,
  tilt_cosine: F64,
  turn_sine: F64,
  turn_cosine: F64,
}

// A camera that fits the whole chamber on a canvas of this size, with room round it for labels.
pub fn Camera.new(pose: Pose, canvas_width: F64, canvas_height: F64) -> Camera {
  unscaled = Camera {
    pose,
    scale: 1.0,
    center: Pixel { x: 0.0, y: 0.0 },
    tilt_sine: pose.tilt.sin(),
    tilt_cosine: pose.tilt.cos(),
    turn_sine: pose.turn.sin(),
    turn_cosine: pose.turn.cos(),
  }

  var left = 0.0, right = 0.0, top = 0.0, bottom = 0.0
  for corner in corners(0) + corners(height) {
    pixel = unscaled.see(corner)
    (left, right) = (min(left, pixel.x), max(right, pixel.x))
    (top, bottom) = (min(top, pixel.y), max(bottom, pixel.y))
  }

  scale = min(
    max(canvas_width - 2.0 * ruler_room, 1.0) / (right - left),
    canvas_height * 0.86 / (bottom - top),
  )
  center = Pixel {
    x: (canvas_width - (left + right) * scale) / 2.0,
    y: (canvas_height - (top + bottom) * scale) / 2.0,
  }

  Camera { ..unscaled, scale, center }
}

pub fn Camera.see(self, point: Point) -> Pixel {
  across = F64(point.across - width / 2)
  back = F64(point.back - depth / 2)
  up = F64(point.up - height / 2) * @pose.stretch

  sideways = across * @turn_cosine + back * @turn_sine
  away = back * @turn_cosine - across * @turn_sine
  distance = away * @tilt_cosine - up * @tilt_sine
  size = @scale / (1.0 + distance * @pose.perspective)
  Pixel {
    x: @center.x + sideways * size,
    y: @center.y - (up * @tilt_cosine + away * @tilt_sine) * size,
  }
}

// The chamber's corners at one height: front left, back left, back right and front right.
pub fn corners(up: Int) -> List<Point> {
  [
    Point { across: 0, back: 0, up },
    Point { across: 0, back: depth, up },
    Point { across: width, back: depth, up },
    Point { across: width, back: 0, up },
  ]
}

test "from the side, a layer is level however far back it is" {
  camera = Camera(Viewpoint.side.pose, 1000.0, 1000.0)
  expect corners(100).all(corner => camera.see(corner).y == camera.see(corners(100)[0]).y)
  expect camera.see(corners(0)[0]).x.is_near(44.0, 0.01)
  expect camera.see(corners(height)[0]).y < camera.see(corners(0)[0]).y
}

// By hand, 3000 units fill the 600 pixels between the ruler's margins, and heights are 1.7 times
// that.
test "from the side and from above, a point is where a ruler would put it" {
  point = Point { across: 2000, back: 500, up: 200 }
  side = Camera(Viewpoint.side.pose, 688.0, 1000.0).see(point)
  expect side.x.is_near(444.0, 0.01) and side.y.is_near(602.0, 0.01)

  // Perspective moves this one by a few pixels.
  above = Camera(Viewpoint.above.pose, 688.0, 1000.0).see(point)
  expect above.x.is_near(444.0, 4.0) and above.y.is_near(600.0, 4.0)
}
