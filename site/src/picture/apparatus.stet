// Paints the plate, the glass and the lid.
import browser
import ../model/air { layer_count }
import ../model/alcohol { degree }
import ../model/chamber { Chamber }
import ../model/felt { wet_enough }
import ../model/reading { LayerState, Reading }
import ../model/space { Point, beam_end, beam_start, centimeter, height, layer_height }
import ./camera { Camera, corners }

pub type Pen = CanvasRenderingContext2D

const slab_thickness = 45

pub fn trace_shape(pen: Pen, camera: Camera, points: [Point]) {
  pen.begin_path()
  for point in points {
    pixel = camera.see(point)
    pen.line_to(pixel.x, pixel.y)
  }

  pen.close_path()
}

// Fills the wall that starts at this corner and runs to the next, between two heights.
fn fill_wall(pen: Pen, camera: Camera, corner: Int, from: Int, to: Int) {
  (low, high, next) = (corners(from), corners(to), (corner + 1) % 4)
  trace_shape(pen, camera, [low[corner], low[next], high[next], high[corner]])
  pen.fill()
}

// The plate's rim is bluer the colder it is.
pub fn paint_plate(pen: Pen, camera: Camera, chamber: Chamber) {
  chill = (F64(20 * degree - chamber.plate) / F64(55 * degree)).clamp(0.0, 1.0)
  pen.fill_style = "hsl(213 {10.0 + 65.0 * chill}% {22.0 + 30.0 * chill}%)"
  pen.shadow_color = "rgb(80 150 255 / {0.55 * chill})"
  pen.shadow_blur = 36
  for corner in [2, 3] { fill_wall(pen, camera, corner, -slab_thickness, 0) }
  pen.shadow_blur = 0

  pen.fill_style = "#020407"
  trace_shape(pen, camera, corners(0))
  pen.fill()
}

table wall_color(state: LayerState) -> Str {
  :thin  => "rgb(120 150 190 / 0.035)"
  :swept => "rgb(230 220 122 / 0.12)"
  :ready => "rgb(60 200 230 / 0.13)"
  :fog   => "rgb(195 185 232 / 0.2)"
}

// The two far walls are tinted by the state of each layer.
pub fn paint_walls(pen: Pen, camera: Camera, reading: Reading) {
  for layer in 0..layer_count {
    pen.fill_style = wall_color(reading.state(layer))
    bottom = layer * layer_height
    for corner in [0, 1] {
      fill_wall(pen, camera, corner, bottom + 2, bottom + layer_height - 2)
    }
  }
}

// The lamp shines in from the left, and its light falls off across the plate.
pub fn paint_beam(pen: Pen, camera: Camera) {
  (bottom, top) = (beam_start * layer_height, beam_end * layer_height)
  (near, far) = (camera.see(corners(bottom)[0]), camera.see(corners(bottom)[3]))
  light = pen.create_linear_gradient(near.x, 0, far.x, 0)
  light.add_color_stop(0, "rgb(255 244 214 / 0.09)")
  light.add_color_stop(1, "rgb(255 244 214 / 0.01)")
  pen.fill_style = light
  fill_wall(pen, camera, 3, bottom, top)
  trace_shape(pen, camera, corners(top))
  pen.fill()
}

pub fn paint_glass(pen: Pen, camera: Camera) {
  pen.stroke_style = "rgb(170 205 240 / 0.3)"
  pen.line_width = 1
  for corner in 0..4 {
    trace_shape(pen, camera, [corners(0)[corner], corners(height)[corner]])
    pen.stroke()
  }

  trace_shape(pen, camera, corners(0))
  pen.stroke()
}

// The lid is a frame that can be seen through. It glows with its heat, and the felt inside it turns
// from green to brown as it dries.
pub fn paint_lid(pen: Pen, camera: Camera, chamber: Chamber) {
  heat = (F64(chamber.lid) / F64(45 * degree)).clamp(0.0, 1.0)
  wetness = min(F64(chamber.in_felt) / F64(wet_enough), 1.0)
  pen.fill_style = "hsl({30.0 + 115.0 * wetness * wetness} 35% 42% / 0.55)"
  for corner in 0..4 {
    fill_wall(pen, camera, corner, height - slab_thickness / 2, height)
  }

  pen.fill_style = "hsl(18 {20.0 + 75.0 * heat}% {28.0 + 30.0 * heat}% / 0.6)"
  pen.shadow_color = "rgb(255 120 60 / {0.7 * heat})"
  pen.shadow_blur = 24
  for corner in 0..4 {
    fill_wall(pen, camera, corner, height, height + slab_thickness / 2)
  }

  pen.stroke_style = "hsl(18 {20.0 + 75.0 * heat}% {35.0 + 35.0 * heat}%)"
  trace_shape(pen, camera, corners(height + slab_thickness / 2))
  pen.stroke()
  pen.shadow_blur = 0
}

// The ruler fades as the camera rises, since from above its marks would all fall together.
pub fn paint_ruler(pen: Pen, camera: Camera) {
  pen.fill_style = "rgb(170 190 212 / {(1.8 - camera.pose.tilt * 1.6).clamp(0.0, 1.0)})"
  pen.font = "11px system-ui, sans-serif"
  pen.text_align = :right
  pen.text_baseline = :middle
  for centimeters in [1, 3, 5, 10] {
    mark = camera.see(corners(centimeters * centimeter)[0])
    pen.fill_rect(mark.x - 4.0, mark.y, 4, 1)
    pen.fill_text(if centimeters == 10 { "10 cm" } else { "{centimeters}" }, mark.x - 7.0, mark.y)
  }
}
