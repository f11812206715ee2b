// Places inside the chamber. Lengths are in tenths of a millimeter.
import ./air { Layer, layer_count }

pub const centimeter = 100
pub const width = 30 * centimeter
pub const depth = 20 * centimeter
pub const layer_height = centimeter / 2
pub const height = layer_count * layer_height

// The lamp's beam lights these layers, from 1 to 3 cm above the plate. Trails are counted there.
pub const beam_start = 2
pub const beam_end = 6
claim beam_start * layer_height == 1 * centimeter and beam_end * layer_height == 3 * centimeter

// The origin is the plate's front left corner.
pub data Point { across: Int, back: Int, up: Int }

// This is none for a point outside the glass.
pub fn Point.layer(self) -> Layer? {
  claim (result is not none) == (0 <= @across < width and 0 <= @back < depth and 0 <= @up < height)
  claim if result is some(layer) { layer * layer_height <= @up < (layer + 1) * layer_height }

  is_inside = 0 <= @across < width and 0 <= @back < depth and 0 <= @up < height
  if is_inside { @up / layer_height } else { none }
}

pub fn Point.is_in_beam(self) -> Bool {
  claim result == (@layer() is not none and 1 * centimeter <= @up < 3 * centimeter)

  @layer() is some(layer) and beam_start <= layer < beam_end
}
