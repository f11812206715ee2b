// The tray of dry ice under the plate. As it runs low, the plate can't be held as cold.
import ./alcohol { Temperature, coldest, degree, room_temperature }

// Ice is in milligrams.
pub const gram = 1_000
pub const block = 1_000 * gram
pub const tray_size = 1_500 * gram

// With less ice than this, it no longer touches the whole plate.
const full_contact = 300 * gram

pub type Ice = Int where 0 <= it <= tray_size

pub type Cooler { pub readonly ice: Ice, pub readonly spare_blocks: Size }

pub fn Cooler.new(ice: Ice, spare_blocks: Size) -> Cooler { Cooler { ice, spare_blocks } }

// The coldest that this much ice can keep the plate.
pub fn Cooler.reach(self) -> Temperature {
  room_temperature - (room_temperature - coldest) * min(@ice, full_contact) / full_contact
}

// One second's heat leaks into the plate from the room, and half as readily from the lid.
pub fn Cooler.absorb_heat(edit self, plate: Temperature, lid: Temperature) {
  difference = 2 * (room_temperature - plate) + (lid - plate)
  @ice = max(@ice - max(difference, 0) * 5 / (2 * degree), 0)
}

pub fn Cooler.can_add_block(self) -> Bool { @spare_blocks > 0 and @ice + block <= tray_size }

// A block that doesn't fit stays a spare, so that asking twice wastes nothing.
pub spec fn Cooler.with_block_added(self) -> Cooler {
  if @spare_blocks == 0 or @ice > tray_size - block { return self }
  Cooler { ice: @ice + block, spare_blocks: @spare_blocks - 1 }
}

pub fn Cooler.add_block(edit self) {
  claim self == (old self).with_block_added()
  claim @ice + @spare_blocks * block == old @ice + old @spare_blocks * block
  claim (@ice == old @ice + block) == old @can_add_block()

  if not @can_add_block() { return }
  @ice += block
  @spare_blocks -= 1
}
