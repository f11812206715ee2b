// The air in the chamber, as a stack of layers through which heat and vapor spread.
import ./alcohol { Temperature, capacity, room_temperature }

pub const layer_count = 20

// Layer 0 lies on the plate, and the last one is under the lid.
pub type Layer = Int where 0 <= it < layer_count

pub type Air {
  pub readonly temperatures: [Temperature; layer_count] = [room_temperature; layer_count],
  pub readonly vapor: [Int; layer_count] = [0; layer_count],
}
  claim every amount in @vapor { amount >= 0 }

// The alcohol that crossed the top and the bottom of the air in one second. The felt takes some
// back when the air is damper than it is, and then `evaporated` is negative.
pub data Exchange { evaporated: Int, condensed: Int }

// Dry air at room temperature.
pub fn Air.new() -> Air {
  claim result.vapor.sum() == 0

  Air {}
}

// The air as it ends up if the plate, the lid and the felt stay as they are, and no fog forms. Heat
// and vapor then both rise in a straight line from the plate to the lid.
pub fn Air.settled(plate: Temperature, lid: Temperature, vapor_at_felt: Size) -> Air {
  claim every layer: Layer {
    result.temperatures[layer] == between(plate, lid, layer)
      and result.vapor[layer] == between(min(capacity(plate), vapor_at_felt), vapor_at_felt, layer)
  }

  vapor_at_plate = min(capacity(plate), vapor_at_felt)
  var air = Air()
  for layer in 0..layer_count {
    air.temperatures[layer] = between(plate, lid, layer)
    air.vapor[layer] = between(vapor_at_plate, vapor_at_felt, layer)
  }

  air
}

// More vapor at the felt never leaves a layer of the settled air less concentrated.
pub proof fn more_vapor_settles_richer(
  plate: Temperature,
  lid: Temperature,
  less: Size,
  more: Size,
) {
  require less <= more
  claim every layer: Layer {
    Air.settled(plate, lid, less).saturation(layer)
      <= Air.settled(plate, lid, more).saturation(layer)
  }

  prove every layer: Layer {
    Air.settled(plate, lid, less).vapor[layer] <= Air.settled(plate, lid, more).vapor[layer]
  }
}

// What evaporates from the felt in a second, once the air has settled.
pub fn settled_flow(plate: Temperature, vapor_at_felt: Size) -> Int {
  max(vapor_at_felt - capacity(plate), 0) / (3 * (layer_count + 1))
}

// The vapor at the felt from which `settled_flow` would be this much.
pub fn vapor_for_flow(plate: Temperature, flow: Size) -> Size {
  capacity(plate) + flow * 3 * (layer_count + 1)
}

fn between(at_plate: Int, at_lid: Int, layer: Layer) -> Int {
  claim min(at_plate, at_lid) <= result <= max(at_plate, at_lid)

  at_plate + (at_lid - at_plate) * (layer + 1) / (layer_count + 1)
}

pub fn Air.saturation(self, layer: Layer) -> Int {
  alcohol.saturation(@vapor[layer], @temperatures[layer])
}

// What this air would give back to the felt on its way to `settled`, beyond the steady flow. Each
// layer's surplus is shared between the plate and the felt, and the nearer one gets more.
pub fn Air.owed_to_felt(self, settled: Air) -> Int {
  var owed = 0
  for layer in 0..layer_count {
    owed += between(0, @vapor[layer] - settled.vapor[layer], layer)
  }

  owed
}

// In one second, each layer comes to the average of itself and its two neighbors. That's rounded to
// the nearest, since always rounding one way would add up to a tenth of a degree.
pub fn Air.spread_heat(edit self, plate: Temperature, lid: Temperature) {
  claim @vapor == old @vapor

  var below = plate
  for layer in 0..layer_count {
    here = @temperatures[layer]
    above = if layer == layer_count - 1 { lid } else { @temperatures[layer + 1] }
    @temperatures[layer] = (below + here + above + 1).floor_div(3)
    below = here
  }
}

// In one second, a third of the difference between two neighbors crosses from one to the other. The
// felt can't give more than `in_felt`, and what condenses on the plate stays there.
pub fn Air.spread_vapor(
  edit self,
  plate: Temperature,
  vapor_at_felt: Size,
  in_felt: Size,
) -> Exchange {
  claim @vapor.sum() == old @vapor.sum() + result.evaporated - result.condensed
  claim result.evaporated <= in_felt and result.condensed >= 0

  top = layer_count - 1
  evaporated = min((vapor_at_felt - @vapor[top]) / 3, in_felt)
  condensed = max((@vapor[0] - capacity(plate)) / 3, 0)
  var leaving = condensed
  for layer in 0..top {
    entering = (@vapor[layer + 1] - @vapor[layer]) / 3
    @vapor[layer] += entering - leaving
    leaving = entering
  }

  @vapor[top] += evaporated - leaving
  Exchange { evaporated, condensed }
}

// Vapor beyond a saturation of `fog_limit` slowly falls as rain. Returns how much fell.
pub fn Air.rain(edit self, fog_limit: Size) -> Int {
  claim result >= 0 and @vapor.sum() == old @vapor.sum() - result

  var fallen = 0
  for layer in 0..layer_count {
    excess = @vapor[layer] - capacity(@temperatures[layer]) * fog_limit / 100
    if excess <= 0 { continue }
    @vapor[layer] -= excess / 100
    fallen += excess / 100
  }

  fallen
}
