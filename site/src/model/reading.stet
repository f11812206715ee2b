// Where in the chamber a trail can form just now, and whether it's fit to count with.
import ./air { Layer, layer_count }
import ./alcohol { capacity }
import ./chamber { Chamber, condensing_point, trail_point }
import ./controls { Controls }
import ./space { beam_end, beam_start }

// What a particle would meet in one layer. In `swept`, there's vapor enough but the field is too
// strong for it.
pub type LayerState = thin | swept | ready | fog

// Only a sensitive chamber, whose whole beam is ready, shows every particle. A patchy one misses a
// share that nobody knows.
pub type Condition = sensitive | patchy | blank | foggy

pub type Reading {
  pub readonly saturations: [Int; layer_count],
  pub readonly trail_point: Int,
  pub readonly fog_point: Int,
}
  claim @trail_point >= condensing_point

// The limits are written out, so that a slip in the code's constants can't hide in the claims.
pub spec fn Reading.is_of(self, chamber: Chamber, controls: Controls) -> Bool {
  @trail_point == 400 + max(controls.volts - 200, 0)
    and @fog_point == max(850 - chamber.stray_ions - chamber.spray, 400)
    and every layer: Layer {
      @saturations[layer]
        == chamber.air.vapor[layer] * 100 / capacity(chamber.air.temperatures[layer])
    }
}

pub fn Reading.new(chamber: Chamber, controls: Controls) -> Reading {
  claim result.is_of(chamber, controls)

  // A layer is ready only if it holds at least four times the vapor that would saturate it.
  claim every layer: Layer {
    if result.state(layer) == :ready {
      chamber.air.vapor[layer] >= 4 * capacity(chamber.air.temperatures[layer])
    }
  }

  // However clean the air is, a layer that holds eight and a half times that is fog.
  claim every layer: Layer {
    if 2 * chamber.air.vapor[layer] >= 17 * capacity(chamber.air.temperatures[layer]) {
      result.state(layer) == :fog
    }
  }

  var saturations = [0; layer_count]
  for layer in 0..layer_count { saturations[layer] = chamber.air.saturation(layer) }
  Reading { saturations, trail_point: trail_point(controls.volts), fog_point: chamber.fog_point() }
}

pub fn Reading.state(self, layer: Layer) -> LayerState {
  claim (result == :ready) == (@trail_point <= @saturations[layer] < @fog_point)
  claim (result == :fog) == (@saturations[layer] >= @fog_point)
  claim (result == :swept) == (400 <= @saturations[layer] < min(@trail_point, @fog_point))

  saturation = @saturations[layer]
  if saturation >= @fog_point { return :fog }
  if saturation >= @trail_point { return :ready }
  if saturation >= condensing_point { :swept } else { :thin }
}

pub fn Reading.states(self) -> List<LayerState> {
  List.filled_by(layer_count, layer => @state(layer))
}

pub fn Reading.condition(self) -> Condition {
  claim (result == :sensitive) == every layer in beam_start..beam_end { @state(layer) == :ready }
  claim (result == :foggy) == any layer in beam_start..beam_end { @state(layer) == :fog }
  claim if result == :blank {
    every layer: Layer { @state(layer) != :ready }
  }

  claim if result == :patchy {
    any layer: Layer { @state(layer) == :ready }
  }

  states = @states()
  beam = states[beam_start..beam_end]
  if beam.has(:fog) { return :foggy }
  if beam.all(state => state == :ready) { return :sensitive }
  if states.has(:ready) { :patchy } else { :blank }
}

// The layers from `bottom` up to, but not including, `top`.
pub data Band { bottom: Int, top: Int }

spec fn covers(bands: [Band], layer: Int) -> Bool {
  any band in bands { band.bottom <= layer < band.top }
}

// Each unbroken run of layers that are in this state, from the plate up.
pub fn Reading.bands(self, state: LayerState) -> List<Band> {
  claim every layer: Layer { covers(result, layer) == (@state(layer) == state) }
  claim every band in result { 0 <= band.bottom < band.top <= layer_count }
  claim every index in 1..result.size { result[index - 1].top < result[index].bottom }

  var bands = List<Band>()
  for layer in 0..layer_count {
    if @state(layer) != state { continue }
    if bands.last()?.top == layer {
      bands[bands.size - 1].top += 1
    } else {
      bands.push(Band { bottom: layer, top: layer + 1 })
    }
  }

  bands
}
