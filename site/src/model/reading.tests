import ./helpers { chamber_after, fresh_chamber, well_set }

fn settled(controls: Controls) -> Reading { Reading(chamber_after(15, controls), controls) }

// One letter for each layer, from the plate up.
fn sketch(reading: Reading) -> Text { reading.states().map(state => state.name[..1]).join("") }

expect Reading(fresh_chamber(), well_set).condition() == :blank

test "a well set chamber is ready from near the plate to half way up" {
  expect sketch(settled(well_set)) == "trrrrrrrrttttttttttt"
  expect settled(well_set).condition() == :sensitive
}

test "a strong field sweeps away trails that the vapor could have held" {
  reading = settled(Controls { ..well_set, volts: 600 })
  expect sketch(reading) == "tssssssssttttttttttt" and reading.condition() == :blank
}

test "with no field, stray ions fog the chamber" {
  expect settled(Controls { ..well_set, volts: 0 }).condition() == :foggy
}

test "a layer is ready from the trail point itself, up to just short of the fog point" {
  var saturations = [0; layer_count]
  for layer, saturation in [399, 400, 449, 450, 699, 700] { saturations[layer] = saturation }
  expect sketch(Reading { saturations, trail_point: 450, fog_point: 700 })[..6] == "tssrrf"
}

test "one thin layer in the beam leaves the chamber patchy, and one outside it doesn't" {
  var saturations = [500; layer_count]
  thin_layer = each(0..8)
  saturations[thin_layer] = 399
  condition = Reading { saturations, trail_point: 400, fog_point: 700 }.condition()
  expect condition == if thin_layer is 2..=5 { :patchy } else { :sensitive }
}

test "fog in the middle splits the ready layers into two bands" {
  var saturations = [0; layer_count]
  for layer, saturation in [0, 500, 800, 800, 500, 500] { saturations[layer] = saturation }
  reading = Reading { saturations, trail_point: 400, fog_point: 700 }
  expect reading.bands(:ready) == [Band { bottom: 1, top: 2 }, Band { bottom: 4, top: 6 }]
  expect reading.bands(:fog) == [Band { bottom: 2, top: 4 }] and reading.bands(:swept) == []
}
