import ./alcohol { degree, milliliter }

test "cold spreads up from the plate a layer at a time" {
  var air = Air()
  air.spread_heat(-40 * degree, room_temperature)
  expect air.temperatures[..3] == [0, 20_000, 20_000]
  air.spread_heat(-40 * degree, room_temperature)
  expect air.temperatures[..3] == [-6_667, 13_333, 20_000]
}

test "vapor spreads down from the felt a layer at a time" {
  var air = Air()
  expect air.spread_vapor(0, 900, milliliter) == Exchange { evaporated: 300, condensed: 0 }
  expect air.spread_vapor(0, 900, milliliter) == Exchange { evaporated: 200, condensed: 0 }
  expect air.vapor[17..] == [0, 100, 400]
}

test "the felt gives no more than it has" {
  var air = Air()
  expect air.spread_vapor(0, 900, 7).evaporated == 7
}

test "air that's left alone ends up as `settled` says" {
  (plate, lid) = (each(-45, -30, -5) * degree, each(5, 30, 50) * degree)
  var air = Air()
  for _ in 0..1800 {
    air.spread_heat(plate, lid)
    _ = air.spread_vapor(plate, capacity(lid), milliliter)
  }

  settled = Air.settled(plate, lid, capacity(lid))
  for layer in 0..layer_count {
    expect (air.temperatures[layer] - settled.temperatures[layer]).abs() <= degree / 10
    expect (air.saturation(layer) - settled.saturation(layer)).abs()
      <= 1 + air.saturation(layer) / 100
  }
}

test "rain takes vapor only from the layers that are past the limit" {
  before = Air.settled(-30 * degree, 30 * degree, capacity(30 * degree))
  var air = copy before
  expect air.rain(500) > 0
  for layer in 0..layer_count {
    expect (air.vapor[layer] < before.vapor[layer]) == (before.saturation(layer) >= 500)
  }
}
