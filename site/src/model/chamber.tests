import ./alcohol { milliliter }
import ./cooler { block, gram }
import ./helpers { chamber_after, run_for, well_set }

test "the plate and the lid come to their settings, but not at once" {
  early = chamber_after(1, well_set)
  expect -20 * degree < early.plate < -10 * degree and early.lid < 30 * degree
  late = chamber_after(10, well_set)
  expect (late.plate, late.lid) == (-30 * degree, 30 * degree)
}

test "the vapor is most concentrated a little way above the plate" {
  air = chamber_after(20, well_set).air
  expect 600 <= air.saturation(3) <= 640
  expect air.saturation(0) < air.saturation(3) and air.saturation(19) < 120
}

test "the bottle drips at the rate that's set, until it's empty" {
  expect (chamber_after(30, well_set).in_bottle - 17 * milliliter / 2).abs() < 2_000
  expect chamber_after(43, Controls { ..well_set, supply: 15 }).in_bottle == 0
}

test "the felt dries without a supply, and drips with too much" {
  expect chamber_after(40, Controls { ..well_set, supply: 0 }).in_felt < felt_size / 10
  expect not chamber_after(40, well_set).is_dripping
  flooded = chamber_after(20, Controls { ..well_set, supply: 15 })
  expect flooded.is_dripping and flooded.fog_point() == condensing_point
}

test "the plate warms as the ice runs out, and a fresh block cools it again" {
  var chamber = chamber_after(10, well_set)
  before = chamber.cooler.ice
  run_for(edit chamber, well_set, 10)
  expect before - chamber.cooler.ice == 240 * gram

  run_for(edit chamber, well_set, 50)
  expect chamber.plate > -10 * degree
  chamber.add_ice()
  run_for(edit chamber, well_set, 10)
  expect chamber.plate == -30 * degree
}

test "a second block doesn't fit, and stays a spare" {
  var cooler = Cooler(0, 2)
  cooler.add_block()
  cooler.add_block()
  expect (cooler.ice, cooler.spare_blocks) == (block, 1)
}

test "the field clears stray ions, which would lower the fog point" {
  expect chamber_after(5, Controls { ..well_set, volts: 0 }).fog_point() == 400
  expect chamber_after(5, Controls { ..well_set, volts: 120 }).fog_point() == 760
}

expect (trail_point(0), trail_point(200), trail_point(600)) == (400, 400, 800)
