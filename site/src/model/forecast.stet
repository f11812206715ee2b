// Where the air is heading, and where it would head if something were different.
import ./air { Air, Layer, settled_flow, vapor_for_flow }
import ./alcohol { Temperature, degree }
import ./beam { Beam }
import ./chamber { Chamber, gentle_volts }
import ./controls { Controls }
import ./felt { InFelt, drip, felt_size, in_felt_for, vapor_at_felt, wet_enough }

// A drip that would take more than about this many seconds to wet the felt is too slow.
const patience = 180

// The air takes about this many seconds to settle, and the felt has to last until then.
const settling_time = 600

// The things that decide where the air is heading.
internal data Outlook { plate: Temperature, lid: Temperature, in_felt: InFelt, volts: Size }

// The felt is taken to stay as wet as it is now.
internal fn Outlook.new(chamber: Chamber, controls: Controls) -> Outlook {
  Outlook {
    plate: chamber.plate_goal(controls),
    lid: controls.lid * degree,
    in_felt: chamber.in_felt,
    volts: controls.volts,
  }
}

fn Outlook.air(self) -> Air { Air.settled(@plate, @lid, vapor_at_felt(@lid, @in_felt)) }

internal fn Outlook.beam(self) -> Beam { Beam(@air(), @volts) }

// What evaporates from the felt in a second.
internal fn Outlook.flow(self) -> Int { settled_flow(@plate, vapor_at_felt(@lid, @in_felt)) }

// Each of these three puts one thing right, and changes nothing if it's right already.
internal fn Outlook.with_wet_felt(self) -> Outlook {
  Outlook { ..self, in_felt: max(@in_felt, wet_enough) }
}

internal fn Outlook.with_enough_ice(self, controls: Controls) -> Outlook {
  Outlook { ..self, plate: controls.plate * degree }
}

internal fn Outlook.with_gentle_field(self) -> Outlook {
  Outlook { ..self, volts: min(@volts, gentle_volts) }
}

// The felt takes vapor back from the air when the lid is turned down. It also soaks up the drip,
// until it loses as much as it gets or has had the whole bottle.
internal fn at_wettest(chamber: Chamber, controls: Controls) -> Outlook {
  now = Outlook(chamber, controls)
  arriving = drip(controls.supply, chamber.in_bottle)
  rewetted = min(now.in_felt + max(chamber.air.owed_to_felt(now.air()), 0), felt_size)
  balanced = in_felt_for(now.lid, vapor_for_flow(now.plate, arriving))
  Outlook { ..now, in_felt: max(rewetted, min(balanced, rewetted + chamber.in_bottle)) }
}

// Whether the felt will still give the trails that are forecast once the air has settled. Air
// that's thinner than it's going to be takes what it lacks from the felt too.
internal fn will_felt_last(chamber: Chamber, controls: Controls) -> Bool {
  now = Outlook(chamber, controls)
  shortfall = now.flow() - drip(controls.supply, chamber.in_bottle)
  lost = shortfall * settling_time + max(-chamber.air.owed_to_felt(now.air()), 0)
  lost <= 0 or Outlook { ..now, in_felt: max(now.in_felt - lost, 0) }.beam().has_trails()
}

// Whether the drip will make the felt wet enough for trails, soon enough to be worth waiting for.
internal fn soaks_in_time(chamber: Chamber, controls: Controls) -> Bool {
  now = Outlook(chamber, controls)
  arriving = min(drip(controls.supply, chamber.in_bottle) * patience, chamber.in_bottle)
  leaving = now.flow() * patience
  soon = Outlook { ..now, in_felt: (now.in_felt + arriving - leaving).clamp(0, felt_size) }
  soon.beam().has_trails()
}

// The lid can always be turned down when that's the advice, since at its coolest, and over the
// mildest plate, it can't make a fog.
internal proof fn mildest_settings_are_clear(outlook: Outlook) {
  require outlook.lid == 5 * degree, outlook.plate >= -5 * degree
  claim outlook.beam().is_clear()

  prove every layer: Layer { outlook.air().saturation(layer) <= 300 } by {
    alcohol.mild_air_holds_a_third(outlook.air().temperatures[layer])
  }
}

// The same goes for the plate, since at its coldest, under the warmest lid, it gives vapor enough.
internal proof fn widest_settings_have_trails(outlook: Outlook) {
  require outlook.lid == 50 * degree, outlook.plate == -50 * degree
  require outlook.in_felt >= wet_enough, outlook.volts <= gentle_volts
  claim outlook.beam().has_trails()
}
