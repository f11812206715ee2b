// Why the chamber isn't showing trails.
//
// The air lags minutes behind the controls, so a cause is found by asking where the air is heading,
// and where it would head if one thing were put right.
import ./air { Air, Layer, settled_flow, vapor_for_flow }
import ./alcohol { Temperature, degree }
import ./chamber {
  Chamber, ample_volts, clean_fog_point, condensing_point, gentle_volts, ions_left_by, trail_point,
}
import ./controls { Controls, Knob }
import ./felt { InFelt, drip, felt_size, in_felt_for, vapor_at_felt, wet_enough }
import ./findings { Finding }
import ./promises { is_fair, is_heading_for_fog, is_sound, is_worth_doing, owns_up_to_voltage }
import ./reading { Condition }
import ./space { beam_end, beam_start }

// The air creeps toward where it's heading, so a forecast has to clear a limit by this much
// saturation before it's worth waiting for.
const margin = 12

// A drip that would take more than about this many seconds to wet the felt is too slow.
const patience = 180

// The air takes about this many seconds to settle, and the felt has to last until then.
const settling_time = 600

pub fn diagnose(chamber: Chamber, controls: Controls, condition: Condition) -> Finding {
  claim is_sound(result, chamber, controls, condition)
  claim if result.look == :faded and is_heading_for_fog(chamber, controls) {
    any cause: FogCause { result == cause.when_faded }
  }

  match condition {
    :sensitive => :working
    :foggy => why_foggy(chamber, controls)
    :patchy | :blank => why_faded(chamber, controls)
  }
}

// The things that decide where the air is heading.
data Outlook { plate: Temperature, lid: Temperature, in_felt: InFelt, volts: Size }

fn Outlook.new(chamber: Chamber, controls: Controls) -> Outlook {
  Outlook {
    plate: chamber.plate_goal(controls),
    lid: controls.lid * degree,
    in_felt: chamber.in_felt,
    volts: controls.volts,
  }
}

fn Outlook.air(self) -> Air { Air.settled(@plate, @lid, vapor_at_felt(@lid, @in_felt)) }

fn Outlook.beam(self) -> List<Int> { beam_of(@air()) }

fn beam_of(air: Air) -> List<Int> {
  List.filled_by(beam_end - beam_start, index => air.saturation(beam_start + index))
}

fn Outlook.has_trails(self) -> Bool {
  needed = trail_point(@volts) + margin
  @beam().all(saturation => saturation >= needed)
}

// The forecast is too rough to say that trails can't form when it comes this close.
fn Outlook.may_have_trails(self) -> Bool {
  needed = trail_point(@volts) - margin
  @beam().all(saturation => saturation >= needed)
}

// What evaporates from the felt in a second.
fn Outlook.flow(self) -> Int { settled_flow(@plate, vapor_at_felt(@lid, @in_felt)) }

fn Outlook.stays_below(self, limit: Int) -> Bool {
  @beam().all(saturation => saturation < limit - margin)
}

fn Outlook.fog_point(self) -> Int { clean_fog_point - ions_left_by(@volts) }

fn Outlook.is_clear(self) -> Bool { @stays_below(@fog_point()) }

// Unlike `is_clear`, this leaves no margin.
fn Outlook.would_fog(self, beam: [Int]) -> Bool {
  beam.any(saturation => saturation >= @fog_point())
}

// A weak field takes the blame for any fog that clean air wouldn't have. That's a little more than
// the strongest field could clear, so a close call never goes against the lid or the plate.
fn Outlook.blames_ions(self, beam: [Int]) -> Bool {
  @volts < ample_volts and beam.all(saturation => saturation < clean_fog_point)
}

// The lid can always be turned down when that's the advice, since at its coolest, and over the
// mildest plate, it can't make a fog.
proof fn mildest_settings_are_clear(outlook: Outlook) {
  require outlook.lid == 5 * degree, outlook.plate >= -5 * degree
  claim outlook.is_clear()

  prove every layer: Layer { outlook.air().saturation(layer) <= 300 } by {
    alcohol.mild_air_holds_a_third(outlook.air().temperatures[layer])
  }
}

// The same goes for the plate, since at its coldest, under the warmest lid, it gives vapor enough.
proof fn widest_settings_have_trails(outlook: Outlook) {
  require outlook.lid == 50 * degree, outlook.plate == -50 * degree
  require outlook.in_felt >= wet_enough, outlook.volts <= gentle_volts
  claim outlook.has_trails()
}

// A fog has the same causes whether it has come or is still on its way.
table FogCause | when_foggy: Finding | when_faded: Finding {
  spray        | :dripping           | :dripping_ahead
  ions         | :weak_field         | :weak_field_ahead
  lid          | :hot_lid            | :hot_lid_ahead
  plate        | :cold_plate         | :cold_plate_ahead
}

fn Outlook.fog_cause(self, controls: Controls) -> FogCause? {
  proved require @lid == controls.lid * degree and @plate >= controls.plate * degree
  claim if result == :lid { controls.lid > 5 }

  proof if controls.lid == 5 and controls.plate == -5 { mildest_settings_are_clear(self) }
  if @is_clear() { return none }
  if @blames_ions(@beam()) { return :ions }
  if is_set_cold(controls) { :plate } else { :lid }
}

// Why waiting would end in fog, if it would.
fn coming_fog(chamber: Chamber, controls: Controls) -> FogCause? {
  claim if result is none { not is_heading_for_fog(chamber, controls) }

  now = Outlook(chamber, controls)
  arriving = drip(controls.supply, chamber.in_bottle)
  ahead = Outlook { ..now, in_felt: wettest_felt(chamber, now, arriving) }
  proof air.more_vapor_settles_richer(
    now.plate,
    now.lid,
    vapor_at_felt(now.lid, now.in_felt),
    vapor_at_felt(now.lid, ahead.in_felt),
  )

  // In a lasting spray, any vapor that's rich enough for a trail turns to fog.
  keeps_dripping = chamber.is_dripping and arriving > now.flow()
  if keeps_dripping and not ahead.stays_below(condensing_point) { return :spray }
  ahead.fog_cause(controls)
}

// The felt takes vapor back from the air when the lid is turned down. It also soaks up the drip,
// until it loses as much as it gets or has had the whole bottle.
fn wettest_felt(chamber: Chamber, now: Outlook, arriving: Size) -> InFelt {
  rewetted = min(now.in_felt + max(chamber.air.owed_to_felt(now.air()), 0), felt_size)
  balanced = in_felt_for(now.lid, vapor_for_flow(now.plate, arriving))
  max(rewetted, min(balanced, rewetted + chamber.in_bottle))
}

fn why_faded(chamber: Chamber, controls: Controls) -> Finding {
  claim result.look == :faded and is_fair(result, chamber, controls)
  claim is_worth_doing(result, chamber, controls) and owns_up_to_voltage(result, chamber, controls)

  now = Outlook(chamber, controls)
  is_field_strong = now.volts > gentle_volts

  // It takes no forecast to see that the field is sweeping away trails that the beam could hold.
  is_rich = beam_of(chamber.air).all(saturation => saturation >= condensing_point)
  if is_field_strong and is_rich and not now.would_fog(now.beam()) { return :strong_field }
  if coming_fog(chamber, controls) is some(cause) { return cause.when_faded }
  if now.has_trails() {
    if dries_too_soon(chamber, controls) { return :drying_felt }
    return if chamber.plate > now.plate + 2 * degree { :cooling } else { :settling }
  }

  wet = Outlook { ..now, in_felt: max(now.in_felt, wet_enough) }
  iced = Outlook { ..now, plate: controls.plate * degree }
  gentle = Outlook { ..now, volts: min(now.volts, gentle_volts) }

  // The voltage comes first, even in a close call, since lowering it is quick and uses nothing up.
  if is_field_strong and gentle.may_have_trails() { return :strong_field }
  if wet.has_trails() { return felt_finding(chamber, controls) }
  if iced.has_trails() { return ice_finding(chamber) }

  // Settings that only just give trails aren't to blame when the ice or the felt has run low.
  restored = Outlook { ..wet, plate: iced.plate }
  if restored.may_have_trails() {
    if iced != now { return ice_finding(chamber) }
    is_drip_short = drip(controls.supply, chamber.in_bottle) < wet.flow()
    if wet != now and is_drip_short { return felt_finding(chamber, controls) }
  }

  mended = Outlook { ..restored, volts: gentle.volts }
  proof if controls.lid == 50 and controls.plate == -50 { widest_settings_have_trails(mended) }
  if not mended.has_trails() {
    if is_set_cold(controls) { return :cool_lid }

    // A colder setting does nothing for a plate that can't hold the one it has.
    return if iced != now { ice_finding(chamber) } else { :warm_plate }
  }

  // Several things are wrong, and mending one will bring up the next.
  if iced != now { ice_finding(chamber) } else { :strong_field }
}

// Whether the felt needs a faster drip, and can have one, to last until the air has settled. Air
// that's thinner than it's going to be takes what it lacks from the felt too.
fn dries_too_soon(chamber: Chamber, controls: Controls) -> Bool {
  if chamber.in_bottle == 0 or controls.supply == Knob.supply.high { return false }
  now = Outlook(chamber, controls)
  shortfall = now.flow() - drip(controls.supply, chamber.in_bottle)
  lost = shortfall * settling_time + max(-chamber.air.owed_to_felt(now.air()), 0)
  lost > 0 and not Outlook { ..now, in_felt: max(now.in_felt - lost, 0) }.has_trails()
}

fn felt_finding(chamber: Chamber, controls: Controls) -> Finding {
  if chamber.in_bottle == 0 { return :empty_bottle }
  if controls.supply == Knob.supply.high { return :soaking }
  now = Outlook(chamber, controls)
  arriving = min(drip(controls.supply, chamber.in_bottle) * patience, chamber.in_bottle)
  leaving = now.flow() * patience
  soon = Outlook { ..now, in_felt: (now.in_felt + arriving - leaving).clamp(0, felt_size) }
  if soon.has_trails() { :soaking } else { :dry_felt }
}

fn ice_finding(chamber: Chamber) -> Finding {
  if chamber.cooler.spare_blocks > 0 { :low_ice } else { :no_ice }
}

fn why_foggy(chamber: Chamber, controls: Controls) -> Finding {
  claim result.look == :foggy and is_fair(result, chamber, controls)
  claim is_worth_doing(result, chamber, controls) and owns_up_to_voltage(result, chamber, controls)

  if chamber.is_dripping and drip(controls.supply, chamber.in_bottle) > 0 { return :dripping }
  now = Outlook(chamber, controls)
  if now.fog_cause(controls) is some(cause) { return cause.when_foggy }

  // The air is getting thinner, but more voltage would clear this fog without the wait.
  beam = beam_of(chamber.air)
  if now.would_fog(beam) and now.blames_ions(beam) { return :weak_field }
  coming_fog(chamber, controls)?.when_foggy else :clearing
}

// Either the lid or the plate can change the gap between them. The advice is for the one that
// brings the two closer to lying evenly about freezing, where each has room to turn.
fn is_set_cold(controls: Controls) -> Bool { controls.lid + controls.plate < 0 }
