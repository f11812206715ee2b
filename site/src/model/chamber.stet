// The whole apparatus, and how one second changes it.
import ./air { Air }
import ./alcohol { Temperature, degree, milliliter, room_temperature }
import ./controls { Controls }
import ./cooler { Cooler }
import ./felt { InFelt, bottle_size, drip, felt_size, vapor_at_felt }
import ./flicker_guard { FlickerGuard }

// These are saturations, where 100 is just saturated. Vapor condenses on a particle's ions from
// four times that, and in perfectly clean air it turns to fog at eight and a half times.
pub const condensing_point = 400
pub const clean_fog_point = 850

// From this voltage up, a stronger field does little to clear the air.
pub const ample_volts = 120

// A field stronger than this sweeps a trail's ions away before thin vapor can condense on them.
pub const gentle_volts = 200

// Stray ions and spray are both measured by how far they lower the fog point.
pub type Haze = Int where 0 <= it <= clean_fog_point - condensing_point
pub const thickest_haze: Haze = clean_fog_point - condensing_point

pub type Chamber {
  pub readonly air: Air,
  pub readonly plate: Temperature,
  pub readonly lid: Temperature,
  pub readonly cooler: Cooler,
  pub readonly in_bottle: Size,
  pub readonly in_felt: InFelt,
  pub readonly on_plate: Int,
  pub readonly stray_ions: Haze,
  pub readonly spray: Haze,
  // These two are about the last second.
  pub readonly evaporated: Int = 0,
  pub readonly is_dripping: Bool = false,
  // No physics depends on this. It's for the warnings, and is kept here because it has to see every
  // second that the chamber runs, even those before two o'clock.
  pub readonly flicker_guard: FlickerGuard = FlickerGuard(),
}
  // Every drop of alcohol is in the bottle, the felt or the air, or lies on the plate.
  claim @in_bottle + @in_felt + @air.vapor.sum() + @on_plate == bottle_size
  claim @on_plate >= 0

// A chamber at room temperature, whose felt has been wetted from a full bottle.
pub fn Chamber.new(in_felt: InFelt, cooler: Cooler) -> Chamber {
  Chamber {
    air: Air(),
    plate: room_temperature,
    lid: room_temperature,
    cooler,
    in_bottle: bottle_size - in_felt,
    in_felt,
    on_plate: 0,
    stray_ions: thickest_haze,
    spray: 0,
  }
}

// The saturation from which a trail can form in a field of this many volts.
pub fn trail_point(volts: Int) -> Int {
  claim result >= condensing_point

  condensing_point + max(volts - gentle_volts, 0)
}

// The saturation from which the air turns to fog, with no particle to help it.
pub fn Chamber.fog_point(self) -> Size {
  max(clean_fog_point - @stray_ions - @spray, condensing_point)
}

// The stray ions that a field of this many volts leaves, once it has had time to work.
pub fn ions_left_by(volts: Size) -> Haze { thickest_haze * 30 / (30 + volts) }

// The temperature that the plate is heading for: its setting, if there's enough ice.
pub fn Chamber.plate_goal(self, controls: Controls) -> Temperature {
  max(controls.plate * degree, @cooler.reach())
}

// Whether there's too little ice to hold the plate at its setting.
pub fn Chamber.is_short_of_ice(self, controls: Controls) -> Bool {
  @cooler.reach() > controls.plate * degree
}

pub spec fn Chamber.with_ice_added(self) -> Chamber {
  Chamber { ..self, cooler: @cooler.with_block_added() }
}

pub fn Chamber.add_ice(edit self) {
  claim identical(self, (old self).with_ice_added())

  @cooler.add_block()
}

// Each control acts on its own part of the apparatus, and no ice or alcohol comes back.
pub spec fn Chamber.follows(self, earlier: Chamber, controls: Controls) -> Bool {
  has_neared(earlier.plate, @plate, max(controls.plate * degree, earlier.cooler.reach()))
    and has_neared(earlier.lid, @lid, controls.lid * degree)
    and has_neared(earlier.stray_ions, @stray_ions, ions_left_by(controls.volts))
    and has_neared(earlier.spray, @spray, if @is_dripping { thickest_haze } else { 0 })
    and @in_bottle == max(earlier.in_bottle - controls.supply * milliliter / 3600, 0)
    and @in_felt == min(earlier.in_felt + earlier.in_bottle - @in_bottle - @evaporated, felt_size)
    and (not @is_dripping or @in_felt == felt_size)
    and @cooler.ice <= earlier.cooler.ice
    and @cooler.spare_blocks == earlier.cooler.spare_blocks
}

spec fn has_neared(earlier: Int, now: Int, goal: Int) -> Bool {
  now == goal or earlier < now < goal or goal < now < earlier
}

pub fn Chamber.run_a_second(edit self, controls: Controls) {
  claim @follows(old self, controls)

  @plate = approach(@plate, @plate_goal(controls), 45)
  @lid = approach(@lid, controls.lid * degree, 30)
  @cooler.absorb_heat(@plate, @lid)
  @air.spread_heat(@plate, @lid)
  @move_alcohol(controls)
  @stray_ions = approach(@stray_ions, ions_left_by(controls.volts), 20)
  @spray = approach(@spray, if @is_dripping { thickest_haze } else { 0 }, 30)
}

fn Chamber.move_alcohol(edit self, controls: Controls) {
  fog_point = @fog_point()
  dripped = drip(controls.supply, @in_bottle)
  exchange = @air.spread_vapor(@plate, vapor_at_felt(@lid, @in_felt), @in_felt)
  soaking = @in_felt + dripped - exchange.evaporated
  overflow = max(soaking - felt_size, 0)

  @in_bottle -= dripped
  @in_felt = soaking - overflow
  @on_plate += exchange.condensed + overflow + @air.rain(fog_point)
  @evaporated = exchange.evaporated
  @is_dripping = overflow > 0
  @flicker_guard.note_second(exchange.evaporated - dripped)
}

// Closes one part in `seconds` of the gap, rounding up so that the goal is reached in the end.
fn approach(now: Int, goal: Int, seconds: Int) -> Int {
  require seconds >= 1
  claim min(now, goal) <= result <= max(now, goal)
  claim has_neared(now, result, goal)

  step = (goal - now).abs().ceil_div(seconds)
  if goal > now { now + step } else { now - step }
}
