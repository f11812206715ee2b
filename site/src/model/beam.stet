// The vapor in the lamp's beam, set against the limits that a voltage gives once the stray ions
// have settled. The air may be the chamber's own, or a forecast's.
import ./air { Air }
import ./chamber { ample_volts, clean_fog_point, condensing_point, ions_left_by, trail_point }
import ./space { beam_end, beam_start }

// The air creeps toward where it's heading, so a forecast has to clear a limit by this much
// saturation before it's worth waiting for.
const margin = 12

internal type Beam { saturations: List<Int>, volts: Size }

internal fn Beam.new(air: Air, volts: Size) -> Beam {
  Beam {
    saturations: List.filled_by(beam_end - beam_start, index => air.saturation(beam_start + index)),
    volts,
  }
}

internal fn Beam.has_trails(self) -> Bool { @reaches(trail_point(@volts) + margin) }

// A forecast is too rough to say that trails can't form when it comes this close.
internal fn Beam.may_have_trails(self) -> Bool { @reaches(trail_point(@volts) - margin) }

// Whether there's vapor enough for trails in a gentle field.
internal fn Beam.is_rich(self) -> Bool { @reaches(condensing_point) }

internal fn Beam.is_clear(self) -> Bool { @stays_below(@fog_point() - margin) }

// In a lasting spray, any vapor that's rich enough for a trail turns to fog.
internal fn Beam.is_clear_in_spray(self) -> Bool { @stays_below(condensing_point - margin) }

// Unlike `is_clear`, this leaves no margin.
internal fn Beam.would_fog(self) -> Bool { not @stays_below(@fog_point()) }

// A weak field takes the blame for any fog that clean air wouldn't have. That's a little more than
// the strongest field could clear, so a close call never goes against the lid or the plate.
internal fn Beam.blames_ions(self) -> Bool {
  @volts < ample_volts and @stays_below(clean_fog_point)
}

fn Beam.fog_point(self) -> Int { clean_fog_point - ions_left_by(@volts) }

fn Beam.reaches(self, limit: Int) -> Bool { @saturations.all(saturation => saturation >= limit) }

fn Beam.stays_below(self, limit: Int) -> Bool { @saturations.all(saturation => saturation < limit) }
