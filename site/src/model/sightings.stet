// The particles that passed a moment ago, and whose trails are still in the air.
import ./particles { Particle }
import ./reading { Reading }
import ./space { Point }
import ./trails { Age, Trail, condense, lifetime }

// `progress` runs from 0 to 1 over a trail's life, and is negative until the particle is due.
pub data Sighting { crossing: Point, trail: Trail?, progress: F64 }

internal spec fn Sighting.is_of(self, particle: Particle, reading: Reading) -> Bool {
  @crossing == particle.crossing and @trail == condense(particle, reading)
}

internal fn Sighting.new(particle: Particle, reading: Reading, progress: F64) -> Sighting {
  claim result.is_of(particle, reading) and identical(result.progress, progress)

  Sighting { crossing: particle.crossing, trail: condense(particle, reading), progress }
}

pub fn Sighting.age(self) -> Age { (@progress * F64(lifetime)).to_int_clamped(0, lifetime) }

// A particle that comes late in its second has that much longer to wait.
internal fn first_progress(delay: Int, trail_life: F64) -> F64 {
  require 0 <= delay < 1000, 1.0 <= trail_life <= 1000.0
  claim -1.0 <= result <= 0.0

  -F64(delay) / 1000.0 / trail_life
}

pub fn grow_older(edit sightings: List<Sighting>, by: F64) {
  // A sighting stays until its life is over.
  claim every sighting in old sightings {
    older = Sighting { ..sighting, progress: sighting.progress + by }
    if older.progress < 1.0 {
      any kept in sightings { identical(kept, older) }
    }
  }

  claim every sighting in sightings { sighting.progress < 1.0 }

  for edit sighting in sightings { sighting.progress += by }
  sightings.retain(sighting => sighting.progress < 1.0)
}
