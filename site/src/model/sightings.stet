// The particles that passed a moment ago, and whose trails are still in the air.
import ./particles { Particle }
import ./reading { Reading }
import ./space { Point }
import ./trails { Age, Trail, condense, lifetime }

// `progress` runs from 0 to 1 over a trail's life, and is negative until the particle is due.
pub data Sighting { crossing: Point, trail: Trail?, progress: F64 }

pub fn Sighting.new(particle: Particle, reading: Reading, progress: F64) -> Sighting {
  claim result.trail == condense(particle, reading)

  Sighting { crossing: particle.crossing, trail: condense(particle, reading), progress }
}

pub fn Sighting.age(self) -> Age { (@progress * F64(lifetime)).to_int_clamped(0, lifetime) }

pub fn grow_older(edit sightings: List<Sighting>, by: F64) {
  for edit sighting in sightings { sighting.progress += by }
  sightings.retain(sighting => sighting.progress < 1.0)
}
