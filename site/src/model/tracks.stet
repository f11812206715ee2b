// The line of ions that a particle leaves behind it, whether or not any vapor condenses there.
import math { pi, tau }
import random { Rng }
import ./particles { Kind, Particle }
import ./space { Point }

// Lengths are in the chamber's units. `wander` is the usual turn between two ions and `steepest` is
// the most that a track climbs, both in radians.
data Manner { reach: F64, spacing: F64, thickness: F64, wander: F64, steepest: F64 }

table manner(kind: Kind) -> Manner {
  :alpha    => Manner { reach: 300.0, spacing: 1.6, thickness: 6.5, wander: 0.002, steepest: 0.35 }
  :electron => Manner { reach: 650.0, spacing: 6.0, thickness: 2.2, wander: 0.13, steepest: 0.3 }
  :muon     => Manner { reach: 1800.0, spacing: 6.0, thickness: 1.8, wander: 0.0, steepest: 0.4 }
}

// Some of these may be outside the glass.
pub fn ions_of(particle: Particle) -> List<Point> {
  claim result.has(particle.crossing)

  var rng = random.new(particle.shape)
  style = manner(particle.kind)
  heading = rng.float() * tau
  climb = rng.float() * style.steepest
  [particle.crossing]
    + half_track(particle.crossing, heading, climb, style, edit rng)
    + half_track(particle.crossing, heading + pi, -climb, style, edit rng)
}

fn half_track(
  from: Point,
  first_heading: F64,
  climb: F64,
  style: Manner,
  edit rng: Rng,
) -> List<Point> {
  count = (style.reach * (0.6 + 0.4 * rng.float()) / style.spacing).to_int_clamped(0, 1_000)
  var across = F64(from.across), back = F64(from.back), up = F64(from.up)
  var heading = first_heading, slope = climb
  var ions = List<Point>()
  for _ in 0..count {
    heading += rng.normal() * style.wander
    slope += rng.normal() * style.wander / 3.0
    step = style.spacing * 2.0 * rng.float()
    across += step * slope.cos() * heading.cos()
    back += step * slope.cos() * heading.sin()
    up += step * slope.sin()
    ions.push(Point {
      across: scatter(across, style, edit rng),
      back: scatter(back, style, edit rng),
      up: scatter(up, style, edit rng),
    })
  }

  ions
}

fn scatter(position: F64, style: Manner, edit rng: Rng) -> Int {
  (position + rng.normal() * style.thickness).to_int_clamped(-10_000, 10_000)
}
