// The invented particles. This file knows nothing of the chamber or its controls: which particles
// arrive in a second depends on the afternoon's number alone.
import random { Rng }
import ./space { Point, beam_end, beam_start, depth, layer_height, width }
import ./tally { one_a_minute, one_a_second }

// Afternoons that have the same number get the same particles.
pub type AfternoonNumber = Int where 1 <= it <= 9_999, "Choose a number from 1 to 9999."

pub type Kind = alpha | electron | muon

pub data Particle {
  kind: Kind,
  // How far into its second the particle arrives, in milliseconds.
  delay: Int,
  // Every track goes through the beam, and this is where.
  crossing: Point,
  // This settles the track's direction, its length and its bends.
  shape: Int,
}

// The rate at which particles arrive on average, which is what the club is trying to measure. Like
// an estimate, it's in tenths.
pub fn true_rate(number: AfternoonNumber) -> Int {
  random.new(number).between(24, 48) * one_a_minute
}

pub fn arrivals(number: AfternoonNumber, second: Int) -> List<Particle> {
  claim every particle in result {
    particle.crossing.is_in_beam() and 0 <= particle.delay < 1000
  }

  mean_gap = F64(one_a_second) / F64(true_rate(number))
  var rng = random.stream(number, second + 1)
  var particles = List<Particle>()
  var time = 0.0
  loop {
    time -= mean_gap * (1.0 - rng.float()).ln()
    if time >= 1.0 { return particles }
    particles.push(invent(edit rng, delay: (time * 1000.0).to_int_clamped(0, 999)))
  }
}

fn invent(edit rng: Rng, delay: Int) -> Particle {
  claim result.crossing.is_in_beam() and result.delay == delay

  kind: Kind = match rng.below(10) {
    0..=1 => :alpha
    2..=6 => :electron
    else => :muon
  }

  crossing = Point {
    across: rng.between(width / 10, width * 9 / 10),
    back: rng.between(depth / 10, depth * 9 / 10),
    up: rng.between(beam_start * layer_height, beam_end * layer_height - 1),
  }

  Particle { kind, delay, crossing, shape: rng.below(1_000_000_000) }
}
