// The droplets that condense on a particle's ions. Nothing else can make a Trail, and the picture
// gets its droplets only from `droplets_at`.
import ./particles { Kind, Particle }
import ./reading { Reading }
import ./space { Point }
import ./tracks { ions_of }

pub type Trail { pub readonly kind: Kind, droplets: List<Point> }
  claim not @droplets.is_empty()

// A trail's age runs from 0, when it forms, to this, when it has gone.
pub const lifetime = 1_000
pub type Age = Int where 0 <= it <= lifetime

pub fn can_hold_droplet(reading: Reading, point: Point) -> Bool {
  claim result == (point.layer() is some(layer) and reading.state(layer) == :ready)

  layer = point.layer() else return false
  reading.state(layer) == :ready
}

// This is none if the particle passes unseen.
pub fn condense(particle: Particle, reading: Reading) -> Trail? {
  claim if result is some(trail) {
    trail.droplets == ions_of(particle).filter(ion => can_hold_droplet(reading, ion))
  }

  claim (result is none) == every ion in ions_of(particle) { not can_hold_droplet(reading, ion) }

  // A sensitive chamber misses nothing, and a blank one shows nothing.
  claim if reading.condition() == :sensitive and particle.crossing.is_in_beam() {
    result is not none
  }

  claim if reading.condition() == :blank { result is none }

  droplets = ions_of(particle).filter(ion => can_hold_droplet(reading, ion))
  if droplets.is_empty() { none } else { Trail { kind: particle.kind, droplets } }
}

// Droplets sink and spread as they age. One that comes to a layer which can't hold it is gone, and
// so is one whose layer has changed since it formed.
pub fn Trail.droplets_at(self, age: Age, reading: Reading) -> List<Point> {
  claim every droplet in result { can_hold_droplet(reading, droplet) }

  // No other droplet is left out, so a new trail shows all that has condensed.
  claim every index, droplet in @droplets {
    moved = drift(droplet, index, age)
    if can_hold_droplet(reading, moved) { result.has(moved) }
  }

  claim if age == 0 {
    result == @droplets.filter(droplet => can_hold_droplet(reading, droplet))
  }

  var droplets = List<Point>()
  for index, droplet in @droplets {
    moved = drift(droplet, index, age)
    if can_hold_droplet(reading, moved) { droplets.push(moved) }
  }

  droplets
}

// The remainders give each droplet a pace and a direction of its own.
fn drift(droplet: Point, index: Int, age: Age) -> Point {
  proved require index >= 0
  claim if age == 0 { result == droplet }

  // A droplet never rises, and sinks by 6 mm at the most.
  claim droplet.up - 60 <= result.up <= droplet.up

  Point {
    across: droplet.across + (index * index % 23 - 5) * age / lifetime,
    back: droplet.back + (index * index % 19 - 9) * age / lifetime,
    up: droplet.up - (30 + index * index % 31) * age * age / (lifetime * lifetime),
  }
}
