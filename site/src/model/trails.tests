import ./alcohol { capacity }
import ./controls { Controls }
import ./helpers { chamber_after, fresh_chamber, well_set }

const sensitive = Reading(chamber_after(15, well_set), well_set)

fn particle_of(kind: Kind, shape: Int) -> Particle {
  Particle { kind, delay: 0, crossing: Point { across: 1500, back: 1000, up: 200 }, shape }
}

test "droplets show only in concentrated vapor" (
  controls: Controls,
  kind: Kind,
  shape: u16,
  age: Age,
) {
  trail = condense(particle_of(kind, shape), sensitive) else panic("a sensitive chamber missed one")
  later = chamber_after(4, controls)
  for droplet in trail.droplets_at(age, Reading(later, controls)) {
    layer = droplet.up / 50
    expect later.air.vapor[layer] >= 4 * capacity(later.air.temperatures[layer])
  }
}

test "a new trail shows all of its droplets, and an old one has sunk" (kind: Kind, shape: u16) {
  trail = condense(particle_of(kind, shape), sensitive) else panic("a sensitive chamber missed one")
  expect trail.droplets.size > 30
  expect trail.droplets_at(0, sensitive) == trail.droplets
  expect trail.droplets_at(lifetime, sensitive)[0].up == 170
}

test "a chamber at room temperature shows nothing" (kind: Kind, shape: u16) {
  expect condense(particle_of(kind, shape), Reading(fresh_chamber(), well_set)) is none
}
