// The three ways of running an afternoon on: watching a second, skipping a given time, and skipping
// to a change. Either skip is proved to give the afternoon that watching would have.
import ./afternoon { Afternoon, Passage, arrived_by, length }
import ./particles { arrivals }
import ./reading { Reading }
import ./sightings { Sighting, first_progress, grow_older }

// The afternoon a second later, which is none at four.
fn a_second_after(afternoon: Afternoon) -> Afternoon? {
  if afternoon.is_over() { return none }
  var later = afternoon
  _ = later.run_a_second()
  later
}

// The afternoon as it would be after being watched for this many seconds.
spec fn watched_for(afternoon: Afternoon, seconds: Int) -> Afternoon? {
  if seconds <= 0 { return afternoon }
  a_second_after(try watched_for(afternoon, seconds - 1))
}

spec fn is_as_if_watched(later: Afternoon, earlier: Afternoon) -> Bool {
  identical(watched_for(earlier, later.tally.seconds - earlier.tally.seconds), some(later))
}

// Runs the afternoon for a second, and adds a sighting of each particle that passes. A trail stays
// on the screen for `trail_life` of the afternoon's seconds.
pub fn watch_a_second(edit afternoon: Afternoon, edit sightings: List<Sighting>, trail_life: F64) {
  require not afternoon.is_over(), 1.0 <= trail_life <= 1000.0
  spec particles = arrivals((old afternoon).number, (old afternoon).tally.seconds)
  spec earlier = (old sightings).size
  claim afternoon.tally.seconds == old afternoon.tally.seconds + 1
  claim afternoon.number == old afternoon.number
  claim identical(a_second_after(old afternoon), some(afternoon))
  claim sightings.size == earlier + particles.size
    and identical(sightings[..earlier], old sightings)
  claim every index, particle in particles {
    sighting = sightings[earlier + index]
    reading = Reading(afternoon.chamber, (old afternoon).applied_controls())
    sighting.is_of(particle, reading) and -1.0 <= sighting.progress <= 0.0
  }

  // No trail is counted that isn't there to be seen.
  claim afternoon.tally.trails - old afternoon.tally.trails
    <= sightings[earlier..].count(sighting => sighting.trail is not none)

  Passage { particles: passed, reading } = afternoon.run_a_second()
  for done, particle in passed {
    invariant sightings.size == earlier + done and identical(sightings[..earlier], old sightings)
    invariant every index in 0..done { sightings[earlier + index].is_of(passed[index], reading) }
    invariant every index in 0..done { -1.0 <= sightings[earlier + index].progress <= 0.0 }

    sightings.push(Sighting(particle, reading, first_progress(particle.delay, trail_life)))
  }

  prove if reading.condition() == :sensitive {
    every sighting in sightings[earlier..] { sighting.trail is not none }
  }
}

// In a skip, a trail lasts for this many of the afternoon's seconds.
const skipped_trail_life = 20

// Runs the afternoon on, and returns the particles of the last few seconds, which are left to see.
pub fn skip(edit afternoon: Afternoon, seconds: Size) -> List<Sighting> {
  claim afternoon.tally.seconds == min(old afternoon.tally.seconds + seconds, length)
  claim afternoon.number == old afternoon.number
  claim is_as_if_watched(afternoon, old afternoon)

  // Each particle of the last 19 seconds has a sighting.
  claim result.size
    == afternoon.arrived
      - arrived_by(afternoon.number, max(afternoon.tally.seconds - 19, old afternoon.tally.seconds))

  var sightings = List<Sighting>()
  end = min(afternoon.tally.seconds + seconds, length)
  for second in afternoon.tally.seconds..end {
    invariant afternoon.tally.seconds == second and afternoon.number == old afternoon.number
    invariant is_as_if_watched(afternoon, old afternoon)
    invariant sightings.size
      == afternoon.arrived
        - arrived_by(afternoon.number, min(second, max(end - 19, old afternoon.tally.seconds)))

    Passage { particles, reading } = afternoon.run_a_second()
    age = end - second
    if age >= skipped_trail_life { continue }
    progress = F64(age) / F64(skipped_trail_life)
    for particle in particles { sightings.push(Sighting(particle, reading, progress)) }
  }

  sightings
}

spec fn says_the_same(one: Afternoon, other: Afternoon) -> Bool {
  one.reading().condition() == other.reading().condition() and one.diagnosis() == other.diagnosis()
}

spec fn is_unchanged_before(afternoon: Afternoon, second: Int) -> Bool {
  every seconds in 0..second - afternoon.tally.seconds {
    watched_for(afternoon, seconds) is some(later) and says_the_same(later, afternoon)
  }
}

// Runs the afternoon on until the console says something else, or until four. That may be only a
// second away, so the sightings from before it stay for as long as they would in any skip.
pub fn skip_to_change(edit afternoon: Afternoon, edit sightings: List<Sighting>) {
  claim afternoon.tally.seconds > old afternoon.tally.seconds or (old afternoon).is_over()
  claim afternoon.tally.seconds <= 7_200
  claim is_as_if_watched(afternoon, old afternoon)

  // It stops at a change or at four, and passes no change on the way.
  claim afternoon.is_over() or not says_the_same(afternoon, old afternoon)
  claim is_unchanged_before(old afternoon, afternoon.tally.seconds)

  // In a drill, it never stops for something that members can't see.
  claim if afternoon.is_drilling() {
    afternoon.reading().condition() != (old afternoon).reading().condition()
  }

  at_first = afternoon.status()
  while not afternoon.is_over() and afternoon.status() == at_first {
    invariant afternoon.tally.seconds >= old afternoon.tally.seconds
    invariant is_as_if_watched(afternoon, old afternoon)

    // Each second is run only after the console was seen to say the same, so no change is passed.
    invariant is_unchanged_before(old afternoon, afternoon.tally.seconds)

    grow_older(edit sightings, 1.0 / F64(skipped_trail_life))
    sightings.append(skip(edit afternoon, 1))
  }
}
