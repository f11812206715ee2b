import ./controls { Knob }
import ./particles { AfternoonNumber, Kind }
import ./starts { Start }

test "particles of every kind are seen, each from the moment that it's due" {
  var afternoon = Afternoon(417, :running), kinds = Set<Kind>()
  for second in 0..60 {
    var sightings = List<Sighting>()
    watch_a_second(edit afternoon, edit sightings, 4.0)
    for index, particle in arrivals(417, second) {
      expect sightings[index].trail?.kind == particle.kind
      expect sightings[index].progress.is_near(-F64(particle.delay) / 4000.0, 1e-9)
      kinds.add(particle.kind)
    }
  }

  expect kinds.size == Kind.all.size
}

test "a skip ends where watching would have, and leaves the same trails in the air" (
  number: AfternoonNumber,
  start: Start,
  seconds: u8,
) {
  var skipped = Afternoon(number, start), watched = Afternoon(number, start)
  left = skip(edit skipped, seconds)

  var sightings = List<Sighting>(), ages = List<Int>()
  for age in reverse 1..=Int(seconds) {
    watch_a_second(edit watched, edit sightings, 20.0)
    if age >= 20 { sightings.clear() }
    while ages.size < sightings.size { ages.push(age) }
  }

  expect skipped == watched
  expect left.map(it => (it.crossing, it.trail)) == sightings.map(it => (it.crossing, it.trail))
  expect left.map(it => it.progress) == ages.map(age => F64(age) / 20.0)
}

// The lead comes off drill 41 at 2:19:18. One particle passes in the second before that, and two in
// the second after.
test "a second has trails just when it's counted, even as a mishap changes the field" {
  var afternoon = Afternoon(41, :running, is_drill: true), sightings = List<Sighting>()
  afternoon.turn(:supply, 4)
  afternoon.turn(:voltage, 600)
  _ = skip(edit afternoon, 1_157)
  if each(true, false) {
    sightings = skip(edit afternoon, 2)
  } else {
    for _ in 0..2 { watch_a_second(edit afternoon, edit sightings, 4.0) }
  }

  expect sightings.map(sighting => sighting.trail is not none) == [false, true, true]
  expect (afternoon.tally.sensitive_seconds, afternoon.tally.trails) == (1, 2)
}

type Move = turn(Knob, u8) | add_ice | wait(u8) | skip_to_change

// This is the slow way: watch each second, and compare the ticket's three things one by one. In a
// drill, members see only the first.
fn watch_for_a_change(edit afternoon: Afternoon) {
  condition = afternoon.reading().condition()
  diagnosis = afternoon.diagnosis()
  var sightings = List<Sighting>()
  while afternoon.tally.seconds < 7_200 {
    sightings.clear()
    watch_a_second(edit afternoon, edit sightings, 20.0)
    if afternoon.reading().condition() != condition { return }
    if afternoon.is_drill() { continue }
    if afternoon.diagnosis()?.cause != diagnosis?.cause { return }
    if afternoon.diagnosis()?.warning != diagnosis?.warning { return }
  }
}

test "skipping to a change gives the afternoon that watching for one would have" (
  number: AfternoonNumber,
  start: Start,
  is_drill: Bool,
  moves: [Move; 4],
) {
  set_time_limit(120s)
  var skipped = Afternoon(number, start, is_drill: is_drill), sightings = List<Sighting>()
  for move in moves {
    match move {
      :turn(knob, amount) => skipped.turn(knob, knob.low + (knob.high - knob.low) * amount / 255)
      :add_ice => skipped.add_ice()
      :wait(seconds) => sightings = skip(edit skipped, seconds)
      :skip_to_change => {
        var watched = copy skipped
        watch_for_a_change(edit watched)
        skip_to_change(edit skipped, edit sightings)
        expect skipped == watched
      }
    }
  }
}

// Left alone, afternoon 417 gets its first warning after 103 seconds.
test "however near the change is, it leaves the trails that one long skip would have" {
  var whole = Afternoon(417, :running), in_two = Afternoon(417, :running)
  expected = skip(edit whole, 103)
  var left = skip(edit in_two, 103 - each(1, 2, 10, 19, 20, 21, 103))
  skip_to_change(edit in_two, edit left)

  expect in_two == whole and expected.size > 5
  expect left.map(it => (it.crossing, it.trail)) == expected.map(it => (it.crossing, it.trail))
  for index, sighting in left {
    expect sighting.progress.is_near(expected[index].progress, 1e-9)
  }
}
