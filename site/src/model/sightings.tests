test "a trail's age follows its progress, and it goes when that's complete" {
  var sightings: List<Sighting> = [-0.5, 0.25, 0.75].map(progress => Sighting {
    crossing: Point { across: 0, back: 0, up: 0 },
    trail: none,
    progress,
  })

  expect sightings.map(sighting => sighting.age()) == [0, 250, 750]
  grow_older(edit sightings, 0.25)
  expect sightings.map(sighting => sighting.age()) == [0, 500]
}
