import ./findings { Finding }

test "seconds with the same finding join into a spell, and losses add up across spells" {
  findings: List<Finding> = [
    :cooling, :cooling, :working, :working, :dry_felt, :working, :dry_felt, :dry_felt,
  ]
  var logbook = Logbook()
  for second, finding in findings {
    logbook.add_second(
      second,
      finding.look,
      :finding(finding),
      if finding == :working { second } else { 0 },
    )
  }

  expect logbook.spells.map(spell => (spell.start, spell.seconds, spell.trails))
    == [(0, 2, 0), (2, 2, 5), (4, 1, 0), (5, 1, 5), (6, 2, 0)]
  expect logbook.losses() == [
    Loss { cause: :finding(:dry_felt), seconds: 3 },
    Loss { cause: :finding(:cooling), seconds: 2 },
  ]
}

test "a mishap that fades the chamber and then fogs it has two spells, and one loss" {
  var logbook = Logbook()
  logbook.add_second(0, :faded, :mishap(:lead), 0)
  logbook.add_second(1, :foggy, :mishap(:lead), 0)
  logbook.add_second(2, :foggy, :mishap(:lead), 0)
  logbook.add_second(3, :foggy, :mishap(:tube), 0)
  expect logbook.spells.map(spell => (spell.start, spell.look))
    == [(0, :faded), (1, :foggy), (3, :foggy)]
  expect logbook.losses()
    == [Loss { cause: :mishap(:lead), seconds: 3 }, Loss { cause: :mishap(:tube), seconds: 1 }]
}

test "without their causes, spells that look alike are one" {
  var logbook = Logbook()
  logbook.add_second(0, :faded, :finding(:cooling), 0)
  logbook.add_second(1, :faded, :mishap(:ice), 0)
  logbook.add_second(2, :faded, :finding(:cooling), 0)
  logbook.add_second(3, :foggy, :mishap(:ice), 0)
  logbook.add_second(4, :sensitive, :finding(:working), 2)
  expect logbook.with_causes().size == 5
  expect logbook.without_causes() == [
    Entry { start: 0, seconds: 3, look: :faded, cause: none, trails: 0 },
    Entry { start: 3, seconds: 1, look: :foggy, cause: none, trails: 0 },
    Entry { start: 4, seconds: 1, look: :sensitive, cause: none, trails: 2 },
  ]
}
