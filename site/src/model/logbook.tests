test "seconds with the same finding join into a spell, and losses add up across spells" {
  findings: List<Finding> = [
    :cooling, :cooling, :working, :working, :dry_felt, :working, :dry_felt, :dry_felt,
  ]
  var logbook = Logbook()
  for second, finding in findings {
    logbook.add_second(second, finding, if finding == :working { second } else { 0 })
  }

  expect logbook.spells.map(spell => (spell.start, spell.seconds, spell.trails))
    == [(0, 2, 0), (2, 2, 5), (4, 1, 0), (5, 1, 5), (6, 2, 0)]
  expect logbook.losses()
    == [Loss { finding: :dry_felt, seconds: 3 }, Loss { finding: :cooling, seconds: 2 }]
}
