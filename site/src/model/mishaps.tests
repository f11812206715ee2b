import ./helpers { well_set }

test "over all the numbers, each mishap takes every second of its quarter hour, and no other" {
  (index, minute) = each((0, 10), (1, 30), (2, 50), (3, 70), (4, 90))
  seconds = Set.of(List.filled_by(9_999, below => Int(scheduled(below + 1, index).struck)))
  expect seconds.size >= 899
  for second in seconds { expect minute * 60 <= second < (minute + 15) * 60 }
}

test "the kinds are about equally common, whatever came before" {
  index = each(1..mishap_count)
  pairs = List.filled_by(9_999, below => {
    (scheduled(below + 1, index - 1).kind, scheduled(below + 1, index).kind)
  })

  // A sixteenth would be 625, give or take 24.
  for earlier in MishapKind.all {
    for later in MishapKind.all {
      expect 540 <= pairs.count(pair => pair == (earlier, later)) <= 710
    }
  }
}

test "a mishap earns 20, less 1 for each whole minute that it stood, but at least 5" {
  (stood, points) = each((0, 20), (59, 20), (60, 19), (470, 13), (899, 6), (900, 5), (6_000, 5))
  expect Mishap { kind: :lead, struck: 659, found: 659 + stood }.points() == points
  expect Mishap { kind: :lead, struck: 659 }.points() == 0
}

test "a mishap holds back its own control, and only one that asks for more than it allows" {
  expect MishapKind.all.map(kind => kind.hinder(well_set)) == [
    Controls { ..well_set, lid: 10 },
    Controls { ..well_set, plate: -10 },
    Controls { ..well_set, supply: 0 },
    Controls { ..well_set, volts: 0 },
  ]

  mild = Controls { lid: 7, plate: -6, supply: 0, volts: 0 }
  expect MishapKind.all.all(kind => kind.hinder(mild) == mild)
}
