import ./helpers { well_set }

fn found_in(drill: Drill) -> List<Int?> {
  drill.mishaps.map(mishap => mishap.found.map(at => Int(at)))
}

// A number has to go on meaning the same drill, for links and saved scores to be worth comparing.
test "drill 4 has these mishaps" {
  expect Drill(4).mishaps.map(mishap => (mishap.kind, Int(mishap.struck)))
    == [(:ice, 918), (:ice, 2_360), (:heater, 3_210), (:ice, 4_287), (:tube, 6_168)]
}

test "a check finds a mishap from the second that it strikes, and not before" {
  var drill = Drill(4)
  expect drill.oldest(917) is none and drill.check(:ice, 917) == 0
  expect drill.oldest(918) == :ice and drill.check(:ice, 918) == 1
  expect drill.oldest(918) is none
  expect drill.marks() == Marks { score: 15, wrong_checks: 1, questions: 0 }
}

test "one check mends every standing mishap of its kind, and the same check again is wrong" {
  var drill = Drill(4)
  expect drill.check(:ice, 49 * 60) == 2
  expect found_in(drill) == [2_940, 2_940, none, none, none]
  expect drill.mishaps.map(mishap => mishap.points()) == [5, 11, 0, 0, 0]
  expect drill.check(:ice, 49 * 60) == 0
  expect drill.marks() == Marks { score: 11, wrong_checks: 1, questions: 0 }
}

test "mishaps stand together, and mending the oldest leaves the next" {
  var drill = Drill(4)
  expect drill.hinder(well_set, 4_300) == Controls { ..well_set, lid: 10, plate: -10 }
  expect drill.oldest(4_300) == :ice and drill.check(:ice, 4_300) == 3
  expect drill.hinder(well_set, 4_300) == Controls { ..well_set, lid: 10 }
  expect drill.oldest(4_300) == :heater
}

test "the score is 0 while the sum is negative, and the shortfall isn't forgotten" {
  var drill = Drill(4)
  drill.count_question()
  expect drill.check(:lead, 0) == 0 and drill.marks().score == 0
  expect drill.check(:ice, 918 + 150) == 1
  expect drill.marks() == Marks { score: 8, wrong_checks: 1, questions: 1 }
}

test "finding each mishap within its first minute earns the full score" (number: AfternoonNumber) {
  var drill = Drill(number)
  for mishap in Drill(number).mishaps { expect drill.check(mishap.kind, mishap.struck + 59) == 1 }
  expect drill.marks().score == full_score
}
