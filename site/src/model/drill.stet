// A drill's mishaps, and how members have done at finding them.
import ./controls { Controls }
import ./mishaps { Mishap, MishapKind, mishap_count, scheduled }
import ./particles { AfternoonNumber }

pub const full_score = 100

// What a wrong check or a question costs.
pub const penalty = 5

pub data Marks { score: Size, wrong_checks: Size, questions: Size }

pub type Drill {
  pub readonly number: AfternoonNumber,
  pub readonly mishaps: List<Mishap>,
  pub readonly wrong_checks: Size = 0,
  pub readonly questions: Size = 0,
}
  // Nothing but the afternoon's number decides which mishaps strike, or when.
  claim @mishaps.size == 5
  claim every index, mishap in @mishaps {
    Mishap { ..mishap, found: none } == scheduled(@number, index)
  }
  claim every mishap in @mishaps {
    if mishap.found is some(found) { found >= mishap.struck }
  }

internal fn Drill.new(number: AfternoonNumber) -> Drill {
  claim result.number == number
    and result.marks() == Marks { score: 0, wrong_checks: 0, questions: 0 }
  claim every mishap in result.mishaps { mishap.found is none }

  Drill { number, mishaps: List.filled_by(mishap_count, index => scheduled(number, index)) }
}

pub spec fn Drill.has_standing(self, kind: MishapKind, now: Int) -> Bool {
  any mishap in @mishaps {
    mishap.kind == kind and mishap.struck <= now and mishap.found is none
  }
}

// The kind of the mishap that has stood for longest, if any stands.
pub fn Drill.oldest(self, now: Int) -> MishapKind? {
  claim (result is none) == every mishap in @mishaps { not mishap.stands_at(now) }
  claim if result is some(kind) {
    any mishap in @mishaps {
      mishap.kind == kind
        and mishap.stands_at(now)
        and every other in @mishaps { not other.stands_at(now) or mishap.struck <= other.struck }
    }
  }

  @mishaps.first_where(mishap => mishap.stands_at(now))?.kind
}

// What reaches the chamber from these settings.
pub fn Drill.hinder(self, controls: Controls, now: Int) -> Controls {
  claim result.lid == if @has_standing(:heater, now) { min(controls.lid, 10) } else { controls.lid }
  claim result.plate
    == if @has_standing(:ice, now) { max(controls.plate, -10) } else { controls.plate }
  claim result.supply == if @has_standing(:tube, now) { 0 } else { controls.supply }
  claim result.volts == if @has_standing(:lead, now) { 0 } else { controls.volts }

  var hindered = controls
  for mishap in @mishaps {
    if mishap.stands_at(now) { hindered = mishap.kind.hinder(hindered) }
  }

  hindered
}

// Every standing mishap of this kind has been found now, and no other has been touched.
pub spec fn Drill.is_checked(self, earlier: Drill, kind: MishapKind, now: Size) -> Bool {
  @number == earlier.number
    and @questions == earlier.questions
    and @wrong_checks == earlier.wrong_checks + if earlier.has_standing(kind, now) { 0 } else { 1 }
    and @mishaps == earlier.mishaps.map(mishap => {
      if mishap.kind == kind and mishap.stands_at(now) {
        Mishap { ..mishap, found: now }
      } else {
        mishap
      }
    })
}

// Returns how many mishaps were mended.
pub fn Drill.check(edit self, kind: MishapKind, now: Size) -> Size {
  claim @is_checked(old self, kind, now) and not @has_standing(kind, now)
  claim result == (old @mishaps).count(mishap => mishap.kind == kind and mishap.stands_at(now))

  var mended = 0
  for edit mishap in @mishaps {
    if mishap.kind != kind or not mishap.stands_at(now) { continue }
    mishap.found = now
    mended += 1
  }

  if mended == 0 { @wrong_checks += 1 }
  mended
}

pub fn Drill.count_question(edit self) { @questions += 1 }

// The marks take no account of the time, so they can't show that a mishap has struck.
pub fn Drill.marks(self) -> Marks {
  spec earned = @mishaps.sum(mishap => mishap.points())
  claim result.score == max(earned - 5 * @wrong_checks - 5 * @questions, 0) and result.score <= 100
  claim result.wrong_checks == @wrong_checks and result.questions == @questions

  points = @mishaps.sum(mishap => mishap.points()) - penalty * (@wrong_checks + @questions)
  Marks { score: max(points, 0), wrong_checks: @wrong_checks, questions: @questions }
}

// The marks say nothing of a mishap that hasn't been found: not its kind, and not its time.
pub proof fn marks_give_nothing_away(one: Drill, other: Drill) {
  require one.wrong_checks == other.wrong_checks, one.questions == other.questions
  require every index in 0..5 {
    (mine, theirs) = (one.mishaps[index], other.mishaps[index])
    mine == theirs or (mine.found is none and theirs.found is none)
  }

  claim one.marks() == other.marks()
}
