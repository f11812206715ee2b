// The afternoon so far, as one spell after another.
import ./findings { Finding }

pub data Spell { start: Int, seconds: Size, finding: Finding, trails: Size }

spec fn Spell.end(self) -> Int { @start + @seconds }

pub type Logbook { pub readonly spells: List<Spell> = [] }
  // The spells follow each other from two o'clock, with no gap or overlap.
  claim every index, spell in @spells {
    spell.seconds > 0 and spell.start == if index == 0 { 0 } else { @spells[index - 1].end() }
  }
  claim @seconds() == (@spells.last()?.end() else 0)
  claim every spell in @spells { spell.finding == :working or spell.trails == 0 }

pub fn Logbook.new() -> Logbook {
  claim result.spells.is_empty()

  Logbook {}
}

pub spec fn Logbook.seconds(self) -> Int { @spells.sum(spell => spell.seconds) }
pub spec fn Logbook.trails(self) -> Int { @spells.sum(spell => spell.trails) }

pub spec fn Logbook.sensitive_seconds(self) -> Int {
  @spells.sum(spell => if spell.finding == :working { spell.seconds } else { 0 })
}

// One more second is put down to this finding, and none is moved from one finding to another.
pub spec fn Logbook.has_logged(self, finding: Finding, earlier: Logbook) -> Bool {
  @spells.last()?.finding == finding and every cause: Finding {
    @time_under(cause) == earlier.time_under(cause) + if cause == finding { 1 } else { 0 }
  }
}

spec fn Logbook.time_under(self, finding: Finding) -> Int {
  @spells.sum(spell => if spell.finding == finding { spell.seconds } else { 0 })
}

pub fn Logbook.add_second(edit self, second: Int, finding: Finding, trails: Size) {
  proved require second == @seconds() and (finding == :working or trails == 0)
  claim @has_logged(finding, old self)
  claim @seconds() == old @seconds() + 1 and @trails() == old @trails() + trails
  claim @sensitive_seconds() == old @sensitive_seconds() + if finding == :working { 1 } else { 0 }

  if @spells.last()?.finding != finding {
    @spells.push(Spell { start: second, seconds: 1, finding, trails })
    return
  }

  edit spell = @spells[@spells.size - 1]
  spell.seconds += 1
  spell.trails += trails
}

pub data Loss { key finding: Finding, seconds: Int }

// Where the insensitive time went, with the worst cause first.
pub fn Logbook.losses(self) -> List<Loss> {
  claim result.sum(loss => loss.seconds) == @seconds() - @sensitive_seconds()
  claim every loss in result {
    loss.finding != :working and loss.seconds == @time_under(loss.finding) and loss.seconds > 0
  }

  claim every index in 1..result.size { result[index - 1].seconds >= result[index].seconds }

  totals = Finding.all.map(finding => Loss { finding, seconds: @seconds_of(finding) })
  lost = totals.filter(loss => loss.finding != :working and loss.seconds > 0)
  proof findings_share_the_time(self)
  prove every loss in totals { loss.seconds >= 0 }
  prove totals.sum(loss => loss.seconds) == @seconds()
  prove totals.sum(loss => if loss.finding == :working { loss.seconds } else { 0 })
    == @sensitive_seconds()
  prove lost.sum(loss => loss.seconds) == @seconds() - @sensitive_seconds()
  lost.sorted_by(loss => -loss.seconds)
}

// Adding the time up finding by finding comes to the same as adding it up spell by spell.
proof fn findings_share_the_time(logbook: Logbook) {
  claim Finding.all.sum(finding => logbook.time_under(finding)) == logbook.seconds()

  sum_by_rows_or_columns(
    Finding.all,
    logbook.spells,
    (finding, spell) => if spell.finding == finding { spell.seconds } else { 0 },
    finding => logbook.time_under(finding),
    spell => spell.seconds,
  )
}

fn Logbook.seconds_of(self, finding: Finding) -> Int {
  claim result == @time_under(finding)

  @spells.sum(spell => if spell.finding == finding { spell.seconds } else { 0 })
}
