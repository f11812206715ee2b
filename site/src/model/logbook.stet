// The afternoon so far, as one spell after another.
import ./findings { Finding }

pub data Spell { start: Int, seconds: Size, finding: Finding, trails: Size }

pub type Logbook { pub readonly spells: List<Spell> = [] }

pub fn Logbook.new() -> Logbook {
  claim result.spells.is_empty()

  Logbook {}
}

pub spec fn Logbook.seconds(self) -> Int { @spells.sum(spell => spell.seconds) }
pub spec fn Logbook.trails(self) -> Int { @spells.sum(spell => spell.trails) }

pub spec fn Logbook.sensitive_seconds(self) -> Int {
  @spells.sum(spell => if spell.finding == :working { spell.seconds } else { 0 })
}

pub fn Logbook.add_second(edit self, second: Int, finding: Finding, trails: Size) {
  claim @seconds() == old @seconds() + 1 and @trails() == old @trails() + trails
  claim @sensitive_seconds() == old @sensitive_seconds() + if finding == :working { 1 } else { 0 }

  if @spells.last()?.finding != finding {
    @spells.push(Spell { start: second, seconds: 1, finding, trails })
    return
  }

  edit spell = @spells[@spells.size - 1]
  spell.seconds += 1
  spell.trails += trails
}

pub data Loss { key finding: Finding, seconds: Int }

// Where the insensitive time went, with the worst cause first.
pub fn Logbook.losses(self) -> List<Loss> {
  Finding.all
    .map(finding => Loss { finding, seconds: @seconds_of(finding) })
    .filter(loss => loss.finding != :working and loss.seconds > 0)
    .sorted_by(loss => -loss.seconds)
}

fn Logbook.seconds_of(self, finding: Finding) -> Int {
  @spells.sum(spell => if spell.finding == finding { spell.seconds } else { 0 })
}
