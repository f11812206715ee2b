// The afternoon so far, as one spell after another.
import ./causes { Cause, all_causes }
import ./findings { Look }

pub data Spell { start: Int, seconds: Size, look: Look, cause: Cause, trails: Size }

spec fn Spell.end(self) -> Int { @start + @seconds }

// A finding has one look. A mishap may fade the chamber or fog it, and is blamed for nothing else.
pub spec fn can_cause(cause: Cause, look: Look) -> Bool {
  match cause {
    :finding(finding) => look == finding.look
    :mishap(_) => look != :sensitive
  }
}

pub type Logbook { pub readonly spells: List<Spell> = [] }
  // The spells follow each other from two o'clock, with no gap or overlap.
  claim every index, spell in @spells {
    spell.seconds > 0 and spell.start == if index == 0 { 0 } else { @spells[index - 1].end() }
  }
  claim @seconds() == (@spells.last()?.end() else 0)
  claim every spell in @spells { spell.look == :sensitive or spell.trails == 0 }
  claim every spell in @spells { can_cause(spell.cause, spell.look) }

pub fn Logbook.new() -> Logbook {
  claim result.spells.is_empty()

  Logbook {}
}

pub spec fn Logbook.seconds(self) -> Int { @spells.sum(spell => spell.seconds) }
pub spec fn Logbook.trails(self) -> Int { @spells.sum(spell => spell.trails) }

pub spec fn Logbook.sensitive_seconds(self) -> Int {
  @spells.sum(spell => if spell.look == :sensitive { spell.seconds } else { 0 })
}

// One more second is put down to this cause, and none is moved from one cause to another.
pub spec fn Logbook.has_logged(self, look: Look, cause: Cause, earlier: Logbook) -> Bool {
  @spells.last()?.look == look and @spells.last()?.cause == cause and every other: Cause {
    @time_under(other) == earlier.time_under(other) + if other == cause { 1 } else { 0 }
  }
}

spec fn Logbook.time_under(self, cause: Cause) -> Int {
  @spells.sum(spell => if spell.cause == cause { spell.seconds } else { 0 })
}

pub fn Logbook.add_second(edit self, second: Int, look: Look, cause: Cause, trails: Size) {
  proved require second == @seconds() and can_cause(cause, look)
  proved require look == :sensitive or trails == 0
  claim @has_logged(look, cause, old self)
  claim @seconds() == old @seconds() + 1 and @trails() == old @trails() + trails
  claim @sensitive_seconds() == old @sensitive_seconds() + if look == :sensitive { 1 } else { 0 }

  if @spells.last()?.look != look or @spells.last()?.cause != cause {
    @spells.push(Spell { start: second, seconds: 1, look, cause, trails })
    return
  }

  edit spell = @spells[@spells.size - 1]
  spell.seconds += 1
  spell.trails += trails
}

// A spell as members are shown it, which in a drill is without its cause.
pub data Entry { key start: Int, seconds: Size, look: Look, cause: Cause?, trails: Size }

spec fn Entry.end(self) -> Int { @start + @seconds }

fn Entry.new(spell: Spell, cause: Cause?) -> Entry {
  Entry {
    start: spell.start,
    seconds: spell.seconds,
    look: spell.look,
    cause,
    trails: spell.trails,
  }
}

pub fn Logbook.with_causes(self) -> List<Entry> {
  claim result.size == @spells.size and every index, entry in result {
    spell = @spells[index]
    (entry.start, entry.seconds, entry.look, entry.trails)
        == (spell.start, spell.seconds, spell.look, spell.trails)
      and entry.cause == spell.cause
  }

  @spells.map(spell => Entry(spell, spell.cause))
}

// Neighbors that look alike are joined, since the break between them would show that the cause had
// changed.
pub fn Logbook.without_causes(self) -> List<Entry> {
  claim shows_only_looks(result) and result.sum(entry => entry.seconds) == @seconds()
  claim result.sum(entry => entry.trails) == @trails()
  claim every spell in @spells {
    any entry in result { entry.covers(spell) }
  }

  var entries = List<Entry>()
  for done, spell in @spells {
    invariant shows_only_looks(entries)
    invariant (entries.last()?.end() else 0) == if done == 0 { 0 } else { @spells[done - 1].end() }
    invariant entries.sum(entry => entry.seconds) == @spells[..done].sum(it => it.seconds)
    invariant entries.sum(entry => entry.trails) == @spells[..done].sum(it => it.trails)
    invariant every index in 0..done {
      any entry in entries { entry.covers(@spells[index]) }
    }

    if entries.last()?.look != spell.look {
      entries.push(Entry(spell, none))
      continue
    }

    edit entry = entries[entries.size - 1]
    entry.seconds += spell.seconds
    entry.trails += spell.trails
  }

  entries
}

// The entries follow each other from two o'clock, have no causes, and break only where the look
// does.
pub spec fn shows_only_looks(entries: [Entry]) -> Bool {
  every index, entry in entries {
    entry.cause is none
      and entry.seconds > 0
      and if index == 0 {
        entry.start == 0
      } else {
        entry.start == entries[index - 1].end() and entry.look != entries[index - 1].look
      }
  }
}

spec fn Entry.covers(self, spell: Spell) -> Bool {
  @look == spell.look and @start <= spell.start and spell.end() <= @end()
}

pub data Loss { cause: Cause, seconds: Int }

// Where the insensitive time went, with the worst cause first.
pub fn Logbook.losses(self) -> List<Loss> {
  claim result.sum(loss => loss.seconds) == @seconds() - @sensitive_seconds()
  claim every loss in result {
    loss.cause != :finding(:working)
      and loss.seconds == @time_under(loss.cause)
      and loss.seconds > 0
  }

  claim every index in 1..result.size { result[index - 1].seconds >= result[index].seconds }

  totals = all_causes().map(cause => Loss { cause, seconds: @seconds_of(cause) })
  lost = totals.filter(loss => loss.cause != :finding(:working) and loss.seconds > 0)
  proof causes_share_the_time(self)
  prove every loss in totals { loss.seconds >= 0 }
  prove totals.sum(loss => loss.seconds) == @seconds()
  prove @time_under(:finding(:working)) == @sensitive_seconds()
  prove totals.count(loss => loss.cause == :finding(:working)) == 1
  proof sum_same(
    totals,
    loss => if loss.cause == :finding(:working) { loss.seconds } else { 0 },
    loss => if loss.cause == :finding(:working) { @sensitive_seconds() } else { 0 },
  )
  prove totals.sum(loss => if loss.cause == :finding(:working) { loss.seconds } else { 0 })
    == @sensitive_seconds()
  prove lost.sum(loss => loss.seconds) == @seconds() - @sensitive_seconds()
  lost.sorted_by(loss => -loss.seconds)
}

// Adding the time up cause by cause comes to the same as adding it up spell by spell.
proof fn causes_share_the_time(logbook: Logbook) {
  claim all_causes().sum(cause => logbook.time_under(cause)) == logbook.seconds()

  sum_by_rows_or_columns(
    all_causes(),
    logbook.spells,
    (cause, spell) => if spell.cause == cause { spell.seconds } else { 0 },
    cause => logbook.time_under(cause),
    spell => spell.seconds,
  )
}

fn Logbook.seconds_of(self, cause: Cause) -> Int {
  claim result == @time_under(cause)

  @spells.sum(spell => if spell.cause == cause { spell.seconds } else { 0 })
}
