// Every spell of the afternoon, with its cause.
import fields
import extra/data_table
import ../format
import ../model/findings { Look }
import ../model/logbook { Spell }
import ../session

data Entry { start: Int, seconds: Int, look: Look, cause: Text, trails: Int? }
Entry is fields.Fields

fn Entry.new(spell: Spell) -> Entry {
  Entry {
    start: spell.start,
    seconds: spell.seconds,
    look: spell.look,
    cause: spell.cause.title(),
    trails: if spell.look == :sensitive { spell.trails } else { none },
  }
}

table label(look: Look) -> Str {
  :sensitive => "Sensitive"
  :faded     => "Faded"
  :foggy     => "Foggy"
}

pub view LogbookPanel() {
  live columns = [
    data_table.column("start", "From", width: 90),
    data_table.column("look", "Spell", width: 140),
    data_table.column("cause", "Diagnosis", cell_class: "wrap"),
    data_table.column("seconds", "Lasted", width: 130),
    data_table.column("trails", "Trails", width: 120),
  ]
  live entries = session.afternoon.logbook.spells.map(spell => Entry(spell))
  live table = data_table.table(
    @entries,
    entry => "{entry.start}",
    @columns,
    default_sort: "-start",
    is_paged: false,
  )

  <section class="panel logbook" aria-label="Logbook">
    <h2>"Logbook"</h2>
    <data_table.Table
      table={@table}
      label="Spells"
      empty="Spells are noted here once the clock runs."
      style.max-height="22rem"
    >
      view cell(entry, field) {
        match field {
          "start" => "{format.clock(entry.start)}"
          "look" => <span class="spell look-{entry.look.name}">{label(entry.look)}</span>
          "cause" => "{entry.cause}"
          "seconds" => "{format.duration(entry.seconds)}"
          else => "{entry.trails?.with_commas() else "not counted"}"
        }
      }
    </data_table.Table>
  </section>
}
