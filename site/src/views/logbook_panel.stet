// Every spell of the afternoon, with its cause unless a drill is going on.
import fields
import extra/data_table
import ../format
import ../model/findings { Look }
import ../model/logbook { Entry }
import ../session

data Row { start: Int, seconds: Int, look: Look, cause: Text?, trails: Int? }
Row is fields.Fields

fn Row.new(spell: Entry) -> Row {
  Row {
    start: spell.start,
    seconds: spell.seconds,
    look: spell.look,
    cause: spell.cause.map(cause => Text(cause.title())),
    trails: if spell.look == :sensitive { spell.trails } else { none },
  }
}

pub view LogbookPanel() {
  live is_drilling = session.afternoon.is_drilling()
  live columns = [
    data_table.column("start", "From", width: 90),
    data_table.column("look", "Spell", width: if @is_drilling { none } else { 140 }),
    data_table.column("cause", "Diagnosis", hidden: @is_drilling, cell_class: "wrap"),
    data_table.column("seconds", "Lasted", width: 130),
    data_table.column("trails", "Trails", width: 120),
  ]
  live entries = session.entries.map(spell => Row(spell))
  live table = data_table.table(
    @entries,
    entry => "{entry.start}",
    @columns,
    default_sort: "-start",
    is_paged: false,
  )

  <section class="panel logbook" aria-label="Logbook">
    <h2>"Logbook"</h2>
    <data_table.Table
      table={@table}
      label="Spells"
      empty="Spells are noted here once the clock runs."
      style.max-height="22rem"
    >
      view cell(entry, field) {
        match field {
          "start" => "{format.clock(entry.start)}"
          "look" => <span class="spell look-{entry.look.name}">{entry.look.label}</span>
          "cause" => "{entry.cause else ""}"
          "seconds" => "{format.duration(entry.seconds)}"
          else => "{entry.trails?.with_commas() else "not counted"}"
        }
      }
    </data_table.Table>
  </section>
}
