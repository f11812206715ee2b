// Every spell of the afternoon, with its cause unless a drill is going on.
import fields
import extra/data_table
import ../format
import ../model/findings { Look }
import ../model/logbook { Entry }
import ../session

data Row { start: Int, seconds: Int, look: Look, cause: Text?, trails: Int? }
Row is fields.Fields

fn Row.new(entry: Entry) -> Row {
  Row {
    start: entry.start,
    seconds: entry.seconds,
    look: entry.look,
    cause: entry.cause.map(cause => Text(cause.title())),
    trails: if entry.look == :sensitive { entry.trails } else { none },
  }
}

// Each is named for the field of Row that it shows.
type Column = start | look | cause | seconds | trails

fn Column.layout(self, is_drilling: Bool) -> data_table.Column {
  match self {
    :start => data_table.column(@name, "From", width: 90)
    :look => data_table.column(@name, "Spell", width: if is_drilling { none } else { 140 })
    :cause => data_table.column(@name, "Diagnosis", hidden: is_drilling, cell_class: "wrap")
    :seconds => data_table.column(@name, "Lasted", width: 130)
    :trails => data_table.column(@name, "Trails", width: 120)
  }
}

pub view LogbookPanel() {
  live is_drilling = session.afternoon.is_drilling()
  live columns = Column.all.map(column => column.layout(@is_drilling))
  live rows = session.entries.map(entry => Row(entry))
  live table =
    data_table.table(@rows, row => "{row.start}", @columns, default_sort: "-start", is_paged: false)

  <section class="panel logbook" aria-label="Logbook">
    <h2>"Logbook"</h2>
    <data_table.Table
      table={@table}
      label="Spells"
      empty="Spells are noted here once the clock runs."
      style.max-height="22rem"
    >
      view cell(row, field) {
        match Column.from_name(field) else panic("the table has only these columns") {
          :start => "{format.clock(row.start)}"
          :look => <span class="spell look-{row.look.name}">{row.look.label}</span>
          :cause => "{row.cause else ""}"
          :seconds => "{format.duration(row.seconds)}"
          :trails => "{row.trails?.with_commas() else "not counted"}"
        }
      }
    </data_table.Table>
  </section>
}
