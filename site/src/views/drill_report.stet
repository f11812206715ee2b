// What a drill adds to the report: its score, and each mishap.
import fields
import extra/data_table
import ../format
import ../model/drill { Marks, full_score }
import ../model/mishaps { Mishap }

data Row { mishap: Text, struck: Int, found: Int?, points: Int }
Row is fields.Fields

fn Row.new(mishap: Mishap) -> Row {
  Row {
    mishap: mishap.kind.title,
    struck: mishap.struck,
    found: mishap.found,
    points: mishap.points(),
  }
}

// Each is named for the field of Row that it shows.
table Column | label: Str {
  mishap     | "Mishap"
  struck     | "Struck"
  found      | "Found"
  points     | "Points"
}

pub view DrillReport(marks: Marks, mishaps: List<Mishap>) {
  live columns = Column.all.map(column => data_table.column(column.name, column.label))
  live rows = mishaps.map(mishap => Row(mishap))
  live table = data_table.table(@rows, row => "{row.struck}", @columns, default_sort: "struck")

  <section class="drill-report" aria-label="The drill">
    <header>
      <h3>"Score: {marks.score} out of {full_score}"</h3>
      <p>
        "{marks.wrong_checks.with_noun("wrong check", "wrong checks")}, "
        {marks.questions.with_noun("question", "questions")}
      </p>
    </header>
    <data_table.Table table={@table} label="Mishaps">
      view cell(row, field) {
        match Column.from_name(field) else panic("the table has only these columns") {
          :mishap => "{row.mishap}"
          :struck => "{format.clock(row.struck)}"
          :found => "{row.found.map(second => format.clock(second)) else "never found"}"
          :points => "{row.points}"
        }
      }
    </data_table.Table>
  </section>
}
