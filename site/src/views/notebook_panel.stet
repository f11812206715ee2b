// Earlier afternoons, side by side. Those that share a number have the same count of particles.
import extra/data_table
import ../format
import ../notebook { Attempt }

// Each is named for the field of Attempt that it shows.
table Column        | label: Str {
  ordinal           | "Try"
  number            | "Afternoon"
  start             | "Start"
  arrived           | "Particles"
  sensitive_percent | "Sensitive"
  rate              | "Estimate"
  score             | "Score"
}

pub view NotebookPanel() {
  live columns = Column.all.map(column => data_table.column(column.name, column.label))
  live table = data_table.table(
    notebook.attempts,
    attempt => "{attempt.ordinal}",
    @columns,
    default_sort: "-ordinal",
  )

  <section class="panel notebook" aria-label="Finished afternoons">
    <h2>"Finished afternoons"</h2>
    if notebook.attempts.is_empty() {
      <small class="muted">"Reach four o’clock, and the result is kept here."</small>
    } else {
      <data_table.Table table={@table} label="Attempts" style.max-height="16rem">
        view cell(attempt, field) { "{cell_text(attempt, field)}" }
      </data_table.Table>
    }
  </section>
}

fn cell_text(attempt: Attempt, field: Str) -> Text {
  match Column.from_name(field) else panic("the table has only these columns") {
    :ordinal => "{attempt.ordinal}"
    :number => "{attempt.number}"
    :start => attempt.start.title
    :arrived => Int(attempt.arrived).with_commas()
    :sensitive_percent => "{attempt.sensitive_percent}%"
    :rate => attempt.rate.map(rate => "{format.tenths(rate)} a minute") else "—"
    :score => attempt.score.map(score => "{score}") else "—"
  }
}
