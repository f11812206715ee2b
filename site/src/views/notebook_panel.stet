// Earlier afternoons, side by side. Those that share a number have the same count of particles.
import extra/data_table
import ../format
import ../notebook { Attempt }

pub view NotebookPanel() {
  live columns = [
    data_table.column("ordinal", "Try"),
    data_table.column("number", "Afternoon"),
    data_table.column("start", "Start"),
    data_table.column("arrived", "Particles"),
    data_table.column("sensitive_percent", "Sensitive"),
    data_table.column("rate", "Estimate"),
    data_table.column("score", "Score"),
  ]
  live table = data_table.table(
    notebook.attempts,
    attempt => "{attempt.ordinal}",
    @columns,
    default_sort: "-ordinal",
  )

  <section class="panel notebook" aria-label="Finished afternoons">
    <h2>"Finished afternoons"</h2>
    if notebook.attempts.is_empty() {
      <small class="muted">"Reach four o’clock, and the result is kept here."</small>
    } else {
      <data_table.Table table={@table} label="Attempts" style.max-height="16rem">
        view cell(attempt, field) { "{cell_text(attempt, field)}" }
      </data_table.Table>
    }
  </section>
}

fn cell_text(attempt: Attempt, field: Str) -> Text {
  match field {
    "ordinal" => "{attempt.ordinal}"
    "number" => "{attempt.number}"
    "start" => attempt.start.title
    "arrived" => Int(attempt.arrived).with_commas()
    "sensitive_percent" => "{attempt.sensitive_percent}%"
    "score" => attempt.score.map(score => "{score}") else "—"
    else => attempt.rate.map(rate => "{format.tenths(rate)} a minute") else "—"
  }
}
