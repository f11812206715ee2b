// What the chamber is doing, why, and what to do about it.
import ../model/findings { Remedy }
import ../model/reading { Condition }
import ../model/warnings { warning }
import ../session

table headline(condition: Condition) -> Str {
  :sensitive => "Sensitive"
  :patchy    => "Patchy"
  :blank     => "Blank"
  :foggy     => "Foggy"
}

fn advice(remedy: Remedy) -> Text? {
  match remedy {
    :nothing => none
    :wait => "Give it a moment."
    :turn_up(knob) => "Turn the {knob.label.lower_ascii()} up."
    :turn_down(knob) => "Turn the {knob.label.lower_ascii()} down."
    :add_ice => "Add ice."
  }
}

// While the chamber works there's nothing to mend, so this looks ahead.
fn next_step() -> Text? {
  if session.is_over { return none }
  if session.finding != :working { return advice(session.finding.remedy) }
  Text((try warning(session.afternoon.chamber, session.afternoon.controls)).text)
}

pub view DiagnosisPanel() {
  live step = next_step()

  <section class="diagnosis look-{session.finding.look.name}" role="status" aria-label="Diagnosis">
    <div class="verdict">
      <span class="condition">{headline(session.condition)}</span>
      <h2>{session.finding.title}</h2>
    </div>
    <p>
      {session.finding.explanation()}
      if @step is some(step) {
        " "<strong>{step}</strong>
      }
    </p>
  </section>
}
