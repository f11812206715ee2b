// What the chamber is doing, why, and what to do about it.
import ../model/findings { look_of }
import ../model/reading { Condition }
import ../session
import ./advice { next_step }

table headline(condition: Condition) -> Str {
  :sensitive => "Sensitive"
  :patchy    => "Patchy"
  :blank     => "Blank"
  :foggy     => "Foggy"
}

pub view DiagnosisPanel() {
  <section
    class="diagnosis look-{look_of(session.condition).name}"
    class.terse={session.diagnosis is none}
    role="status"
    aria-label="Diagnosis"
  >
    <div class="verdict">
      <span class="condition">{headline(session.condition)}</span>
      if session.diagnosis is some(diagnosis) { <h2>{diagnosis.cause.title()}</h2> }
    </div>
    if session.diagnosis is some(diagnosis) {
      <p>
        {diagnosis.cause.explanation()}
        if not session.is_over and next_step(diagnosis) is some(step) {
          " "<strong>{step}</strong>
        }
      </p>
    }
  </section>
}
