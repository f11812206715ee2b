// What the chamber is doing, why, and what to do about it.
import ../model/afternoon { Diagnosis }
import ../model/findings { Remedy, look_of }
import ../model/reading { Condition }
import ../session

table headline(condition: Condition) -> Str {
  :sensitive => "Sensitive"
  :patchy    => "Patchy"
  :blank     => "Blank"
  :foggy     => "Foggy"
}

fn advice(remedy: Remedy) -> Text? {
  match remedy {
    :nothing => none
    :wait => "Give it a moment."
    :turn_up(knob) => "Turn the {knob.label.lower_ascii()} up."
    :turn_down(knob) => "Turn the {knob.label.lower_ascii()} down."
    :add_ice => "Add ice."
  }
}

pub fn next_step(diagnosis: Diagnosis) -> Text? {
  if diagnosis.warning is some(warning) { return Text(warning.text) }
  match diagnosis.cause {
    :finding(finding) => advice(finding.remedy)
    :mishap(kind) => "{kind.button}."
  }
}

pub view DiagnosisPanel() {
  <section
    class="diagnosis look-{look_of(session.condition).name}"
    class.terse={session.diagnosis is none}
    role="status"
    aria-label="Diagnosis"
  >
    <div class="verdict">
      <span class="condition">{headline(session.condition)}</span>
      if session.diagnosis is some(diagnosis) { <h2>{diagnosis.cause.title()}</h2> }
    </div>
    if session.diagnosis is some(diagnosis) {
      <p>
        {diagnosis.cause.explanation()}
        if not session.is_over and next_step(diagnosis) is some(step) {
          " "<strong>{step}</strong>
        }
      </p>
    }
  </section>
}
