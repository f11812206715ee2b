// What a member should do or watch for next, in the words of the console and of a drill's answers.
import ../model/afternoon { Diagnosis }
import ../model/findings { Remedy }

pub fn next_step(diagnosis: Diagnosis) -> Text? {
  if diagnosis.warning is some(warning) { return Text(warning.text) }
  match diagnosis.cause {
    :finding(finding) => advice(finding.remedy)
    :mishap(kind) => "{kind.button}."
  }
}

fn advice(remedy: Remedy) -> Text? {
  match remedy {
    :nothing => none
    :wait => "Give it a moment."
    :turn_up(knob) => "Turn the {knob.label.lower_ascii()} up."
    :turn_down(knob) => "Turn the {knob.label.lower_ascii()} down."
    :add_ice => "Add ice."
  }
}
