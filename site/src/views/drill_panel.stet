// A drill's five buttons, what came of pressing them, and the score.
import ../format
import ../model/afternoon { Check }
import ../model/drill { Marks }
import ../model/mishaps { MishapKind }
import ../session
import ./advice { next_step }

fn outcome(check: Check) -> Text {
  match check.mended {
    0 => "Nothing is wrong with the {check.kind.name}."
    1 => "{check.kind.title}. It’s mended now."
    else => "{check.kind.title}, {check.mended} times over. It’s mended now."
  }
}

pub view DrillPanel(marks: Marks) {
  <section class="drill" aria-label="Find the trouble">
    <div class="buttons">
      for kind in MishapKind.all {
        <button class="small" disabled={session.is_over} on.click={session.check(kind)}>
          {kind.button}
        </button>
      }
      <button class="small" disabled={session.is_over} on.click={session.ask()}>
        "Ask the console"
      </button>
    </div>
    <p class="outcome" role="status">
      if session.last_check is some(check) {
        <span class="when">"Checked at {format.clock(check.second)}"</span>" "
        <span class.found={check.mended > 0}>{outcome(check)}</span>
      }
    </p>
    <p class="score" role="status">"Score "<b>{marks.score}</b></p>
    <p class="answer" role="status">
      if session.last_answer is some(answer) {
        <span class="when">"Asked at {format.clock(answer.second)}"</span>" "
        <b>{answer.diagnosis.cause.title()}</b>". {answer.diagnosis.cause.explanation()}"
        if next_step(answer.diagnosis) is some(step) { " "<strong>{step}</strong> }
      }
    </p>
  </section>
}
