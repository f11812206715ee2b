// How the afternoon went, with the true rate revealed.
import widgets/dialog
import ../format
import ../model/afternoon { length }
import ../model/particles { true_rate }
import ../model/tally { Estimate }
import ../session
import ./drill_report { DrillReport }

fn verdict(estimate: Estimate?, truth: Int) -> Text {
  found = estimate else return "The chamber was never sensitive, so there was nothing to measure."
  range = "{format.tenths(found.low)} to {format.tenths(found.high)}"
  if found.low <= truth <= found.high {
    "The true rate is inside your likely range of {range}."
  } else {
    "The true rate is outside your likely range of {range}. Chance does that about one time in 20."
  }
}

pub view Report() {
  live afternoon = session.afternoon
  live estimate = @afternoon.tally.estimate()
  live truth = true_rate(@afternoon.number)

  <dialog.Dialog aria-label="Report" style.width="33rem" on.close={session.close_sheet()}>
    <div class="report">
      <hgroup>
        // A dialog scrolls to its focus, which would otherwise be on a control far below.
        <h2 tabindex="-1" autofocus>
          "Sensitive for {@afternoon.tally.sensitive_percent()}% of the afternoon"
        </h2>
        <p>
          "You counted {@afternoon.tally.trails.with_commas()} of the "
          "{@afternoon.arrived.with_commas()} particles that passed."
        </p>
      </hgroup>
      <dl>
        <Rate name="Your estimate" rate={@estimate?.rate} class="yours"/>
        <Rate name="True rate" rate={@truth}/>
        <Rate name="Uncorrected" rate={@estimate?.uncorrected_rate} class="uncorrected"/>
      </dl>
      <p class="verdict">{verdict(@estimate, @truth)}</p>
      if @afternoon.marks() is some(marks) {
        <DrillReport marks={marks} mishaps={@afternoon.mishaps()}/>
      }
      <Losses/>
      <footer>
        <button on.click={session.close_sheet()}>"Look back"</button>
        <button
          on.click={session.begin(@afternoon.number, @afternoon.start, @afternoon.is_drill())}
        >
          "Same particles again"
        </button>
        <button class="primary" on.click={session.open(:setup)}>"Another afternoon"</button>
      </footer>
    </div>
  </dialog.Dialog>
}

view Rate(name: Str, rate: Int?, ...div) {
  <div ...>
    <dt>{name}</dt>
    <dd>
      if rate is some(tenths) { {format.tenths(tenths)}<small>" a minute"</small> } else { "—" }
    </dd>
  </div>
}

view Losses() {
  live losses = session.afternoon.losses()

  if @losses.is_empty() {
    <p class="flawless">"Not a second was lost. You’re ready for the real one."</p>
    return
  }

  <h3>"Where the time went"</h3>
  <ul>
    for loss in @losses key loss.cause {
      <li
        class={match loss.cause {
          :finding(finding) => "look-{finding.look.name}"
          :mishap(_) => "look-mishap"
        }}
      >
        <span>{loss.cause.title()}</span>
        <span>{format.duration(loss.seconds)}</span>
        <div class="share" style.width="{F64(loss.seconds * 100) / F64(length)}%"></div>
      </li>
    }
  </ul>
}
