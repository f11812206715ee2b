// The dialog for beginning another afternoon.
import widgets/dialog
import ../model/particles { AfternoonNumber }
import ../model/starts { Start }
import ../session

pub view Setup() {
  var start = session.afternoon.start
  var is_drill = session.afternoon.is_drill()
  var number: AfternoonNumber? = session.any_number()

  fn begin() { session.begin(@number else return, @start, @is_drill) }

  <dialog.Dialog aria-label="New afternoon" on.close={session.close_sheet()}>
    <form on.submit={begin()}>
      <h2>"New afternoon"</h2>
      <fieldset>
        <legend>"How you find the chamber"</legend>
        for choice in Start.all {
          <label class="start" class.chosen={choice == @start}>
            <input
              type="radio"
              name="start"
              aria-label={choice.title}
              checked={choice == @start}
              on.change={@start = choice}
            />
            <span>{choice.title}<small>{choice.description}</small></span>
          </label>
        }
      </fieldset>
      <label class="start" class.chosen={@is_drill}>
        <input type="checkbox" aria-label="Drill" checked={edit @is_drill}/>
        <span>
          "Drill"<small>"Things go wrong that no knob will mend, and you find the cause."</small>
        </span>
      </label>
      <label>
        "Afternoon number"
        <input inputmode="numeric" aria-label="Afternoon number" value={edit @number}/>
        <small>
          "From 1 to 9999. The same number brings the same particles, so friends can compare. "
          "You’re on {session.afternoon.number} now."
        </small>
      </label>
      <footer>
        <button type="button" on.click={session.close_sheet()}>"Cancel"</button>
        <button class="primary" disabled={@number is none}>"Begin"</button>
      </footer>
    </form>
  </dialog.Dialog>
}
