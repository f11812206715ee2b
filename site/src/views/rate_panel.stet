// The count of trails, and the rate once it's corrected for insensitive time.
import ../format
import ../session

pub view RatePanel() {
  live tally = session.afternoon.tally
  live estimate = @tally.estimate()

  <section class="panel rate" aria-label="Estimated rate">
    <h2>"Estimated rate"</h2>
    <div class="headline">
      if @estimate is some(estimate) {
        <p class="figure"><b>{format.tenths(estimate.rate)}</b>" a minute"</p>
        <p class="range">
          "Likely from {format.tenths(estimate.low)} to {format.tenths(estimate.high)}"
        </p>
      } else {
        <p class="figure missing">"Nothing to measure"</p>
        <p class="range">"The chamber has had no sensitive time."</p>
      }
    </div>
    <dl>
      <Line name="Trails counted">{@tally.trails.with_commas()}</Line>
      <Line name="Sensitive for">{format.duration(@tally.sensitive_seconds)}</Line>
      <Line name="Insensitive for">
        {format.duration(@tally.seconds - @tally.sensitive_seconds)}
      </Line>
      <Line name="Count, corrected for that">
        {@estimate?.corrected_count.with_commas() else "—"}
      </Line>
    </dl>
  </section>
}

view Line(name: Str, children: view()) {
  <div><dt>{name}</dt><dd>children()</dd></div>
}
