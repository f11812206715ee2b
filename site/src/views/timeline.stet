// The afternoon from left to right: where trails could form, and what the estimate was.
import ../format
import ../model/afternoon { length }
import ../model/air { layer_count }
import ../model/particles { true_rate }
import ../model/space { beam_end, beam_start }
import ../model/tally { one_a_minute }
import ../picture/plots { bands_path, highest_rate, range_points, rate_points }
import ../session

live samples = session.afternoon.samples

pub view Timeline() {
  <section class="panel timeline" aria-label="The afternoon so far">
    <div class="chart">
      <Heights/>
      <Spells/>
      <Mishaps/>
      <Rates/>
      <div class="hours" aria-hidden="true">
        for second in 0..=length by length / 4 { <span>{format.short_clock(second)}</span> }
      </div>
    </div>
  </section>
}

view Heights() {
  live ready = bands_path(@samples, sample => sample.ready)
  live fog = bands_path(@samples, sample => sample.fog)

  <header>
    <h2>"Where trails could form"</h2>
    <ul class="key">
      <li class="key-ready">"Ready"</li>
      <li class="key-fog">"Fog"</li>
      <li class="key-beam">"Beam"</li>
    </ul>
  </header>
  <div class="scale" aria-hidden="true"><span>"10 cm"</span><span>"0"</span></div>
  <svg
    class="heights"
    viewBox="0 {-layer_count} {length} {layer_count}"
    preserveAspectRatio="none"
    role="img"
    aria-label="The heights at which trails could form, over time"
  >
    <path class="ready" d={@ready}/>
    <path class="fog" d={@fog}/>
    <rect class="beam" y={-beam_end} width={length} height={beam_end - beam_start}/>
    <Now from={-layer_count}/>
  </svg>
}

view Spells() {
  <svg
    class="spells"
    viewBox="0 0 {length} 1"
    preserveAspectRatio="none"
    role="img"
    aria-label="Sensitive, faded and foggy spells"
  >
    for entry in session.entries {
      <rect
        class="look-{entry.look.name}"
        x={entry.start}
        width={entry.seconds}
        height="1"
        data-tip="From {format.clock(entry.start)}: {entry.cause?.title() else entry.look.label}"
      />
    }
  </svg>
}

// Mishaps can overlap, so each has a line of its own. There are none to draw until four.
view Mishaps() {
  live mishaps = session.afternoon.mishaps()

  if @mishaps.is_empty() { return }
  <header class="second"><h2>"When each mishap stood"</h2></header>
  for mishap in @mishaps {
    end = mishap.found else length
    <div class="scale" aria-hidden="true">{mishap.kind.name}</div>
    <svg
      class="mishap"
      viewBox="0 -1 {length} 2"
      preserveAspectRatio="none"
      role="img"
      aria-label="{mishap.kind.title}, from {format.clock(mishap.struck)} to {format.clock(end)}"
    >
      <line x1={mishap.struck} x2={end}/>
    </svg>
  }
}

view Rates() {
  live top = highest_rate(@samples)
  live range = range_points(@samples).join(" ")
  live estimated = rate_points(@samples, estimate => estimate.rate).join(" ")
  live uncorrected = rate_points(@samples, estimate => estimate.uncorrected_rate).join(" ")

  <header class="second">
    <h2>"Trails a minute"</h2>
    <ul class="key">
      <li class="key-estimate">"Estimate, from sensitive time"</li>
      <li class="key-uncorrected">"If all the time were counted"</li>
      if session.is_over { <li class="key-truth">"True rate"</li> }
    </ul>
  </header>
  <div class="scale" aria-hidden="true">
    <span>"{@top / one_a_minute}"</span><span>"{@top / 2 / one_a_minute}"</span><span>"0"</span>
  </div>
  <svg
    class="rates"
    viewBox="0 {-@top} {length} {@top}"
    preserveAspectRatio="none"
    role="img"
    aria-label="The estimated rate, over time"
  >
    <line class="grid" x2={length} y1={-@top / 2} y2={-@top / 2}/>
    <polygon class="range" points={@range}/>
    <polyline class="uncorrected" points={@uncorrected}/>
    <polyline class="estimate" points={@estimated}/>
    if session.is_over {
      truth = true_rate(session.afternoon.number)
      <line class="truth" x2={length} y1={-truth} y2={-truth}/>
    }
    <Now from={-@top}/>
  </svg>
}

view Now(from: Int) {
  live second = session.afternoon.tally.seconds

  <line class="now" x1={@second} x2={@second} y1={from}/>
}
