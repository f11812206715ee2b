// A bar for the vapor in each layer, against the window in which trails can form.
import widgets/list_keys
import ../format
import ../model/air { Layer, layer_count }
import ../model/alcohol { Temperature, degree }
import ../model/reading { LayerState, Reading }
import ../model/space { beam_end, beam_start }
import ../session

// These are in the drawing's own units.
const left = 44.0
const top = 18.0
const row_height = 10.0
const bottom = top + row_height * F64(layer_count)
const chart_width = 220.0

const full_scale = 1_100

fn x_of(saturation: Int) -> F64 { left + length_of(saturation) }

fn length_of(saturation: Int) -> F64 {
  F64(min(saturation, full_scale)) * chart_width / F64(full_scale)
}

fn y_of(layer: Int) -> F64 { bottom - F64(layer) * row_height }

table meaning(state: LayerState) -> Str {
  :thin  => "too thin for trails"
  :swept => "trails are swept away"
  :ready => "ready for trails"
  :fog   => "fog"
}

fn where_trails_form(reading: Reading) -> Text {
  bands =
    reading.bands(:ready).map(band => "{format.height(band.bottom)}–{format.height(band.top)} cm")
  if bands.is_empty() {
    "No layer can hold a trail."
  } else {
    "Trails can form at {bands.join(" and ")}."
  }
}

fn describe(layer: Layer) -> Text {
  heights = "{format.height(layer)}–{format.height(layer + 1)} cm"
  temperature = format.celsius(session.afternoon.chamber.air.temperatures[layer])
  saturation = format.times(session.reading.saturations[layer])
  "{heights}: {temperature}, {saturation}, {meaning(session.reading.state(layer))}"
}

// This layer's figures are under the chart. Tab stops at it alone, and the arrows go to the others.
var current_layer: Layer = beam_start

// The keys count from the top of the drawing, and the layers from its bottom.
fn move_focus(event: KeyEvent) {
  move = list_keys.move_for(event.key, :column) else return
  event.prevent_default()
  highest = layer_count - 1
  row = list_keys.item_after(move, highest - @current_layer, layer_count, :stop, _ => true)
  Window.focus("layer-{highest - (row else panic("every layer can take the focus"))}")
}

pub view LayersPanel() {
  <section class="panel layers" aria-label="Vapor by layer">
    <h2>"Vapor by layer"</h2>
    <p class="summary">{where_trails_form(session.reading)}</p>
    <svg
      viewBox="0 0 272 246"
      role="group"
      aria-label="The saturation of each layer"
      on.keydown={move_focus(event)}
    >
      <Scales/>
      for layer in 0..layer_count { <Bar layer={layer}/> }
      <Limits/>
    </svg>
    <p class="readout">{describe(@current_layer)}</p>
  </section>
}

view Scales() {
  <rect
    class="beam"
    x={left}
    y={y_of(beam_end)}
    width={chart_width}
    height={y_of(beam_start) - y_of(beam_end)}
  />
  <text class="beam-label" x={left + chart_width - 4.0} y={y_of(beam_start) - 16.0}>"beam"</text>
  for layer in [0, 2, 6, 10, 20] {
    <text class="height" x={left - 14.0} y={y_of(layer) + 3.0}>
      if layer == layer_count { "10 cm" } else { "{layer / 2}" }
    </text>
  }
  for times in 0..=10 by 2 {
    <text class="times" x={x_of(times * 100)} y={bottom + 12.0}>"{times}×"</text>
  }
  <text class="times" x={left + chart_width / 2.0} y={bottom + 25.0}>
    "the vapor that would saturate it"
  </text>
}

view Bar(layer: Layer) {
  live temperature = session.afternoon.chamber.air.temperatures[layer]
  live saturation = session.reading.saturations[layer]
  live state = session.reading.state(layer)

  y = y_of(layer + 1)

  <g
    id="layer-{layer}"
    class="layer"
    class.current={layer == @current_layer}
    role="img"
    aria-label={describe(layer)}
    tabindex={if layer == @current_layer { 0 } else { -1 }}
    on.focus={@current_layer = layer}
    on.pointerenter={@current_layer = layer}
  >
    <rect class="row" x={left - 10.0} y={y} width={chart_width + 10.0} height={row_height}/>
    <rect
      x={left - 10.0}
      y={y}
      width="6"
      height={row_height}
      fill="hsl({if @temperature < 0 { 213 } else { 18 }} {vividness(@temperature)}% 62%)"
    />
    <rect
      class="vapor vapor-{@state.name}"
      x={left}
      y={y + 1.0}
      width={length_of(@saturation)}
      height={row_height - 2.0}
      rx="1.5"
    />
  </g>
}

// The strip beside the bars is gray at freezing, and bluer or redder away from it.
fn vividness(temperature: Temperature) -> Int { min(temperature.abs() * 3 / degree, 100) }

// The two labels point away from each other, so they never overlap.
view Limits() {
  live trails = session.reading.trail_point
  live fog = session.reading.fog_point

  (first, second) = (x_of(min(@trails, @fog)), x_of(max(@trails, @fog)))

  if @trails < @fog {
    <rect class="window" x={first} y={top} width={second - first} height={bottom - top}/>
  }
  <g class="limit trails" class.first={@trails <= @fog} transform="translate({x_of(@trails)} 0)">
    <line y1={top - 4.0} y2={bottom}/>
    <text y={top - 7.0}>"trails {format.times(@trails)}"</text>
  </g>
  <g class="limit fog" class.first={@trails > @fog} transform="translate({x_of(@fog)} 0)">
    <line y1={top - 4.0} y2={bottom}/>
    <text y={top - 7.0}>"fog {format.times(@fog)}"</text>
  </g>
}
