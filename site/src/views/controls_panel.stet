// The four sliders, each with a gauge of what it's really doing.
import icons { Icon }
import ../format
import ../model/chamber { thickest_haze }
import ../model/controls { Knob }
import ../model/cooler { gram, tray_size }
import ../model/felt { bottle_size, felt_size }
import ../session

pub view ControlsPanel() {
  live chamber = session.afternoon.chamber

  <section class="panel controls" aria-label="Controls">
    <Slider knob={:lid}>
      <p class="actual">"Now at {format.celsius(@chamber.lid)}"</p>
    </Slider>
    <Slider knob={:plate}>
      <p class="actual">"Now at {format.celsius(@chamber.plate)}"</p>
      <Gauge label="Dry ice" amount={@chamber.cooler.ice} full={tray_size}>
        "{@chamber.cooler.ice / gram} g"
      </Gauge>
      <IceButton/>
    </Slider>
    <Slider knob={:supply}>
      <p class="actual">"Evaporating {format.milliliters(max(@chamber.evaporated, 0) * 3600)}/h"</p>
      <Gauge label="Felt" amount={@chamber.in_felt} full={felt_size}>
        "{@chamber.in_felt * 100 / felt_size}% wet"
      </Gauge>
      <Gauge label="Bottle" amount={@chamber.in_bottle} full={bottle_size}>
        {format.milliliters(@chamber.in_bottle)}
      </Gauge>
    </Slider>
    <Slider knob={:voltage}>
      <Gauge label="Stray ions" amount={@chamber.stray_ions} full={thickest_haze}>
        "{@chamber.stray_ions * 100 / thickest_haze}%"
      </Gauge>
    </Slider>
  </section>
}

view Slider(knob: Knob, children: view()) {
  live setting = session.afternoon.controls.setting(knob)
  live advice = match session.remedy {
    _ if session.is_over => none
    :turn_up(advised) if advised == knob => some("Turn up")
    :turn_down(advised) if advised == knob => some("Turn down")
    else => none
  }

  <div class="knob knob-{knob.name}" class.advised={@advice is not none}>
    <div class="heading">
      <label for="knob-{knob.name}">{knob.label}</label>
      if @advice is some(advice) { <span class="advice">{advice}</span> }
      <span class="setting">"{format.signed(@setting)} {knob.unit}"</span>
    </div>
    <input
      type="range"
      id="knob-{knob.name}"
      min={knob.low}
      max={knob.high}
      step={knob.step}
      value={@setting}
      aria-valuetext="{@setting} {knob.unit}"
      disabled={session.is_over}
      on.input={session.turn(knob, value)}
    />
    children()
  </div>
}

view Gauge(label: Str, amount: Int, full: Int, children: view()) {
  <div class="gauge">
    <span>{label}</span>
    <span class="bar"><span style.width="{amount * 100 / full}%"></span></span>
    <span class="amount">children()</span>
  </div>
}

view IceButton() {
  live cooler = session.afternoon.chamber.cooler

  <div class="ice">
    <button
      class="small"
      class.primary={session.remedy == :add_ice}
      disabled={session.is_over or not @cooler.can_add_block()}
      on.click={session.add_ice()}
    >
      <Icon name={icons.snowflake}/>"Add ice"
    </button>
    <small>
      if @cooler.spare_blocks == 0 {
        "None left"
      } else if @cooler.can_add_block() {
        "{@cooler.spare_blocks} spare"
      } else {
        "{@cooler.spare_blocks} spare, no room yet"
      }
    </small>
  </div>
}
