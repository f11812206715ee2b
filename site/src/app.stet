// A console over a simulated cloud chamber.
import ./views/chamber_view { ChamberView }
import ./views/controls_panel { ControlsPanel }
import ./views/diagnosis_panel { DiagnosisPanel }
import ./views/rate_panel { RatePanel }
import ./views/time_bar { TimeBar }

view Page() {
  <div class="console dark">
    <header>
      <hgroup>
        <h1>"Coaxing the Cloud Chamber"</h1>
        <p>"Keep the trails coming until four o’clock, and measure how often particles pass."</p>
      </hgroup>
      <TimeBar/>
    </header>
    <main>
      <div class="stage">
        <ChamberView/>
        <DiagnosisPanel/>
      </div>
      <ControlsPanel/>
      <div class="instruments">
        <RatePanel/>
      </div>
    </main>
  </div>
}
