// A console over a simulated cloud chamber.
import widgets/tooltips { Tooltips }
import ./model/afternoon { Afternoon }
import ./model/clock
import ./session
import ./views/chamber_view { ChamberView }
import ./views/controls_panel { ControlsPanel }
import ./views/diagnosis_panel { DiagnosisPanel }
import ./views/drill_panel { DrillPanel }
import ./views/guide { Guide }
import ./views/layers_panel { LayersPanel }
import ./views/logbook_panel { LogbookPanel }
import ./views/notebook_panel { NotebookPanel }
import ./views/rate_panel { RatePanel }
import ./views/report { Report }
import ./views/setup { Setup }
import ./views/time_bar { TimeBar }
import ./views/timeline { Timeline }

// The page runs the afternoon only in the two ways whose sightings are proved.
claim never uses Afternoon.run_a_second except [clock.watch_a_second, clock.skip]

view Page() {
  <div class="console dark">
    <header>
      <hgroup>
        <h1>
          "Coaxing the Cloud Chamber"
          if session.afternoon.is_drill() { " "<span class="badge">"Drill"</span> }
        </h1>
        <p>
          "Afternoon {session.afternoon.number}. Keep the trails coming until four, "
          if session.afternoon.is_drill() {
            "and find what goes wrong in this drill."
          } else {
            "and measure how often particles pass."
          }
        </p>
      </hgroup>
      <TimeBar/>
    </header>
    <main>
      <div class="stage">
        <ChamberView/>
        <DiagnosisPanel/>
        if session.afternoon.marks() is some(marks) { <DrillPanel marks={marks}/> }
      </div>
      <ControlsPanel/>
      <div class="instruments">
        <LayersPanel/>
        <RatePanel/>
      </div>
      <Timeline/>
      <div class="papers">
        <div class="records"><LogbookPanel/><NotebookPanel/></div>
        <Guide/>
      </div>
    </main>
    match session.sheet {
      some(:setup) => <Setup/>
      some(:report) => <Report/>
      none => {}
    }
    <Tooltips/>
  </div>
}
