// The clock, and the buttons that run it.
import icons { Icon }
import ../format
import ../session { Speed, skip_minutes }

pub view TimeBar() {
  <div class="time-bar">
    <p class="clock" role="timer">
      {format.clock(session.afternoon.tally.seconds)}<small>" pm"</small>
    </p>
    <button
      class="icon"
      class.primary={session.is_paused}
      aria-label={if session.is_paused { "Resume" } else { "Pause" }}
      disabled={session.is_over}
      on.click={session.toggle_pause()}
    >
      <Icon name={if session.is_paused { icons.play } else { icons.pause }}/>
    </button>
    <div class="segmented" role="group" aria-label="Speed">
      for speed in Speed.all {
        <button
          aria-pressed={speed == session.speed}
          disabled={session.is_over}
          on.click={session.run_at(speed)}
        >
          "{speed.factor}×"
        </button>
      }
    </div>
    if session.is_over {
      <button class="primary" on.click={session.open(:report)}>"Report"</button>
    } else {
      <div class="skips">
        <button on.click={session.skip_ahead()}>"Skip {skip_minutes} min"</button>
        <button on.click={session.skip_to_next_change()}>"Skip to next change"</button>
      </div>
    }
    <button on.click={session.open(:setup)}>"New afternoon"</button>
  </div>
}
