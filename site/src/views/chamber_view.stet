// The picture of the chamber, and the choice of where to look from.
import browser
import ../picture/apparatus { Pen }
import ../picture/camera { Camera, Viewpoint }
import ../picture/scene { Scene }
import ../session

var viewpoint = Viewpoint.angled
var marks_unseen = false

pub view ChamberView() {
  <section class="chamber" aria-label="The chamber">
    <div class="glass">
      <canvas
        role="img"
        aria-label="The cloud chamber, which is {session.condition.name}"
        on.mount={await keep_painted(element)}
      ></canvas>
    </div>
    <div class="options">
      <div class="segmented" role="group" aria-label="Viewpoint">
        for choice in Viewpoint.all {
          <button class="small" aria-pressed={choice == @viewpoint} on.click={@viewpoint = choice}>
            {choice.label}
          </button>
        }
      </div>
      <label>
        <input type="checkbox" role="switch" checked={edit @marks_unseen}/>
        "Ring unseen particles"
      </label>
    </div>
  </section>
}

fn keep_painted(canvas: HTMLCanvasElement) {
  pen = canvas.get_context("2d") else return
  var pose = @viewpoint.pose
  var painted: Scene? = none
  var last_frame = await Window.next_frame()
  loop {
    now = await Window.next_frame()
    pose = pose.toward(
      @viewpoint.pose,
      if session.is_motion_reduced { 1.0 } else { (now - last_frame) / 130.0 },
    )
    last_frame = now
    scene = Scene {
      camera: Camera(pose, F64(canvas.client_width), F64(canvas.client_height)),
      chamber: session.afternoon.chamber,
      reading: session.reading,
      sightings: session.sightings,
      seconds: session.seconds_watched,
      marks_unseen: @marks_unseen,
    }

    // A paused chamber is only painted again when something that it shows has changed.
    if painted == scene { continue }
    clear(canvas, pen)
    scene.paint(pen)
    painted = scene
  }
}

// This also gives the canvas a pixel for each of the screen's.
fn clear(canvas: HTMLCanvasElement, pen: Pen) {
  ratio = min(window.device_pixel_ratio, 2.0)
  width = (F64(canvas.client_width) * ratio).to_int_clamped(1, 8_000)
  height = (F64(canvas.client_height) * ratio).to_int_clamped(1, 8_000)
  if canvas.width != width { canvas.width = width }
  if canvas.height != height { canvas.height = height }
  pen.set_transform(ratio, 0, 0, ratio, 0, 0)
  pen.clear_rect(0, 0, canvas.client_width, canvas.client_height)
}
