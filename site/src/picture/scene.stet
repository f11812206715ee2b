// Everything that one picture of the chamber shows, painted from the back to the front.
import ../model/chamber { Chamber }
import ../model/reading { Reading }
import ../model/sightings { Sighting }
import ./apparatus { Pen }
import ./camera { Camera }
import ./droplets

pub data Scene {
  camera: Camera,
  seconds: F64,
  marks_unseen: Bool,
  chamber: Chamber,
  reading: Reading,
  sightings: List<Sighting>,
}

pub fn Scene.paint(self, pen: Pen) {
  apparatus.paint_plate(pen, @camera, @chamber)
  apparatus.paint_walls(pen, @camera, @reading)
  apparatus.paint_beam(pen, @camera)
  droplets.paint_mist(pen, @camera, @reading, @seconds)
  for sighting in @sightings {
    if sighting.progress < 0.0 { continue }
    if sighting.trail is some(trail) {
      droplets.paint_trail(pen, @camera, @reading, trail, sighting)
    } else if @marks_unseen {
      droplets.paint_unseen(pen, @camera, sighting)
    }
  }

  droplets.paint_fog(pen, @camera, @reading, @seconds)
  if @chamber.is_dripping { droplets.paint_drips(pen, @camera, @seconds) }
  apparatus.paint_glass(pen, @camera)
  apparatus.paint_lid(pen, @camera, @chamber)
  apparatus.paint_ruler(pen, @camera)
}
