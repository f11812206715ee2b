// Everything that one picture of the chamber shows, painted from the back to the front.
import ../model/chamber { Chamber }
import ../model/reading { Reading }
import ../model/sightings { Sighting }
import ../model/trails { can_hold_droplet }
import ./apparatus { Pen }
import ./camera { Camera }
import ./droplets

pub data Scene {
  camera: Camera,
  seconds: F64,
  marks_unseen: Bool,
  chamber: Chamber,
  reading: Reading,
  sightings: List<Sighting>,
}

pub fn Scene.paint(self, pen: Pen) {
  // No droplet of a trail, or of the mist, is painted in a layer that can't hold it.
  claim before droplets.paint_droplets(_, camera, points, _) {
    identical(camera, @camera) and every point in points { can_hold_droplet(@reading, point) }
  }

  // Each trail that's due is painted, and so are the mist and the fog.
  claim every sighting in @sightings {
    if sighting.progress >= 0.0 and sighting.trail is some(trail) {
      droplets.paint_trail(reading: @reading, trail: trail, sighting: sighting) called
    }
  }

  claim droplets.paint_mist(reading: @reading) called
    and droplets.paint_fog(reading: @reading) called
  claim droplets.paint_drips.calls.size == if @chamber.is_dripping { 1 } else { 0 }

  apparatus.paint_plate(pen, @camera, @chamber)
  apparatus.paint_walls(pen, @camera, @reading)
  apparatus.paint_beam(pen, @camera)
  droplets.paint_mist(pen, @camera, @reading, @seconds)
  for sighting in @sightings {
    if sighting.progress < 0.0 { continue }
    if sighting.trail is some(trail) {
      droplets.paint_trail(pen, @camera, @reading, trail, sighting)
    } else if @marks_unseen {
      droplets.paint_unseen(pen, @camera, sighting)
    }
  }

  droplets.paint_fog(pen, @camera, @reading, @seconds)
  if @chamber.is_dripping { droplets.paint_drips(pen, @camera, @seconds) }
  apparatus.paint_glass(pen, @camera)
  apparatus.paint_lid(pen, @camera, @chamber)
  apparatus.paint_ruler(pen, @camera)
}
