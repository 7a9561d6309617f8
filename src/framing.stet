// Puts a photo in the solver's units: the right way round, centred on the wall, and zoomed so that
// a panel's radius is 1.
import vectors { Vec2, vec2 }
import ./lens { Bend, Correction, Lens, PhotoSize }
import ./median { median, median_point }
import ./scene { Sighting }

// Where the wall is in the photo, once that's the right way round. `unit` is in photo pixels.
data Framing { is_mirrored: Bool, origin: Vec2<F64>, unit: F64 }

// Each panel's dots, and the lens to start from. `unit` turns a length back into photo pixels.
pub data FramedPhoto { panels: List<List<Sighting>>, lens: Lens<F64>, unit: F64 }

fn Framing.starting_lens(self, correction: Correction) -> Lens<F64> {
  (photo, bend): (PhotoSize, Bend) = match correction {
    :uncorrected => return lens.perfect
    :given(size, given) => (size, given)
    :measured(size) => (size, 0)
  }

  middle = photo.middle().times(vec2(1.0, if @is_mirrored { -1.0 } else { 1.0 }))
  lens.with_bend(bend, (middle - @origin) / @unit, middle.length() / @unit)
}

fn move_dots(edit panels: [List<Sighting>], moved: fn(Vec2<F64>) -> Vec2<F64>) {
  for edit sightings in panels {
    for edit sighting in sightings { sighting.in_photo = moved(sighting.in_photo) }
  }
}

// Frames the photo by its witnesses. Returns none if they have no size in it.
pub fn frame(
  take panels: List<List<Sighting>>,
  witnesses: [Int],
  correction: Correction,
) -> FramedPhoto? {
  // Some tools measure y upward, and some cameras mirror. No pose can undo that, so it's done here.
  is_mirrored = scene.is_mirrored(witnesses.map(panel => panels[panel]))
  var framed = panels
  if is_mirrored { move_dots(edit framed, at => vec2(at.x, -at.y)) }

  poses = witnesses.map(panel => scene.rough_pose(framed[panel]))
  origin = median_point(poses.map(pose => pose.centre))
  unit = median(poses.map(pose => pose.scale))
  if unit == 0.0 { return none }
  move_dots(edit framed, at => (at - origin) / unit)

  lens = Framing { is_mirrored, origin, unit }.starting_lens(correction)
  FramedPhoto { panels: framed, lens, unit }
}
