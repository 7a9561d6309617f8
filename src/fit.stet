// Finds how each panel hangs, from the dots in one photo.
//
// A photo can't say which way is level or how far away the wall is, so everything is measured
// against the wall's typical (median) panel. One panel that's off then gets all of the blame.
//
// The camera and the typical panel come from the *witnesses*. Any other panel is measured against
// them, and has no say in another panel's fit. This module only measures, and search.stet chooses
// the witnesses.
import vectors { Vec2, vec2 }
import extra/space
import ./dots { PanelDots }
import ./framing { FramedPhoto }
import ./layout { Offset, Pixels, Shift }
import ./lens { BendPercent, Correction }
import ./median { low_median, median, median_point }
import ./pattern { DotNumber }
import ./scatter { Scatter }
import ./scene { Pose, Sighting }
import ./solution { Solution, Unknowns }
import ./solver
import ./wall { Wall }

pub data PanelFit {
  tilt_degrees: F64,  // clockwise
  scale: F64,
  offset: Offset,
  worst_dot: DotNumber,
  worst_miss: F64,         // how far that dot is from where the fit puts it, in photo pixels
  miss_without_typo: F64,  // the next worst miss, if the panel has a dot to spare

  // Whether it may hold the wall's one mistake, and the dots can't pin that on one dot. This is
  // a verdict of the search for wrong panels, and `measure` never sets it.
  is_suspect: Bool = false,
}

pub data WallFit {
  panels: List<PanelFit>,
  bend: BendPercent,  // of the lens that they were fitted through, to two decimal places
  scatter: Scatter,
}

// A dot that has no say in the fit, by its position among its panel's dots.
pub data Typo { panel: Int, index: Int }

// The dots aren't a picture of this wall, as when they're all at one point.
pub type NoFit {}

// How well a person can be expected to read a position from a photo, in its pixels.
const reading_noise = 1.0

fn panel_size(wall: Wall) -> Vec2<F64> { vec2(F64(wall.panel.width), F64(wall.panel.height)) }

// The solver's unit of length, in panel pixels.
fn panel_radius(wall: Wall) -> F64 { panel_size(wall).length() / 2.0 }

fn sightings_of(wall: Wall, seen: PanelDots) -> List<Sighting> {
  seen.map(dot => {
    (x, y) = pattern.dot_centre(wall.panel, dot.number)
    on_panel = (vec2(F64(x), F64(y)) - panel_size(wall) / 2.0) / panel_radius(wall)
    Sighting { on_panel, in_photo: dot.at }
  })
}

// Where the measured bezels put a panel's centre, in panel pixels from the first panel's.
fn place_in_grid(wall: Wall, panel: Int) -> Vec2<F64> {
  bezel = wall.bezel_mm
  seam_mm = vec2(F64(bezel.left + bezel.right), F64(bezel.top + bezel.bottom))
  pitch = panel_size(wall) + seam_mm * (F64(wall.panel.width) / F64(wall.picture_width_mm))
  pitch.times(vec2(F64(wall.column_of(panel)), F64(wall.row_of(panel))))
}

// Turns and zooms the poses so that the typical panel is level and has a scale of 1.
fn levelled(poses: [Pose<F64>], witnesses: [Int]) -> List<Pose<F64>> {
  axes = witnesses.map(panel => space.direction(poses[panel].tilt) * poses[panel].scale)

  // Angles are compared with a rough direction, as their own median fails where they wrap around.
  rough = median_point(axes)
  tilt = space.angle_of(rough) + median(axes.map(axis => space.signed_angle_between(rough, axis)))
  scale = median(axes.map(axis => axis.length()))
  undo = Pose { tilt: -tilt, scale: 1.0 / scale, centre: Vec2.zero() }.transform()
  poses.map(pose => {
    placed = undo.times(pose.transform())
    axis = placed.x.xy()
    Pose { tilt: space.angle_of(axis), scale: axis.length(), centre: placed.z.xy() }
  })
}

// A panel's wrong dots can put it any distance away, and it still has to be named.
fn to_shift(pixels: F64) -> Shift {
  Pixels.from_float(pixels.clamp(-F64(layout.max_shift), F64(layout.max_shift)), :half_even)
    else fail NoFit {}
}

// The low median leaves a panel at exactly 0. A mean of two would split an offset of 3 pixels into
// -1.5 and 1.5, which round to 4 apart.
fn offsets_of(wall: Wall, poses: [Pose<F64>], witnesses: [Int]) -> List<Offset> {
  var moves = List<Vec2<F64>>()
  for panel, pose in poses {
    moves.push(pose.centre * panel_radius(wall) - place_in_grid(wall, panel))
  }

  typical = vec2(
    low_median(witnesses.map(panel => moves[panel].x)),
    low_median(witnesses.map(panel => moves[panel].y)),
  )
  moves.map(move => Offset { x: to_shift(move.x - typical.x), y: to_shift(move.y - typical.y) })
}

fn without_typo(photo: FramedPhoto, typo: Typo?) -> FramedPhoto {
  var believed = photo
  if typo is some(dot) { _ = believed.panels[dot.panel].remove(dot.index) }
  believed
}

// Fits the camera to the witnesses, and then each other panel to that camera.
fn solve_from(photo: FramedPhoto, witnesses: [Int], unknowns: Unknowns) -> Solution {
  require witnesses.is_sorted()

  noise = reading_noise / photo.unit
  agreed = solver.solve(witnesses.map(panel => photo.panels[panel]), noise, photo.lens, unknowns)
  var poses = List<Pose<F64>>(), next = 0
  for panel, sightings in photo.panels {
    if witnesses.get(next) == panel {
      poses.push(agreed.poses[next])
      next += 1
    } else {
      poses.push(solver.solve_pose(agreed.camera, sightings, noise, agreed.lens))
    }
  }

  Solution { lens: agreed.lens, camera: agreed.camera, poses }
}

// `misses` has one for each of the panel's dots, in a `unit` of that many photo pixels.
fn panel_fit(
  seen: PanelDots,
  pose: Pose<F64>,
  offset: Offset,
  misses: [F64],
  unit: F64,
) -> PanelFit {
  worst = misses.find_max_by(miss => miss) else panic("every panel has dots")
  spare_dots = if misses.size > dots.min_dots { 1 } else { 0 }
  PanelFit {
    tilt_degrees: pose.tilt.to_degrees(),
    scale: pose.scale,
    offset,
    worst_dot: seen[worst].number,
    worst_miss: misses[worst] * unit,
    miss_without_typo: misses.sorted_by(miss => -miss)[spare_dots] * unit,
  }
}

fn bend_of(solution: Solution) -> BendPercent {
  BendPercent.from_float(solution.lens.bend() * 100.0, :half_up) else fail NoFit {}
}

fn scatter_of(
  solution: Solution,
  photo: FramedPhoto,
  witnesses: [Int],
  unknowns: Unknowns,
) -> Scatter {
  misses = witnesses.flat_map(panel => solution.misses(panel, photo.panels[panel]))
  scatter.of(misses.map(miss => miss * photo.unit), unknowns.count(witnesses.size))
}

// Returns a fit for each panel, given the dots of each. `witnesses` are panel numbers, in order. A
// typo has no say, but its miss is still measured.
pub fn measure(
  wall: Wall,
  seen: [PanelDots],
  witnesses: [Int],
  correction: Correction = :uncorrected,
  typo: Typo? = none,
) -> WallFit {
  require seen.size == wall.panel_count(), witnesses.size > 0

  sightings = seen.map(panel_dots => sightings_of(wall, panel_dots))
  photo = framing.frame(sightings, witnesses, correction) else fail NoFit {}
  believed = without_typo(photo, typo)
  unknowns: Unknowns = if correction is :measured(_) { :everything } else { :camera_and_poses }
  solution = solve_from(believed, witnesses, unknowns)

  poses = levelled(solution.poses, witnesses)
  offsets = offsets_of(wall, poses, witnesses)
  WallFit {
    panels: List.filled_by(seen.size, panel => {
      misses = solution.misses(panel, photo.panels[panel])
      panel_fit(seen[panel], poses[panel], offsets[panel], misses, photo.unit)
    }),
    bend: bend_of(solution),
    scatter: scatter_of(solution, believed, witnesses, unknowns),
  }
}
