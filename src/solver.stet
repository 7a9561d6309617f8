// Fits the camera and every panel's pose together.
//
// Fitting the camera first, to a perfect grid, would be simpler, but on a small wall it would pass
// off much of a panel's offset as perspective. Here the perspective comes only from the shape of
// each panel's own dots, which doesn't depend on how the panel hangs. So does the lens's bend, when
// it's measured.
//
// descent.stet only finds the nearest solution, so this module chooses where to start. That's from
// a square-on camera, from several bends if the bend is measured, or, for a lone panel, from a fit
// without each dot, in case that one is mistyped.
import random
import ./descent { refined }
import ./dots
import ./lens { Lens }
import ./median { median }
import ./scene { Camera, Pose, Sighting }
import ./solution { Solution, Unknowns, cost }

// A fit that misses by less than this, with a panel about 1 in size, has no plainly wrong panel.
const close_miss = 0.005

// This many panels give a good first guess at the bend of a wall that has more.
const sample_size = 40

// Some camera fits any four dots of a lone panel exactly. A fifth shows that one of them is wrong,
// and it takes a sixth to tell which.
const min_dots_to_tell_typo = dots.min_dots + 2

fn solve_from_scratch(
  panels: [List<Sighting>],
  lens: Lens<F64>,
  unknowns: Unknowns,
  noise: F64,
) -> Solution {
  poses = panels.map(sightings => scene.rough_pose(scene.without_bend(sightings, lens)))
  refined(Solution { lens, camera: scene.square_on(), poses }, panels, unknowns, noise)
}

// Whether every panel fits closely, but for a stray dot or two.
fn is_close(solution: Solution, panels: [List<Sighting>]) -> Bool {
  for panel, sightings in panels {
    if not (median(solution.misses(panel, sightings)) < close_miss) { return false }
  }

  true
}

// A rival has to be plainly better, or reading noise would choose between them.
fn beats(rival: Solution, other: Solution, panels: [List<Sighting>], noise: F64) -> Bool {
  cost(rival.all_misses(panels), noise) < cost(other.all_misses(panels), noise) / 2.0
}

// The solver can settle on a false bend, so it's started in several ways.
fn solve_with_bend(panels: [List<Sighting>], unbent: Lens<F64>, noise: F64) -> Solution {
  var best = solve_from_scratch(panels, unbent, :everything, noise)

  // On a long row that's seen from the side, a bend can stand in for the perspective.
  in_perspective = solve_from_scratch(panels, unbent, :camera_and_poses, noise)
  bent_last = refined(in_perspective, panels, :everything, noise)
  if beats(bent_last, best, panels, noise) { best = bent_last }
  if not is_close(best, panels) { return best }

  // For small panels far from the photo's middle, a second bend can fit almost as well as the true
  // one. So a close fit is tried again from each end of the range.
  for bend in [-lens.max_bend, lens.max_bend] {
    start = lens.with_bend(bend, unbent.middle, unbent.radius)
    rival = solve_from_scratch(panels, start, :everything, noise)
    if beats(rival, best, panels, noise) { best = rival }
  }

  best
}

// Finding a bend takes many steps, so a large wall takes most of them on a sample of its panels.
fn solve_from_sample(panels: [List<Sighting>], lens: Lens<F64>, noise: F64) -> Solution {
  var rng = random.new(1)  // The seed is fixed, so that the same dots always give the same fit.
  guess = solve_with_bend(rng.sample(panels, sample_size), lens, noise)
  poses = panels.map(sightings => scene.starting_pose(guess.camera, guess.lens, sightings))
  refined(Solution { ..guess, poses }, panels, :everything, noise)
}

// With no other panel to hold it steady, the camera can bend to suit a mistyped corner, and settle
// there. So the fit is started without each dot in turn, and one of those starts is clean.
fn solve_past_typo(
  sightings: List<Sighting>,
  lens: Lens<F64>,
  unknowns: Unknowns,
  noise: F64,
) -> Solution {
  alone = [sightings]
  solutions = List.filled_by(sightings.size, skipped => {
    start =
      solve_from_scratch([sightings[..skipped] + sightings[skipped + 1..]], lens, unknowns, noise)
    refined(start, alone, unknowns, noise)
  })

  solutions.min_by(solution => cost(solution.misses(0, sightings), noise))
    else panic("the panel has dots")
}

// Returns the best solution that it finds, so judge it by its misses. The sightings should be in
// the units that framing.stet gives. A dot that misses by less than `noise` is never treated as a
// mistake.
pub fn solve(
  panels: [List<Sighting>],
  noise: F64,
  lens: Lens<F64> = lens.perfect,
  unknowns: Unknowns = :camera_and_poses,
) -> Solution {
  if panels is [only] and only.size >= min_dots_to_tell_typo {
    return solve_past_typo(only, lens, unknowns, noise)
  }

  if unknowns != :everything { return solve_from_scratch(panels, lens, unknowns, noise) }
  if panels.size > sample_size { return solve_from_sample(panels, lens, noise) }
  solve_with_bend(panels, lens, noise)
}

// Fits one more panel to a camera and a lens that are already known, and that its dots have no say
// in.
pub fn solve_pose(
  camera: Camera<F64>,
  sightings: List<Sighting>,
  noise: F64,
  lens: Lens<F64> = lens.perfect,
) -> Pose<F64> {
  start = Solution { lens, camera, poses: [scene.starting_pose(camera, lens, sightings)] }
  refined(start, [sightings], :poses_only, noise).poses[0]
}
