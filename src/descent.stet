// Improves a solution a step at a time until it settles, by the Levenberg-Marquardt method.
import ./median { median }
import ./scene { Sighting }
import ./solution { Solution, Unknowns, cost }
import ./step { stepped }

const max_steps = 200
const min_damping = 1e-9

// Any more would swamp the bend of a wall that's small in the photo.
const min_damping_of_bend = 1e-15
const max_damping = 1e9

// The fit has settled once a step takes less than this off the cost, for each dot.
const settled_gain = 1e-12

// A bend also has to gain less than this share of the cost, or leave the dots closer than this.
const settled_share = 1e-6
const exact_miss = 1e-9

// A step that's been tried, and how much it takes off the cost.
data Attempt { solution: Solution, misses: List<F64>, gain: F64 }

fn judged(
  take solution: Solution,
  panels: [List<Sighting>],
  spread: F64,
  cost_before: F64,
) -> Attempt {
  misses = solution.all_misses(panels)
  gain = cost_before - cost(misses, spread)
  Attempt { solution, misses, gain }
}

// The camera and the poses make up for most of a change of bend, and the poses for most of a change
// of camera, but not along a straight line. So a good step can look bad until they've caught up,
// and refusing it would leave only tiny ones. The further a panel is along a row, the worse that
// is.
fn caught_up(
  solution: Solution,
  panels: [List<Sighting>],
  unknowns: Unknowns,
  spread: F64,
  damping: F64,
) -> Solution? {
  if unknowns == :everything {
    return stepped(solution, panels, :camera_and_poses, spread, damping)
  }

  poses = panels.map(sightings => scene.starting_pose(solution.camera, solution.lens, sightings))
  stepped(
    Solution { lens: solution.lens, camera: solution.camera, poses },
    panels,
    :poses_only,
    spread,
    damping,
  )
}

fn attempt(
  solution: Solution,
  panels: [List<Sighting>],
  unknowns: Unknowns,
  spread: F64,
  damping: F64,
  cost_before: F64,
) -> Attempt? {
  first =
    judged(try stepped(solution, panels, unknowns, spread, damping), panels, spread, cost_before)
  if first.gain >= 0.0 or unknowns == :poses_only { return first }
  judged(
    try caught_up(first.solution, panels, unknowns, spread, damping),
    panels,
    spread,
    cost_before,
  )
}

// The bend of a wall that's small in the photo hardly shows in the cost, and damping hides it until
// the rest has settled. So a small gain isn't enough, while it's still a fair share of what's left.
fn Attempt.is_settled(self, unknowns: Unknowns, cost_before: F64) -> Bool {
  @gain < settled_gain * F64(@misses.size)
    and (unknowns != :everything
      or @gain < settled_share * cost_before
      or median(@misses) < exact_miss)
}

// Returns the solution that `start` settles on, which may not be the best there is.
pub fn refined(
  take start: Solution,
  panels: [List<Sighting>],
  unknowns: Unknowns,
  noise: F64,
) -> Solution {
  least_damping = if unknowns == :everything { min_damping_of_bend } else { min_damping }
  var best = start, damping = 1e-3
  var misses = best.all_misses(panels)
  for _ in 0..max_steps {
    // A panel that's fitted alone can't widen its own spread, or it would look better than it did
    // among the others.
    spread = if unknowns == :poses_only { noise } else { max(noise, 3.0 * median(misses)) }
    cost_before = cost(misses, spread)
    if attempt(best, panels, unknowns, spread, damping, cost_before) is some(next)
        and next.gain >= 0.0 {
      best = next.solution
      if next.is_settled(unknowns, cost_before) { break }
      misses = next.misses
      damping = max(damping / 10.0, least_damping)
      continue
    }

    damping *= 10.0
    if damping > max_damping { break }
  }

  best
}
