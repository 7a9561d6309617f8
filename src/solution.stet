// What the solver adjusts, and how it's scored.
import ./lens { Lens }
import ./scene { Camera, Pose, Sighting }

pub data Solution { lens: Lens<F64>, camera: Camera<F64>, poses: List<Pose<F64>> }

// How far a dot is from where the solution puts it.
fn Solution.miss(self, panel: Int, sighting: Sighting) -> F64 {
  expected = @camera.locate(@poses[panel], sighting.on_panel) else return F64.infinity()
  (sighting.in_photo - @lens.bent(expected)).length()
}

pub fn Solution.misses(self, panel: Int, sightings: [Sighting]) -> List<F64> {
  sightings.map(sighting => @miss(panel, sighting))
}

pub fn Solution.all_misses(self, panels: [List<Sighting>]) -> List<F64> {
  var misses = List<F64>()
  misses.reserve(panels.sum(sightings => sightings.size))
  for panel, sightings in panels {
    for sighting in sightings { misses.push(@miss(panel, sighting)) }
  }

  misses
}

// The Cauchy loss. It's least squares for misses within `spread`, and nearly ignores a dot that's
// far beyond it, so a typing mistake shows up as one large miss and doesn't bend the fit.
pub fn cost(misses: [F64], spread: F64) -> F64 {
  misses.sum(miss => (miss / spread).powi(2).log1p())
}

// How much say a dot has under that loss.
pub fn weight(miss: F64, spread: F64) -> F64 { 1.0 / (1.0 + (miss / spread).powi(2)) }

// Which parts of a solution may change.
pub type Unknowns =
  | everything  // the lens's bend too
  | camera_and_poses
  | poses_only

pub fn Unknowns.count(self, panels: Int) -> Int {
  4 * panels + match self {
    :everything => 5
    :camera_and_poses => 4
    :poses_only => 0
  }
}
