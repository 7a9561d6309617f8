// Fits the camera and every panel's pose together, by the Levenberg-Marquardt method.
//
// Fitting the camera first, to a perfect grid, would be simpler, but on a small wall it would pass
// off much of a panel's offset as perspective. Here the perspective comes only from the shape of
// each panel's own dots, which doesn't depend on how the panel hangs. So does the lens's bend, when
// it's measured.
import random
import vectors { Vec2, Vec4, vec2, vec4 }
import extra/dual { Dual }
import extra/space { Mat4 }
import ./lens { Lens }
import ./median { median }
import ./scene { Camera, Pose, Sighting }

const max_steps = 200
const min_damping = 1e-9

// Any more would swamp the bend of a wall that's small in the photo.
const min_damping_of_bend = 1e-15
const max_damping = 1e9

// Until the perspective is about right, the bend would stand in for it, and could run away.
const max_bend_step = 0.02

// The fit has settled once a step takes less than this off the cost, for each dot.
const settled_gain = 1e-12

// A bend also has to gain less than this share of the cost, or leave the dots closer than this.
const settled_share = 1e-6
const exact_miss = 1e-9

// A fit that misses by less than this, with a panel about 1 in size, has no plainly wrong panel.
const close_miss = 0.005

// This many panels give a good first guess at the bend of a wall that has more.
const sample_size = 40

pub data Solution { lens: Lens<F64>, camera: Camera<F64>, poses: List<Pose<F64>> }

// How far each of a panel's dots is from where the solution puts it.
pub fn Solution.misses(self, panel: Int, sightings: [Sighting]) -> List<F64> {
  sightings.map(sighting => match @camera.locate(@poses[panel], sighting.on_panel) {
    some(expected) => (sighting.in_photo - @lens.bent(expected)).length()
    none => F64.infinity()
  })
}

fn Solution.all_misses(self, panels: [List<Sighting>]) -> List<F64> {
  var misses = List<F64>()
  for panel, sightings in panels { misses.append(@misses(panel, sightings)) }
  misses
}

// The Cauchy loss. It's least squares for misses within `spread`, and nearly ignores a dot that's
// far beyond it, so a typing mistake shows up as one large miss and doesn't bend the fit.
fn cost(misses: [F64], spread: F64) -> F64 { misses.sum(miss => (miss / spread).powi(2).log1p()) }

fn weight(miss: F64, spread: F64) -> F64 { 1.0 / (1.0 + (miss / spread).powi(2)) }

fn constant(value: F64) -> Dual<F64, 8> { Dual { v: value, d: [0.0; 8] } }

// Returns where a perfect lens would put a dot, with its slopes against the pose's four numbers and
// then the camera's four.
fn locate_with_slopes(
  camera: Camera<F64>,
  pose: Pose<F64>,
  on_panel: Vec2<F64>,
) -> Vec2<Dual<F64, 8>>? {
  [tilt, scale, x, y, stretch, shear, perspective_x, perspective_y] = Dual.variables([
    pose.tilt,
    pose.scale,
    pose.centre.x,
    pose.centre.y,
    camera.stretch,
    camera.shear,
    camera.perspective.x,
    camera.perspective.y,
  ])
  Camera { stretch, shear, perspective: vec2(perspective_x, perspective_y) }.locate(
    Pose { tilt, scale, centre: vec2(x, y) },
    vec2(constant(on_panel.x), constant(on_panel.y)),
  )
}

fn bent_with_slopes(lens: Lens<F64>, point: Vec2<Dual<F64, 8>>) -> Vec2<Dual<F64, 8>> {
  if lens.strength == 0.0 { return point }
  middle = vec2(constant(lens.middle.x), constant(lens.middle.y))
  Lens {
    middle,
    radius: constant(lens.radius),
    pivot: constant(lens.pivot),
    strength: constant(lens.strength),
  }.bent(point)
}

// One panel's share of the normal equations, in blocks for the pose, the camera and the bend.
data Equations {
  pose_pose: Mat4<F64> = no_matrix,
  pose_camera: Mat4<F64> = no_matrix,
  camera_camera: Mat4<F64> = no_matrix,
  pose_pull: Vec4<F64> = Vec4.zero(),
  camera_pull: Vec4<F64> = Vec4.zero(),
  pose_bend: Vec4<F64> = Vec4.zero(),
  camera_bend: Vec4<F64> = Vec4.zero(),
  bend_bend: F64 = 0.0,
  bend_pull: F64 = 0.0,
}

const no_matrix: Mat4<F64> = Mat4 { columns: [[0.0; 4]; 4] }

fn outer_product(a: Vec4<F64>, b: Vec4<F64>) -> Mat4<F64> {
  var product = no_matrix
  for column in 0..4 {
    for row in 0..4 {
      product.columns[column][row] = a.component(row) * b.component(column)
    }
  }

  product
}

// Adds one coordinate of one dot.
fn Equations.add(edit self, expected: Dual<F64, 8>, by_bend: F64, seen: F64, trust: F64) {
  slopes = expected.d
  by_pose = vec4(slopes[0], slopes[1], slopes[2], slopes[3])
  by_camera = vec4(slopes[4], slopes[5], slopes[6], slopes[7])
  @pose_pose += outer_product(by_pose, by_pose) * trust
  @pose_camera += outer_product(by_pose, by_camera) * trust
  @camera_camera += outer_product(by_camera, by_camera) * trust
  @pose_pull += by_pose * ((seen - expected.v) * trust)
  @camera_pull += by_camera * ((seen - expected.v) * trust)
  @pose_bend += by_pose * (by_bend * trust)
  @camera_bend += by_camera * (by_bend * trust)
  @bend_bend += by_bend * by_bend * trust
  @bend_pull += by_bend * (seen - expected.v) * trust
}

fn Solution.equations(
  self,
  panel: Int,
  sightings: [Sighting],
  unknowns: Unknowns,
  spread: F64,
) -> Equations? {
  var equations = Equations {}
  for sighting in sightings {
    straight = try locate_with_slopes(@camera, @poses[panel], sighting.on_panel)
    expected = bent_with_slopes(@lens, straight)
    by_bend = if unknowns == :everything {
      @lens.sway(vec2(straight.x.v, straight.y.v))
    } else {
      Vec2.zero()
    }

    trust = weight((sighting.in_photo - vec2(expected.x.v, expected.y.v)).length(), spread)
    equations.add(expected.x, by_bend.x, sighting.in_photo.x, trust)
    equations.add(expected.y, by_bend.y, sighting.in_photo.y, trust)
  }

  equations
}

// How a pose should change: by `alone` if the camera and the bend stay, less `per_camera` and
// `per_bend` times their changes.
data PoseStep { alone: Vec4<F64>, per_camera: Mat4<F64>, per_bend: Vec4<F64> }

pub type Unknowns =
  | everything  // the lens's bend too
  | camera_and_poses
  | poses_only

pub fn Unknowns.count(self, panels: Int) -> Int {
  4 * panels + match self {
    :everything => 5
    :camera_and_poses => 4
    :poses_only => 0
  }
}

// Takes one damped step, or returns none if the equations are singular. Poses are tied to each
// other only through the camera, so they're eliminated one at a time (the Schur complement), and
// the work is linear in the number of panels.
fn Solution.stepped(
  self,
  panels: [List<Sighting>],
  unknowns: Unknowns,
  spread: F64,
  damping: F64,
) -> Solution? {
  brake = Mat4.identity<F64>() * damping
  var camera_matrix = brake, camera_pull = Vec4.zero<F64>(), pose_steps = List<PoseStep>()
  var camera_bend = Vec4.zero<F64>(), bend_bend = damping, bend_pull = 0.0
  for panel, sightings in panels {
    equations = try @equations(panel, sightings, unknowns, spread)
    inverse = try (equations.pose_pose + brake).inverse()
    step = PoseStep {
      alone: inverse.apply(equations.pose_pull),
      per_camera: inverse.times(equations.pose_camera),
      per_bend: inverse.apply(equations.pose_bend),
    }

    camera_pose = equations.pose_camera.transpose()
    camera_matrix += equations.camera_camera - camera_pose.times(step.per_camera)
    camera_pull += equations.camera_pull - camera_pose.apply(step.alone)
    camera_bend += equations.camera_bend - camera_pose.apply(step.per_bend)
    bend_bend += equations.bend_bend - equations.pose_bend.dot(step.per_bend)
    bend_pull += equations.bend_pull - equations.pose_bend.dot(step.alone)
    pose_steps.push(step)
  }

  (camera_change, bend_change) = match unknowns {
    :everything => {
      // The camera is eliminated in turn, which leaves one equation for the bend.
      inverse = try camera_matrix.inverse()
      (alone, per_bend) = (inverse.apply(camera_pull), inverse.apply(camera_bend))
      wanted = (bend_pull - camera_bend.dot(alone)) / (bend_bend - camera_bend.dot(per_bend))
      change = wanted.clamp(-max_bend_step, max_bend_step)
      (alone - per_bend * change, change)
    }
    :camera_and_poses => ((try camera_matrix.inverse()).apply(camera_pull), 0.0)
    :poses_only => (Vec4.zero<F64>(), 0.0)
  }

  var next = self
  next.lens.strength += bend_change
  next.camera.stretch += camera_change.x
  next.camera.shear += camera_change.y
  next.camera.perspective += camera_change.zw()
  for panel, step in pose_steps {
    change = step.alone - step.per_camera.apply(camera_change) - step.per_bend * bend_change
    edit pose = next.poses[panel]
    pose.tilt += change.x
    pose.scale += change.y
    pose.centre += change.zw()
  }

  next
}

// A step that's been tried, and how much it takes off the cost.
data Attempt { solution: Solution, misses: List<F64>, gain: F64 }

fn judged(
  take solution: Solution,
  panels: [List<Sighting>],
  spread: F64,
  cost_before: F64,
) -> Attempt {
  misses = solution.all_misses(panels)
  gain = cost_before - cost(misses, spread)
  Attempt { solution, misses, gain }
}

// The camera and the poses make up for most of a change of bend, and the poses for most of a change
// of camera, but not along a straight line. So a good step can look bad until they've caught up,
// and refusing it would leave only tiny ones. The further a panel is along a row, the worse that
// is.
fn Solution.caught_up(
  self,
  panels: [List<Sighting>],
  unknowns: Unknowns,
  spread: F64,
  damping: F64,
) -> Solution? {
  if unknowns == :everything { return @stepped(panels, :camera_and_poses, spread, damping) }
  poses = panels.map(sightings => starting_pose(@camera, @lens, sightings))
  Solution { lens: @lens, camera: @camera, poses }.stepped(panels, :poses_only, spread, damping)
}

fn Solution.attempt(
  self,
  panels: [List<Sighting>],
  unknowns: Unknowns,
  spread: F64,
  damping: F64,
  cost_before: F64,
) -> Attempt? {
  first = judged(try @stepped(panels, unknowns, spread, damping), panels, spread, cost_before)
  if first.gain >= 0.0 or unknowns == :poses_only { return first }
  judged(
    try first.solution.caught_up(panels, unknowns, spread, damping),
    panels,
    spread,
    cost_before,
  )
}

// The bend of a wall that's small in the photo hardly shows in the cost, and damping hides it until
// the rest has settled. So a small gain isn't enough, while it's still a fair share of what's left.
fn Attempt.is_settled(self, unknowns: Unknowns, cost_before: F64) -> Bool {
  @gain < settled_gain * F64(@misses.size)
    and (unknowns != :everything
      or @gain < settled_share * cost_before
      or median(@misses) < exact_miss)
}

fn refined(
  take start: Solution,
  panels: [List<Sighting>],
  unknowns: Unknowns,
  noise: F64,
) -> Solution {
  least_damping = if unknowns == :everything { min_damping_of_bend } else { min_damping }
  var best = start, damping = 1e-3
  var misses = best.all_misses(panels)
  for _ in 0..max_steps {
    // A panel that's fitted alone can't widen its own spread, or it would look better than it did
    // among the others.
    spread = if unknowns == :poses_only { noise } else { max(noise, 3.0 * median(misses)) }
    cost_before = cost(misses, spread)
    if best.attempt(panels, unknowns, spread, damping, cost_before) is some(next)
        and next.gain >= 0.0 {
      best = next.solution
      if next.is_settled(unknowns, cost_before) { break }
      misses = next.misses
      damping = max(damping / 10.0, least_damping)
      continue
    }

    damping *= 10.0
    if damping > max_damping { break }
  }

  best
}

fn solve_from_scratch(
  panels: [List<Sighting>],
  lens: Lens<F64>,
  unknowns: Unknowns,
  noise: F64,
) -> Solution {
  poses = panels.map(sightings => scene.rough_pose(scene.without_bend(sightings, lens)))
  refined(Solution { lens, camera: scene.square_on(), poses }, panels, unknowns, noise)
}

fn starting_pose(camera: Camera<F64>, lens: Lens<F64>, sightings: [Sighting]) -> Pose<F64> {
  // A dot on the horizon is left where it is, since this is only a place to start from.
  straightened = scene.without_bend(sightings, lens)
    .map(dot => Sighting { ..dot, in_photo: camera.straighten(dot.in_photo) else dot.in_photo })

  scene.rough_pose(straightened)
}

// Whether every panel fits closely, but for a stray dot or two.
fn Solution.is_close(self, panels: [List<Sighting>]) -> Bool {
  for panel, sightings in panels {
    if not (median(@misses(panel, sightings)) < close_miss) { return false }
  }

  true
}

// A rival has to be plainly better, or reading noise would choose between them.
fn Solution.beats(self, other: Solution, panels: [List<Sighting>], noise: F64) -> Bool {
  cost(@all_misses(panels), noise) < cost(other.all_misses(panels), noise) / 2.0
}

// The solver can settle on a false bend, so it's started in several ways.
fn solve_with_bend(panels: [List<Sighting>], unbent: Lens<F64>, noise: F64) -> Solution {
  var best = solve_from_scratch(panels, unbent, :everything, noise)

  // On a long row that's seen from the side, a bend can stand in for the perspective.
  in_perspective = solve_from_scratch(panels, unbent, :camera_and_poses, noise)
  bent_last = refined(in_perspective, panels, :everything, noise)
  if bent_last.beats(best, panels, noise) { best = bent_last }
  if not best.is_close(panels) { return best }

  // For small panels far from the photo's middle, a second bend can fit almost as well as the true
  // one. So a close fit is tried again from each end of the range.
  for bend in [-lens.max_bend, lens.max_bend] {
    start = lens.with_bend(bend, unbent.middle, unbent.radius)
    rival = solve_from_scratch(panels, start, :everything, noise)
    if rival.beats(best, panels, noise) { best = rival }
  }

  best
}

// Finding a bend takes many steps, so a large wall takes most of them on a sample of its panels.
fn solve_from_sample(panels: [List<Sighting>], lens: Lens<F64>, noise: F64) -> Solution {
  var rng = random.new(1)  // The seed is fixed, so that the same dots always give the same fit.
  guess = solve_with_bend(rng.sample(panels, sample_size), lens, noise)
  poses = panels.map(sightings => starting_pose(guess.camera, guess.lens, sightings))
  refined(Solution { ..guess, poses }, panels, :everything, noise)
}

// With no other panel to hold it steady, the camera can bend to suit a mistyped corner, and settle
// there. So the fit is started without each dot in turn, and one of those starts is clean.
fn solve_lone_panel(
  sightings: List<Sighting>,
  lens: Lens<F64>,
  unknowns: Unknowns,
  noise: F64,
) -> Solution {
  alone = [sightings]
  solutions = List.filled_by(sightings.size, skipped => {
    start =
      solve_from_scratch([sightings[..skipped] + sightings[skipped + 1..]], lens, unknowns, noise)
    refined(start, alone, unknowns, noise)
  })

  solutions.min_by(solution => cost(solution.misses(0, sightings), noise))
    else panic("the panel has dots")
}

// Returns the best solution that it finds, so judge it by its misses. Both
// ends of a sighting should be in units that make a panel about 1 in size, with the photo's origin
// on the wall. A dot that misses by less than `noise` is never treated as a mistake.
pub fn solve(
  panels: [List<Sighting>],
  noise: F64,
  lens: Lens<F64> = lens.perfect,
  unknowns: Unknowns = :camera_and_poses,
) -> Solution {
  // Any four dots of a lone panel fit exactly, so it takes six to tell which one is wrong.
  if panels is [only] and only.size >= 6 { return solve_lone_panel(only, lens, unknowns, noise) }
  if unknowns != :everything { return solve_from_scratch(panels, lens, unknowns, noise) }
  if panels.size > sample_size { return solve_from_sample(panels, lens, noise) }
  solve_with_bend(panels, lens, noise)
}

// Fits one more panel to a camera and a lens that are already known, and that its dots have no say
// in.
pub fn solve_pose(
  camera: Camera<F64>,
  sightings: List<Sighting>,
  noise: F64,
  lens: Lens<F64> = lens.perfect,
) -> Pose<F64> {
  start = Solution { lens, camera, poses: [starting_pose(camera, lens, sightings)] }
  refined(start, [sightings], :poses_only, noise).poses[0]
}
