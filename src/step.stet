// The algebra of one Levenberg-Marquardt step: the dots' slopes, the normal equations that they
// give, and the change that solves those.
import vectors { Vec2, Vec4, vec2, vec4 }
import extra/dual { Dual }
import extra/space { Mat4 }
import ./lens { Lens }
import ./scene { Camera, Pose, Sighting }
import ./solution { Solution, Unknowns, weight }

// Until the perspective is about right, the bend would stand in for it, and could run away.
const max_bend_step = 0.02

fn constant(value: F64) -> Dual<F64, 8> { Dual { v: value, d: [0.0; 8] } }

// Returns where a perfect lens would put a dot, with its slopes against the pose's four numbers and
// then the camera's four.
fn locate_with_slopes(
  camera: Camera<F64>,
  pose: Pose<F64>,
  on_panel: Vec2<F64>,
) -> Vec2<Dual<F64, 8>>? {
  [tilt, scale, x, y, stretch, shear, perspective_x, perspective_y] = Dual.variables([
    pose.tilt,
    pose.scale,
    pose.centre.x,
    pose.centre.y,
    camera.stretch,
    camera.shear,
    camera.perspective.x,
    camera.perspective.y,
  ])
  Camera { stretch, shear, perspective: vec2(perspective_x, perspective_y) }.locate(
    Pose { tilt, scale, centre: vec2(x, y) },
    vec2(constant(on_panel.x), constant(on_panel.y)),
  )
}

fn bent_with_slopes(lens: Lens<F64>, point: Vec2<Dual<F64, 8>>) -> Vec2<Dual<F64, 8>> {
  if lens.strength == 0.0 { return point }
  middle = vec2(constant(lens.middle.x), constant(lens.middle.y))
  Lens {
    middle,
    radius: constant(lens.radius),
    pivot: constant(lens.pivot),
    strength: constant(lens.strength),
  }.bent(point)
}

// One panel's share of the normal equations, in blocks for the pose, the camera and the bend.
data Equations {
  pose_pose: Mat4<F64> = no_matrix,
  pose_camera: Mat4<F64> = no_matrix,
  camera_camera: Mat4<F64> = no_matrix,
  pose_pull: Vec4<F64> = Vec4.zero(),
  camera_pull: Vec4<F64> = Vec4.zero(),
  pose_bend: Vec4<F64> = Vec4.zero(),
  camera_bend: Vec4<F64> = Vec4.zero(),
  bend_bend: F64 = 0.0,
  bend_pull: F64 = 0.0,
}

const no_matrix: Mat4<F64> = Mat4 { columns: [[0.0; 4]; 4] }

fn outer_product(a: Vec4<F64>, b: Vec4<F64>) -> Mat4<F64> {
  var product = no_matrix
  for column in 0..4 {
    for row in 0..4 {
      product.columns[column][row] = a.component(row) * b.component(column)
    }
  }

  product
}

// Adds one coordinate of one dot.
fn Equations.add(edit self, expected: Dual<F64, 8>, by_bend: F64, seen: F64, trust: F64) {
  slopes = expected.d
  by_pose = vec4(slopes[0], slopes[1], slopes[2], slopes[3])
  by_camera = vec4(slopes[4], slopes[5], slopes[6], slopes[7])
  @pose_pose += outer_product(by_pose, by_pose) * trust
  @pose_camera += outer_product(by_pose, by_camera) * trust
  @camera_camera += outer_product(by_camera, by_camera) * trust
  @pose_pull += by_pose * ((seen - expected.v) * trust)
  @camera_pull += by_camera * ((seen - expected.v) * trust)
  @pose_bend += by_pose * (by_bend * trust)
  @camera_bend += by_camera * (by_bend * trust)
  @bend_bend += by_bend * by_bend * trust
  @bend_pull += by_bend * (seen - expected.v) * trust
}

fn equations_of(
  solution: Solution,
  panel: Int,
  sightings: [Sighting],
  unknowns: Unknowns,
  spread: F64,
) -> Equations? {
  var equations = Equations {}
  for sighting in sightings {
    straight = try locate_with_slopes(solution.camera, solution.poses[panel], sighting.on_panel)
    expected = bent_with_slopes(solution.lens, straight)
    by_bend = if unknowns == :everything {
      solution.lens.sway(vec2(straight.x.v, straight.y.v))
    } else {
      Vec2.zero()
    }

    trust = weight((sighting.in_photo - vec2(expected.x.v, expected.y.v)).length(), spread)
    equations.add(expected.x, by_bend.x, sighting.in_photo.x, trust)
    equations.add(expected.y, by_bend.y, sighting.in_photo.y, trust)
  }

  equations
}

// How a pose should change: by `alone` if the camera and the bend stay, less `per_camera` and
// `per_bend` times their changes.
data PoseStep { alone: Vec4<F64>, per_camera: Mat4<F64>, per_bend: Vec4<F64> }

// Takes one damped step, or returns none if the equations are singular. Poses are tied to each
// other only through the camera, so they're eliminated one at a time (the Schur complement), and
// the work is linear in the number of panels.
pub fn stepped(
  solution: Solution,
  panels: [List<Sighting>],
  unknowns: Unknowns,
  spread: F64,
  damping: F64,
) -> Solution? {
  brake = Mat4.identity<F64>() * damping
  var camera_matrix = brake, camera_pull = Vec4.zero<F64>(), pose_steps = List<PoseStep>()
  var camera_bend = Vec4.zero<F64>(), bend_bend = damping, bend_pull = 0.0
  for panel, sightings in panels {
    equations = try equations_of(solution, panel, sightings, unknowns, spread)
    inverse = try (equations.pose_pose + brake).inverse()
    step = PoseStep {
      alone: inverse.apply(equations.pose_pull),
      per_camera: inverse.times(equations.pose_camera),
      per_bend: inverse.apply(equations.pose_bend),
    }

    camera_pose = equations.pose_camera.transpose()
    camera_matrix += equations.camera_camera - camera_pose.times(step.per_camera)
    camera_pull += equations.camera_pull - camera_pose.apply(step.alone)
    camera_bend += equations.camera_bend - camera_pose.apply(step.per_bend)
    bend_bend += equations.bend_bend - equations.pose_bend.dot(step.per_bend)
    bend_pull += equations.bend_pull - equations.pose_bend.dot(step.alone)
    pose_steps.push(step)
  }

  (camera_change, bend_change) = match unknowns {
    :everything => {
      // The camera is eliminated in turn, which leaves one equation for the bend.
      inverse = try camera_matrix.inverse()
      (alone, per_bend) = (inverse.apply(camera_pull), inverse.apply(camera_bend))
      wanted = (bend_pull - camera_bend.dot(alone)) / (bend_bend - camera_bend.dot(per_bend))
      change = wanted.clamp(-max_bend_step, max_bend_step)
      (alone - per_bend * change, change)
    }
    :camera_and_poses => ((try camera_matrix.inverse()).apply(camera_pull), 0.0)
    :poses_only => (Vec4.zero<F64>(), 0.0)
  }

  var next = solution
  next.lens.strength += bend_change
  next.camera.stretch += camera_change.x
  next.camera.shear += camera_change.y
  next.camera.perspective += camera_change.zw()
  for panel, step in pose_steps {
    change = step.alone - step.per_camera.apply(camera_change) - step.per_bend * bend_change
    edit pose = next.poses[panel]
    pose.tilt += change.x
    pose.scale += change.y
    pose.centre += change.zw()
  }

  next
}
