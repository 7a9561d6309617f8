// The model that the fit adjusts: where each panel hangs, and how the camera distorts the wall.
import vectors { Vec2, vec2, vec3 }
import extra/dual { Elementary }
import extra/space { Mat3 }
import ./lens { Lens, straightened }
import ./median { median_point }

// A dot's known place, measured from its panel's centre, and where it was seen.
pub data Sighting { on_panel: Vec2<F64>, in_photo: Vec2<F64> }

// Where a panel would be in a photo that was taken square on. The tilt is clockwise, in radians.
pub data Pose<T: Elementary> { tilt: T, scale: T, centre: Vec2<T> }

// What standing off to one side does to the photo. Any view of a flat wall is a turn, a zoom and a
// move followed by one of these, and the poses take up the first three.
pub data Camera<T: Elementary> { stretch: T, shear: T, perspective: Vec2<T> }

pub fn square_on() -> Camera<F64> {
  Camera { stretch: 0.0, shear: 0.0, perspective: Vec2.zero() }
}

pub fn Pose.transform<T: Elementary>(self) -> Mat3<T> {
  Mat3.affine_2d(vec2(@scale, @scale), space.direction(@tilt), @centre)
}

fn Camera.transform<T: Elementary>(self) -> Mat3<T> {
  Mat3 {
    x: vec3(1.0 + @stretch, @shear, @perspective.x),
    y: vec3(@shear, 1.0 - @stretch, @perspective.y),
    z: vec3(0.0, 0.0, 1.0),
  }
}

// Returns where a point of a panel appears in the photo, or none if it's on the horizon.
pub fn Camera.locate<T: Elementary>(self, pose: Pose<T>, on_panel: Vec2<T>) -> Vec2<T>? {
  @transform().times(pose.transform()).project(on_panel)
}

// Returns where a point of the photo would be in one that was taken square on, if anywhere.
pub fn Camera.straighten<T: Elementary>(self, in_photo: Vec2<T>) -> Vec2<T>? {
  (try @transform().inverse()).project(in_photo)
}

// Returns the dots as a perfect lens would show them, for a first guess. One that `lens` can't have
// put there is left where it is.
pub fn without_bend(sightings: [Sighting], lens: Lens<F64>) -> List<Sighting> {
  sightings.map(dot => Sighting {
    ..dot,
    in_photo: straightened(lens, dot.in_photo) else dot.in_photo,
  })
}

// Whether most triangles of these dots go round the other way in the photo than on their panels.
// Each votes with its area on the panel, so three dots in a line have no say, and a typo no extra.
pub fn is_mirrored(panels: [List<Sighting>]) -> Bool {
  var balance = 0.0
  for dots in panels {
    for index in 2..dots.size {
      (a, b, c) = (dots[index - 2], dots[index - 1], dots[index])
      known = (b.on_panel - a.on_panel).cross(c.on_panel - a.on_panel)
      seen = (b.in_photo - a.in_photo).cross(c.in_photo - a.in_photo)
      balance += if seen < 0.0 { -known } else { known }
    }
  }

  balance < 0.0
}

// Estimates a pose as if the camera were square on. Each pair of dots suggests a tilt and a scale,
// and the median outvotes a dot that was mistyped.
pub fn rough_pose(sightings: [Sighting]) -> Pose<F64> {
  require sightings.size >= 2

  var axes = List<Vec2<F64>>()
  for index, first in sightings {
    for second in sightings[..index] {
      known = first.on_panel - second.on_panel
      seen = first.in_photo - second.in_photo
      axes.push(vec2(known.dot(seen), known.cross(seen)) / known.length_squared())
    }
  }

  axis = median_point(axes)
  centre = median_point(sightings.map(dot => dot.in_photo - dot.on_panel.rotate(axis)))
  Pose { tilt: space.angle_of(axis), scale: axis.length(), centre }
}

// Estimates a pose, given a camera and a lens.
pub fn starting_pose(camera: Camera<F64>, lens: Lens<F64>, sightings: [Sighting]) -> Pose<F64> {
  // A dot on the horizon is left where it is, since this is only a place to start from.
  straightened = without_bend(sightings, lens)
    .map(dot => Sighting { ..dot, in_photo: camera.straighten(dot.in_photo) else dot.in_photo })

  rough_pose(straightened)
}
