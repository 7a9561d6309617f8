// A lens that bends straight lines, by moving each point along the line from the photo's middle.
import vectors { Vec2, vec2 }
import extra/dual { Elementary }

pub type PhotoPixels = Int where 1 <= it <= 1_000_000
pub data PhotoSize { width: PhotoPixels, height: PhotoPixels }

// A bend as it's given and reported. A barrel is negative.
pub type BendPercent = Decimal(2)
pub type Bend = BendPercent where -10 <= it <= 10

// What the installer has said about the lens.
pub type Correction = uncorrected | given(PhotoSize, Bend)

// A point at `radius` from `middle` appears further out by `bend` times that, so 0.01 is 1%.
pub data Lens<T: Elementary> { middle: Vec2<T>, radius: T, bend: T }

pub const perfect: Lens<F64> = Lens { middle: vec2(0.0, 0.0), radius: 1.0, bend: 0.0 }

// Newton's method doubles the correct digits at each step, so this is plenty.
const straightening_steps = 8

fn in_photo(size: PhotoSize, percent: F64) -> Lens<F64> {
  middle = vec2(F64(size.width), F64(size.height)) / 2.0
  Lens { middle, radius: middle.length(), bend: percent / 100.0 }
}

// Returns the lens in the photo's pixels.
pub fn Correction.lens(self) -> Lens<F64> {
  match self {
    :uncorrected => perfect
    :given(size, bend) => in_photo(size, F64(bend))
  }
}

// Returns where a point appears, given where a perfect lens would put it.
pub fn Lens.bent<T: Elementary>(self, point: Vec2<T>) -> Vec2<T> {
  outward = point - @middle
  point + outward * (@bend * outward.length_squared() / (@radius * @radius))
}

// Undoes `bent`. Returns none for a point that's further out than a strong barrel puts any.
pub fn straightened(lens: Lens<F64>, seen: Vec2<F64>) -> Vec2<F64>? {
  if lens.bend == 0.0 { return seen }
  outward = seen - lens.middle
  strength = lens.bend * outward.length_squared() / (lens.radius * lens.radius)
  if strength <= -4.0 / 27.0 { return none }

  // The point was `share` times as far out, where share * (1 + strength * share^2) is 1.
  var share = 1.0
  for _ in 0..straightening_steps {
    share -= (share + strength * share.powi(3) - 1.0) / (1.0 + 3.0 * strength * share.powi(2))
  }

  lens.middle + outward * share
}
