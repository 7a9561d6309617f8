// A lens that bends straight lines, by moving each point along the line from the photo's middle.
import vectors { Vec2, vec2 }
import extra/dual { Elementary }

pub type PhotoPixels = Int where 1 <= it <= 1_000_000
pub data PhotoSize { width: PhotoPixels, height: PhotoPixels }

PhotoSize is Shown {
  fn text(self) -> Text { "{@width}x{@height}" }
}

pub PhotoSize is FromText {
  misfit = "must be WIDTHxHEIGHT, in whole pixels from 1 to 1,000,000"

  fn read(text: Str) -> PhotoSize? {
    (width, some(height)) = text.cut('x') else return none
    PhotoSize {
      width: try PhotoPixels.of(try width.parse_digits(10)),
      height: try PhotoPixels.of(try height.parse_digits(10)),
    }
  }
}

// The edges count as inside.
pub fn PhotoSize.holds(self, point: Vec2<F64>) -> Bool {
  0.0 <= point.x <= F64(@width) and 0.0 <= point.y <= F64(@height)
}

pub fn PhotoSize.middle(self) -> Vec2<F64> { vec2(F64(@width), F64(@height)) / 2.0 }

// A bend as it's given and reported. A barrel is negative.
pub type BendPercent = Decimal(2)
pub const max_bend: BendPercent = 10
pub type Bend = BendPercent where -max_bend <= it <= max_bend

// The fewest dots, over the whole wall, that a bend may be measured from.
pub const min_dots_to_measure = 9

// What the installer has said about the lens.
pub type Correction = uncorrected | given(PhotoSize, Bend) | measured(PhotoSize)

// README.md's formula, followed by a zoom that leaves the wall where it is. The poses take up the
// zoom. Without it, the least change of bend would carry a small wall near the photo's edge many
// times its own width, and the solver would lose it.
//
// A point's reach is its squared distance from `middle`, in units of `radius`. It moves outward by
// a share of `strength * (reach - pivot)`, so one whose reach is `pivot` stays put.
pub data Lens<T: Elementary> { middle: Vec2<T>, radius: T, pivot: T, strength: T }

pub const perfect: Lens<F64> = Lens {
  middle: vec2(0.0, 0.0),
  radius: 1.0,
  pivot: 0.0,
  strength: 0.0,
}

// Newton's method doubles the correct digits at each step, so this is plenty.
const newton_steps = 8

// How far out a point was before it was bent, as a share of how far out it's seen. `bend` is 0.01
// for 1%. Returns none for a point that's further out than a strong barrel puts any.
fn unbent_share(bend: F64, reach: F64) -> F64? {
  cubic = bend * reach
  if cubic <= -4.0 / 27.0 { return none }
  var share = 1.0
  for _ in 0..newton_steps {
    share -= (share + cubic * share.powi(3) - 1.0) / (1.0 + 3.0 * cubic * share.powi(2))
  }

  share
}

// Returns the lens of a photo whose middle is at `middle`, with the wall at the origin. `radius` is
// half of the photo's diagonal.
pub fn with_bend(bend: Bend, middle: Vec2<F64>, radius: F64) -> Lens<F64> {
  // Wrong dots can put the wall outside the photo, where there may be no undoing a bend.
  pivot = min(middle.length_squared() / (radius * radius), 1.0)
  share = unbent_share(F64(bend) / 100.0, pivot)
    else panic("a bend of 10% is undone anywhere in the photo")
  Lens { middle, radius, pivot, strength: F64(bend) / 100.0 * share.powi(3) }
}

fn Lens.reach<T: Elementary>(self, point: Vec2<T>) -> T {
  (point - @middle).length_squared() / (@radius * @radius)
}

fn Lens.zoom<T: Elementary>(self) -> T { 1.0 - @strength * @pivot }

// The bend in README.md's formula, where 0.01 is 1%.
pub fn Lens.bend<T: Elementary>(self) -> T { @strength / @zoom().powi(3) }

// Returns how far a point moves for each unit of strength.
pub fn Lens.sway<T: Elementary>(self, point: Vec2<T>) -> Vec2<T> {
  (point - @middle) * (@reach(point) - @pivot)
}

// Returns where a point appears, given where a perfect lens would put it.
pub fn Lens.bent<T: Elementary>(self, point: Vec2<T>) -> Vec2<T> {
  if @strength == 0.0 { point } else { point + @sway(point) * @strength }
}

// Undoes `bent`, if the lens can have put a point there.
pub fn straightened(lens: Lens<F64>, seen: Vec2<F64>) -> Vec2<F64>? {
  if lens.strength == 0.0 { return seen }
  share = try unbent_share(lens.bend(), lens.reach(seen))
  lens.middle + (seen - lens.middle) * (share / lens.zoom())
}
