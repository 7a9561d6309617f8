// Takes photos of a wall with a pinhole camera, using none of the program's geometry.
import math { tau }
import random
import vectors { Vec2, vec2 }
import ./dots { Dot, PanelDots }
import ./lens { PhotoSize }
import ./wall { Wall }

// How a panel really hangs. The tilt is in degrees, and the offset in panel pixels. A picture
// that's out of shape has a `stretch` across and down, and `swing` turns it out of the wall's
// plane.
pub data Hang {
  tilt: F64 = 0.0,
  scale: F64 = 1.0,
  x: F64 = 0.0,
  y: F64 = 0.0,
  stretch: Vec2<F64> = vec2(1.0, 1.0),
  swing: F64 = 0.0,
}

// How far the photographer is to one side and above, and how the camera is rolled, in degrees. The
// distance from the wall's middle is in lengths of its longer side.
pub data View { side: F64 = 0.0, above: F64 = 0.0, roll: F64 = 0.0, distance: F64 = 1.2 }

pub const from_the_side = View { side: 25.0, above: -10.0, roll: 4.0 }

// Whole degrees, for a view that a test draws.
pub type Slant = Int where -50 <= it <= 50
pub type Roll = Int where -180 <= it <= 180

pub fn hung_true(wall: Wall) -> List<Hang> { List.filled(wall.panel_count(), Hang {}) }

fn turn(x: F64, y: F64, degrees: F64) -> (F64, F64) {
  angle = degrees.to_radians()
  (x * angle.cos() - y * angle.sin(), x * angle.sin() + y * angle.cos())
}

// From one panel's centre to the next, across and down, in panel pixels.
fn pitch(wall: Wall) -> (F64, F64) {
  pixel_mm = F64(wall.picture_width_mm) / F64(wall.panel.width)
  bezel = wall.bezel_mm
  (
    F64(wall.panel.width) + (F64(bezel.left) + F64(bezel.right)) / pixel_mm,
    F64(wall.panel.height) + (F64(bezel.top) + F64(bezel.bottom)) / pixel_mm,
  )
}

// The pattern's dots are on whole pixels, 1, 4 and 7 eighths of the way along a side.
fn from_middle(side: Int, step: Int) -> F64 { F64(side * (1 + 3 * step) / 8) - F64(side) / 2.0 }

// How many panel pixels one pixel of the photo covers. The wall's longer side fills about 4,000.
pub fn photo_pixel(wall: Wall) -> F64 {
  (across, down) = pitch(wall)
  max(across * F64(wall.columns), down * F64(wall.rows)) / 4000.0
}

pub fn photograph(wall: Wall, hangs: [Hang], view: View) -> List<PanelDots> {
  focal_length = 4000.0 * view.distance
  distance = focal_length * photo_pixel(wall)
  (pitch_x, pitch_y) = pitch(wall)
  List.filled_by(hangs.size, panel => List.filled_by(9, index => {
    hang = hangs[panel]
    (along, behind) =
      turn(from_middle(wall.panel.width, index % 3) * hang.stretch.x, 0.0, hang.swing)
    (dx, dy) = turn(along, from_middle(wall.panel.height, index / 3) * hang.stretch.y, hang.tilt)
    x = pitch_x * (F64(panel % wall.columns) - F64(wall.columns - 1) / 2.0) + hang.x
    y = pitch_y * (F64(panel / wall.columns) - F64(wall.rows - 1) / 2.0) + hang.y
    (across, depth) = turn(x + dx * hang.scale, behind, view.side)
    (down, away) = turn(y + dy * hang.scale, depth, view.above)
    (u, v) = turn(across, down, view.roll)
    zoom = focal_length / (distance + away)
    Dot { number: index + 1, at: vec2(3000.0 + u * zoom, 2000.0 + v * zoom) }
  }))
}

// A photo from straight ahead, with one pixel for each of a panel's.
pub fn square_on(wall: Wall, hangs: [Hang]) -> List<PanelDots> {
  photograph(wall, hangs, View {})
    .map(panel => panel.map(dot => Dot { ..dot, at: dot.at * photo_pixel(wall) }))
}

// The dots as a person would read them, to the nearest pixel of the photo.
pub fn read_by_eye(seen: [PanelDots]) -> List<PanelDots> {
  seen.map(panel => panel.map(dot => Dot { ..dot, at: dot.at.map(F64.round) }))
}

// Each part of `mirror` is 1, or -1 to flip that way.
pub fn mirrored(seen: [PanelDots], mirror: Vec2<F64>) -> List<PanelDots> {
  seen.map(panel => panel.map(dot => Dot { ..dot, at: dot.at.times(mirror) }))
}

pub const photo_size = PhotoSize { width: 6000, height: 4000 }

// Moves a photo's wall to `place` in a photo of `photo_size`, and zooms it. Each part of `place`
// runs from -1 to 1, where the wall touches an edge, as it does at a `zoom` of 1.
pub fn framed(seen: [PanelDots], zoom: F64, place: Vec2<F64>) -> List<PanelDots> {
  var low = seen[0][0].at, high = seen[0][0].at
  for panel in seen {
    for dot in panel { (low, high) = (low.min(dot.at), high.max(dot.at)) }
  }

  // The margin leaves room for the strongest pincushion.
  photo = vec2(F64(photo_size.width), F64(photo_size.height))
  room = photo * 0.9
  factor = zoom * min(room.x / (high.x - low.x), room.y / (high.y - low.y))
  middle = (photo + (room - (high - low) * factor).times(place)) / 2.0
  seen.map(panel => panel.map(dot => Dot {
    ..dot,
    at: middle + (dot.at - (low + high) / 2.0) * factor,
  }))
}

// Bends a photo of `photo_size`, as README.md defines it.
pub fn through_lens(seen: [PanelDots], percent: F64) -> List<PanelDots> {
  (width, height) = (F64(photo_size.width), F64(photo_size.height))
  half_diagonal = (width * width + height * height).sqrt() / 2.0
  seen.map(panel => panel.map(dot => {
    (x, y) = (dot.at.x - width / 2.0, dot.at.y - height / 2.0)
    (r, angle) = ((x * x + y * y).sqrt(), y.atan2(x))
    bent = r * (1.0 + percent / 100.0 * (r / half_diagonal).powi(2))
    Dot { ..dot, at: vec2(width / 2.0 + bent * angle.cos(), height / 2.0 + bent * angle.sin()) }
  }))
}

// Panels that are each up to 4 pixels out of place.
pub fn shifted(wall: Wall, edit rng: random.Rng) -> List<Hang> {
  List.filled_by(wall.panel_count(), _ => Hang {
    x: rng.float() * 8.0 - 4.0,
    y: rng.float() * 8.0 - 4.0,
  })
}

// A photo as an installer would take it, with the wall filling most of `photo_size`.
pub fn usual_photo(wall: Wall, hangs: [Hang], edit rng: random.Rng) -> List<PanelDots> {
  view = View {
    side: rng.float() * 70.0 - 35.0,
    above: rng.float() * 24.0 - 12.0,
    roll: rng.float() * 10.0 - 5.0,
  }

  framed(photograph(wall, hangs, view), 0.7 + 0.25 * rng.float(), Vec2.zero())
}

// A perfect lens's photo from anywhere, turned and perhaps mirrored, with the wall anywhere in it.
pub fn any_photo(wall: Wall, hangs: [Hang], zoom: F64, edit rng: random.Rng) -> List<PanelDots> {
  view = View {
    side: rng.float() * 100.0 - 50.0,
    above: rng.float() * 100.0 - 50.0,
    roll: rng.float() * 360.0,
  }

  mirror = vec2(1.0, if rng.below(2) == 0 { 1.0 } else { -1.0 })
  seen = mirrored(photograph(wall, hangs, view), mirror)
  framed(seen, zoom, vec2(rng.float() * 2.0 - 1.0, rng.float() * 2.0 - 1.0))
}

// Dots are listed by their numbers, in one word.
pub const all_nine = "123456789"
pub const corners = "1379"
pub const corners_and_middle = "13579"

pub fn keep_dots(edit panel: PanelDots, entered: Str) {
  panel = panel.filter(dot => entered.contains("{dot.number}"))
}

pub fn keep_dots_of_all(edit seen: [PanelDots], entered: Str) {
  for edit panel in seen { keep_dots(edit panel, entered) }
}

// Keeps any `count` of each panel's dots.
pub fn some_dots(seen: [PanelDots], count: Int, edit rng: random.Rng) -> List<PanelDots> {
  seen.map(panel => rng.sample(panel, count).sorted_by(dot => dot.number))
}

// Moves one dot by 20 to 200 pixels, in any direction.
pub fn mistype(edit dot: Dot, edit rng: random.Rng) {
  (slip, angle) = (20.0 * (10.0).pow(rng.float()), rng.float() * tau)
  dot.at += vec2(angle.cos(), angle.sin()) * slip
}
