// Takes photos of a `sample_wall` with a pinhole camera, using none of the program's geometry.
import vectors { vec2 }
import ./dots { Dot, PanelDots }
import ./wall { Wall }

// How a panel really hangs. The tilt is in degrees, and the offset in panel pixels.
pub data Hang { tilt: F64 = 0.0, scale: F64 = 1.0, x: F64 = 0.0, y: F64 = 0.0 }

// How far the photographer is to one side and above, and how the camera is rolled, in degrees.
pub data View { side: F64 = 0.0, above: F64 = 0.0, roll: F64 = 0.0 }

pub fn hung_true(wall: Wall) -> List<Hang> { List.filled(wall.panel_count(), Hang {}) }

fn turn(x: F64, y: F64, degrees: F64) -> (F64, F64) {
  angle = degrees.to_radians()
  (x * angle.cos() - y * angle.sin(), x * angle.sin() + y * angle.cos())
}

// How many panel pixels one pixel of the photo covers. The wall's longer side fills about 4,000.
pub fn photo_pixel(wall: Wall) -> F64 {
  max(1930.4 * F64(wall.columns), 1094.6 * F64(wall.rows)) / 4000.0
}

pub fn photograph(wall: Wall, hangs: [Hang], view: View) -> List<PanelDots> {
  distance = 4800.0 * photo_pixel(wall)
  List.filled_by(hangs.size, panel => List.filled_by(9, index => {
    hang = hangs[panel]
    (dx, dy) = turn(720.0 * F64(index % 3 - 1), 405.0 * F64(index / 3 - 1), hang.tilt)
    x = 1930.4 * (F64(panel % wall.columns) - F64(wall.columns - 1) / 2.0) + hang.x
    y = 1094.6 * (F64(panel / wall.columns) - F64(wall.rows - 1) / 2.0) + hang.y
    (across, depth) = turn(x + dx * hang.scale, 0.0, view.side)
    (down, away) = turn(y + dy * hang.scale, depth, view.above)
    (u, v) = turn(across, down, view.roll)
    zoom = 4800.0 / (distance + away)
    Dot { number: index + 1, at: vec2(3000.0 + u * zoom, 2000.0 + v * zoom) }
  }))
}

// The dots as a person would read them, to the nearest pixel of the photo.
pub fn read_by_eye(seen: [PanelDots]) -> List<PanelDots> {
  seen.map(panel => panel.map(dot => Dot { ..dot, at: dot.at.map(F64.round) }))
}
