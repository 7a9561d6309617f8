// What the tests of several modules share.
import ./wall { Bezels, Frame, PanelCount, Resolution, Wall }

// Full HD panels whose pixels are 0.5 mm wide. The seams hide 10.4 pixels between columns, and
// 14.6 between rows.
pub fn sample_wall(rows: PanelCount, columns: PanelCount) -> Wall {
  Wall {
    source: Frame { width: 7680, height: 4320 },
    rows,
    columns,
    panel: Resolution { width: 1920, height: 1080 },
    picture_width_mm: 960,
    bezel_mm: Bezels { left: 2.5, right: 2.7, top: 2.3, bottom: 5 },
  }
}

// Walls on which the camera could bend to suit one mistake.
const small_shapes = [(1, 2), (2, 1), (1, 3), (1, 4), (2, 2), (1, 6), (1, 12)]
pub type SmallShape = Int where 0 <= it < small_shapes.size

pub fn small_wall(shape: SmallShape) -> Wall {
  sample_wall(small_shapes[shape].0, small_shapes[shape].1)
}

// How many dots a panel has, if it has one to spare.
pub type DotCount = Int where 5 <= it <= 9

// The file for `sample_wall(2, 2)`.
pub const sample_wall_json = """
  \{
    "source": \{"width": 7680, "height": 4320},
    "rows": 2,
    "columns": 2,
    "panel": \{"width": 1920, "height": 1080},
    "picture_width_mm": 960,
    "bezel_mm": \{"left": 2.5, "right": 2.7, "top": 2.3, "bottom": 5}
  }
  """
