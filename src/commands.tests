// What the tests of whole commands share: the files that go in, and the text that should come out.
import vectors { vec2 }
import server/scenarios { CommandResult, run_command, write_file }
import ./dots { PanelDots }
import ./photos { Hang, View, framed, photograph, through_lens }
import ./wall { Wall }

pub fn refused(message: Str) -> CommandResult {
  CommandResult { exit_code: 2, stderr: "bezelmap: {message}\n" }
}

// What's printed for `sample_wall(2, 2)` at a scale of 1, if it hangs true.
pub const even_crops = """
  panel,x,y,width,height
  r1c1,1915,1072,1920,1080
  r1c2,3845,1072,1920,1080
  r2c1,1915,2167,1920,1080
  r2c2,3845,2167,1920,1080

  """

pub const summary =
  "scale 1: crops of 1920x1080, bezels hide 10 px between columns and 15 px between rows\n"

pub fn photo_of(wall: Wall, hangs: [Hang]) -> List<PanelDots> {
  photograph(wall, hangs, View { side: -20.0, above: 8.0, roll: 3.0 })
}

// A 6000x4000 photo.
pub fn bent_photo_of(wall: Wall, hangs: [Hang], bend: F64) -> List<PanelDots> {
  through_lens(framed(photo_of(wall, hangs), 0.9, vec2(0.5, -0.5)), bend)
}

// The files and the names are spelled out here, so that the program's own code has no say in them.
pub fn name_of(wall: Wall, panel: Int) -> Text {
  "r{panel / wall.columns + 1}c{panel % wall.columns + 1}"
}

pub fn write_inputs(wall: Wall, seen: [PanelDots]) {
  Wall { source, rows, columns, panel: size, picture_width_mm, bezel_mm: bezel } = wall
  write_file(
    "wall.json",
    """
      \{
        "source": \{"width": {source.width}, "height": {source.height}},
        "rows": {rows},
        "columns": {columns},
        "panel": \{"width": {size.width}, "height": {size.height}},
        "picture_width_mm": {picture_width_mm},
        "bezel_mm":
          \{"left": {bezel.left}, "right": {bezel.right}, "top": {bezel.top}, "bottom": {bezel.bottom}}
      }
      """,
  )

  var form = "panel,dot,x,y\n"
  for panel, panel_dots in seen {
    for dot in panel_dots {
      form.add("{name_of(wall, panel)},{dot.number},{dot.at.x},{dot.at.y}\n")
    }
  }

  write_file("dots.csv", form)
}

// Crops at a scale of 1.
pub fn crop_from(wall: Wall, seen: [PanelDots], options: Str = "") -> CommandResult {
  write_inputs(wall, seen)
  run_command("crop wall.json dots.csv --scale 1 {options}")
}

// What's printed at a scale of 1, for crops with these left and top edges.
pub fn crops_at(wall: Wall, xs: [Int], ys: [Int]) -> Text {
  var csv = "panel,x,y,width,height\n"
  for panel, x in xs {
    csv.add("{name_of(wall, panel)},{x},{ys[panel]},{wall.panel.width},{wall.panel.height}\n")
  }

  csv
}

pub const put_in_line = "; its rectangle is put in line with its row and column"

pub fn poor_lines(result: CommandResult) -> List<Text> {
  result.stderr.lines().filter(line => line.starts_with("poor fit")).map(line => Text(line))
}

// The sample wall's crops at a scale of 1, if its panels are moved by these whole pixels.
pub fn centred_crops(wall: Wall, moves: [(Int, Int)]) -> Text {
  xs = List.filled_by(moves.size, panel => 1930 * (panel % wall.columns) + moves[panel].0)
  ys = List.filled_by(moves.size, panel => 1095 * (panel / wall.columns) + moves[panel].1)
  (across, downward) = (xs.sorted(), ys.sorted())
  left = (7680 - 1920 - across[0] - across[xs.size - 1]) / 2
  top = (4320 - 1080 - downward[0] - downward[ys.size - 1]) / 2
  crops_at(wall, xs.map(x => left + x), ys.map(y => top + y))
}

// Rows or columns that fit in the sample wall's source at a scale of 1.
pub type Count = Int where 2 <= it <= 3

// Whole pixels, too few to close one of its seams.
pub type SmallDrift = Int where -4 <= it <= 4
