// The dots file, where the installer enters each dot's position in the photo.
import csv
import system
import vectors { Vec2, vec2 }
import ./lens { PhotoSize }
import ./pattern { DotNumber, dots_per_panel }
import ./wall { Wall }

// Four dots are never all on one line of the pattern, and are the fewest that show perspective.
pub const min_dots = 4

// Far beyond any photo, and small enough to square safely.
const max_coordinate = 1e9

// `at` is in photo pixels.
pub data Dot { number: DotNumber, at: Vec2<F64> }
pub type PanelDots = List<Dot> where it.size >= min_dots

pub type DotsError { pub message: Text }

DotsError is Shown {
  fn text(self) -> LogLine { system.unquoted_line(@message) }
}

data Row { panel: Text, dot: DotNumber, x: F64?, y: F64? }
Row is csv.Csv

// A file with a row for every dot, for the installer to fill in.
pub fn blank_form(wall: Wall) -> Text {
  var form = "panel,dot,x,y\n"
  for panel in 0..wall.panel_count() {
    for dot in 1..=dots_per_panel { form.add("{wall.panel_name(panel)},{dot},,\n") }
  }

  form
}

fn error_at(line: Int, reason: Str) -> DotsError { DotsError { message: "line {line}: {reason}" } }

// Returns none for a dot that was left blank, as one that's hidden in the photo may be.
fn Row.position(self, line: Int, photo: PhotoSize?) -> Vec2<F64>? {
  if @x is none and @y is none { return none }
  (some(x), some(y)) = (@x, @y) else fail error_at(line, "a dot needs both x and y, or neither")
  if photo is some(size) and not size.holds(vec2(x, y)) {
    fail error_at(line, "dot {@dot} of {@panel.lower_ascii()} is outside the {size} photo")
  }

  if not (x.abs() <= max_coordinate and y.abs() <= max_coordinate) {
    fail error_at(line, "x and y must be between -{max_coordinate} and {max_coordinate}")
  }

  vec2(x, y)
}

// A spreadsheet saves an empty row as a line of commas. The reader skips a blank line, wherever it
// is, and still counts it.
fn with_empty_rows_blank(text: Str) -> Text {
  var kept = ""
  for line in text.trim_prefix("\u{feff}").lines() {
    if not line.split(',').all(cell => cell.trim() is "" | `""`) { kept.add(line) }
    kept.add("\n")
  }

  kept
}

// Returns each panel's dots. Panels and dots are in reading order, whatever the file's order.
pub fn parse(wall: Wall, text: Str, photo: PhotoSize? = none) -> List<PanelDots> {
  panels_by_name = wall.panels_by_name()
  rows = with_empty_rows_blank(text)
  var seen = List.filled(wall.panel_count(), List<Dot>()), reader = csv.named_reader(rows, ',')
  reader.rename_columns(name => name.trim().lower_ascii())
  while reader.next() {
    row = reader.decode<Row>(csv.RecordOptions { trim_cells: true })
    panel = panels_by_name.get(row.panel.lower_ascii())
      else fail error_at(reader.line, "this wall has no panel \"{row.panel}\"")
    at = row.position(reader.line, photo) else continue
    if seen[panel].any(dot => dot.number == row.dot) {
      fail error_at(reader.line, "dot {row.dot} of {row.panel} is given twice")
    }

    seen[panel].push(Dot { number: row.dot, at })
  }

  var panels = List<PanelDots>()
  for panel, dots in seen {
    if dots.size < min_dots {
      name = wall.panel_name(panel)
      fail DotsError { message: "{name} needs at least {min_dots} dots, but has {dots.size}" }
    }

    panels.push(dots.sorted_by(dot => dot.number))
  }

  panels
}
