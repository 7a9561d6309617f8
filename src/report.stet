// What the commands print.
import unicode
import ./faults { Fault }
import ./fit { PanelFit }
import ./layout { Layout, NoLayout, Rect }
import ./lens { BendPercent, Correction }
import ./nudge { Move, NoRoom }
import ./wall { Wall }

pub fn crops_csv(wall: Wall, crops: [Rect]) -> Text {
  var csv = "panel,x,y,width,height\n"
  for panel, crop in crops {
    csv.add("{wall.panel_name(panel)},{crop.x},{crop.y},{crop.width},{crop.height}\n")
  }

  csv
}

// Like `to_fixed`, but never gives -0.00.
fn fixed(value: F64, places: u8) -> Text {
  text = value.to_fixed(places)
  if text.to_float() == 0.0 { text.trim_prefix("-") } else { text }
}

pub fn fit_table(wall: Wall, fits: [PanelFit]) -> Text {
  var rows: List<List<Text>> = [
    ["panel", "tilt (deg)", "right (px)", "down (px)", "scale", "miss (photo px)"],
  ]
  for panel, fit in fits {
    rows.push([
      wall.panel_name(panel),
      fixed(fit.tilt_degrees, 2),
      fixed(F64(fit.offset.x), 2),
      fixed(F64(fit.offset.y), 2),
      fixed(fit.scale, 4),
      fixed(fit.worst_miss, 1),
    ])
  }

  unicode.format_table(rows, [:left, :right, :right, :right, :right, :right]).trim_end()
}

// Returns none if the lens wasn't corrected for.
pub fn bend_line(bend: BendPercent, correction: Correction) -> Text? {
  match correction {
    :uncorrected => none
    :given(_, _) => "lens bend {bend}% (given)"
    :measured(_) => "lens bend {bend}% (measured)"
  }
}

fn describe(fault: Fault, fit: PanelFit) -> Text {
  match fault {
    :stray_dot => "dot {fit.worst_dot} is {fixed(fit.worst_miss, 1)} photo px from its fitted place"
    :tilted => "it's tilted by {fixed(fit.tilt_degrees, 2)} degrees"
    :wrong_size => "it's {fixed(fit.scale * 100.0, 1)}% of the usual size"
    :out_of_place => "it's far from its place in the grid"
  }
}

// Returns a line for each panel whose fit is poor.
pub fn poor_fits(wall: Wall, fits: [PanelFit], tolerance: F64) -> List<Text> {
  claim result.size == fits.count(fit => faults.is_poor(fit, wall.panel, tolerance))

  var lines = List<Text>()
  for panel, fit in fits {
    var remarks = faults.faults_of(fit, wall.panel, tolerance).map(fault => describe(fault, fit))
    if faults.is_set_aside(fit, wall.panel, tolerance) {
      remarks.push("its rectangle is put in line with its row and column")
    }

    if not remarks.is_empty() {
      lines.push("poor fit: {wall.panel_name(panel)}: {remarks.join("; ")}")
    }
  }

  lines
}

pub fn layout_summary(layout: Layout) -> Text {
  grid = layout.grid
  "scale {layout.scale.text().without_trailing_zeros()}: crops of {grid.width}x{grid.height}, "
    + "bezels hide {grid.gap_x} px between columns and {grid.gap_y} px between rows"
}

// Returns a line for each panel that has a nudge.
pub fn nudge_lines(wall: Wall, moves: [Move?]) -> List<Text> {
  var lines = List<Text>()
  for panel, move in moves {
    if move is some(steps) { lines.push("nudged {wall.panel_name(panel)} by {steps}") }
  }

  lines
}

pub fn explain(wall: Wall, problem: NoLayout) -> Text {
  match problem {
    :empty_crops => "the scale or the source is too small to give each panel a pixel"
    :too_large(width, height) => "at this scale the wall needs a source of {width}x{height}, "
      + "but it's {wall.source.width}x{wall.source.height}"
    :overlap(first, second) => "{wall.panel_name(first)} and {wall.panel_name(second)} would "
      + "show the same pixels: check their dots, or leave out the dots file for an even grid"
  }
}

pub fn explain_no_room(wall: Wall, problem: NoRoom) -> Text {
  match problem {
    :outside(panel) => "{wall.panel_name(panel)} would be nudged outside the source: "
      + "nudge it less, or make room with a smaller --scale"
    :overlap(first, second) => "{wall.panel_name(first)} and {wall.panel_name(second)} would "
      + "show the same pixels once nudged: nudge less, or move them both"
  }
}
