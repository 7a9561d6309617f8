// What the commands print.
import ./layout { Layout, NoLayout }
import ./wall { Wall }

pub fn crops_csv(wall: Wall, layout: Layout) -> Text {
  var csv = "panel,x,y,width,height\n"
  for panel, crop in layout.crops {
    csv.add("{wall.panel_name(panel)},{crop.x},{crop.y},{crop.width},{crop.height}\n")
  }

  csv
}

pub fn layout_summary(layout: Layout) -> Text {
  grid = layout.grid
  "scale {layout.scale.text().without_trailing_zeros()}: crops of {grid.width}x{grid.height}, "
    + "bezels hide {grid.gap_x} px between columns and {grid.gap_y} px between rows"
}

pub fn explain(wall: Wall, problem: NoLayout) -> Text {
  match problem {
    :empty_crops => "the scale or the source is too small to give each panel a pixel"
    :too_large(width, height) => "at this scale the wall needs a source of {width}x{height}, "
      + "but it's {wall.source.width}x{wall.source.height}"
    :overlap(first, second) => "{wall.panel_name(first)} and {wall.panel_name(second)} would "
      + "show the same pixels: check their dots, or leave out the dots file for an even grid"
  }
}
