// The wall as the installer describes it: a grid of identical panels, and the source that feeds it.
import json { Json }

// These ranges are far beyond any real wall, and keep the exact arithmetic from overflowing.
pub type PanelCount = Int where 1 <= it <= 256
pub type PanelPixels = Int where 16 <= it <= 100_000
pub type SourcePixels = Int where 1 <= it <= 1_000_000
pub type Millimetres = Decimal(3)
pub type BezelWidth = Millimetres where 0 <= it <= 10_000
pub type PictureWidth = Millimetres where 1 <= it <= 100_000

pub data Frame { width: SourcePixels, height: SourcePixels }
pub data Resolution { width: PanelPixels, height: PanelPixels }
pub data Bezels { left: BezelWidth, right: BezelWidth, top: BezelWidth, bottom: BezelWidth }

pub data Wall {
  source: Frame,
  rows: PanelCount,
  columns: PanelCount,
  panel: Resolution,
  picture_width_mm: PictureWidth,  // of one panel's lit area, which gives the size of a pixel
  bezel_mm: Bezels,
}

pub Wall is Json

pub fn Wall.parse(text: [u8]) -> Wall { json.decode_strict<Wall>(text) }

// Panels are numbered from 0, in reading order as seen from the front.
pub fn Wall.panel_count(self) -> Int { @rows * @columns }

pub fn Wall.row_of(self, panel: Int) -> Int { panel / @columns }

pub fn Wall.column_of(self, panel: Int) -> Int { panel % @columns }

// The name that the installer sees, such as r1c2 for the second panel of the top row.
pub fn Wall.panel_name(self, panel: Int) -> Text { "r{@row_of(panel) + 1}c{@column_of(panel) + 1}" }

pub fn Wall.panels_by_name(self) -> Map<Text, Int> {
  claim every name, panel in result { 0 <= panel < @panel_count() and @panel_name(panel) == name }

  var panels = Map<Text, Int>()
  for panel in 0..@panel_count() { panels[@panel_name(panel)] = panel }
  panels
}
