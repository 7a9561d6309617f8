// Moves single panels' rectangles by hand, once the wall has been laid out.
import ./layout { Rect }
import ./rules
import ./wall { Frame, Wall }

// In source pixels, whatever the scale.
pub type Step = Int where -1000 <= it <= 1000
pub data Move { right: Step, down: Step }

// One use of --nudge. The panel's name is in lower case, and may not be one of the wall's.
pub data Nudge { name: Text, move: Move }

pub Move is Shown {
  fn text(self) -> Text { "{@right},{@down}" }
}

Nudge is Shown {
  fn text(self) -> Text { "{@name}:{@move}" }
}

pub Nudge is FromText {
  misfit = "must be PANEL:RIGHT,DOWN, such as r1c2:3,-2, in whole pixels from -1000 to 1000"

  fn read(text: Str) -> Nudge? {
    (name, some(steps)) = text.cut(':') else return none
    (right, some(down)) = steps.cut(',') else return none
    if name.is_empty() { return none }
    Nudge {
      name: name.lower_ascii(),
      move: Move { right: try Step.of(try right.to_int()), down: try Step.of(try down.to_int()) },
    }
  }
}

pub type WrongPanel = unknown(name: Text) | repeated(name: Text)

// Returns each panel's move in reading order, with none for a panel that has no nudge.
pub fn by_panel(wall: Wall, nudges: [Nudge]) -> List<Move?> {
  claim if succeeds { rules.are_matched(result, wall, nudges) }

  var moves: List<Move?> = List.filled(wall.panel_count(), none)
  if nudges.is_empty() { return moves }
  panels = wall.panels_by_name()
  for nudge in nudges {
    panel = panels.get(nudge.name) else fail WrongPanel.unknown(nudge.name)
    if moves[panel] is not none { fail WrongPanel.repeated(nudge.name) }
    moves[panel] = nudge.move
  }

  moves
}

pub type NoRoom =
  | outside(panel: Int)               // a panel that would reach past the source's edge
  | overlap(first: Int, second: Int)  // two panels that would share source pixels

fn moved(crop: Rect, move: Move?) -> Rect {
  steps = move else return crop
  Rect { ..crop, x: crop.x + steps.right, y: crop.y + steps.down }
}

fn is_within(crop: Rect, source: Frame) -> Bool {
  0 <= crop.x <= source.width - crop.width and 0 <= crop.y <= source.height - crop.height
}

// Moves the crops of a layout. They all move before any is checked, so one may take the room that
// another leaves. Those that stay are already inside the source, and apart from each other.
pub fn apply(crops: [Rect], moves: [Move?], source: Frame) -> List<Rect> {
  require moves.size == crops.size
  proved require rules.no_pixel_shown_twice(crops)
  proved require every crop in crops { rules.is_inside(crop, source) }
  claim if succeeds { rules.are_nudged(result, crops, moves) }
  claim if succeeds { rules.no_pixel_shown_twice(result) }
  claim if succeeds {
    every crop in result { rules.is_inside(crop, source) }
  }

  // Nudges are refused only for a reason that's true.
  claim if fails :outside(panel) { rules.is_nudged_outside(crops, moves, panel, source) }
  claim if fails :overlap(first, second) { rules.are_nudged_together(crops, moves, first, second) }
  claim never panics

  nudged = List.filled_by(crops.size, panel => moved(crops[panel], moves[panel]))
  for panel, crop in nudged {
    invariant every done in 0..panel {
      every other in 0..nudged.size {
        moves[done] is none or other == done or not nudged[done].overlaps(nudged[other])
      }
    }

    if moves[panel] is none { continue }
    if not is_within(crop, source) { fail NoRoom.outside(panel) }
    for other, other_crop in nudged {
      if other != panel and crop.overlaps(other_crop) {
        fail NoRoom.overlap(min(panel, other), max(panel, other))
      }
    }
  }

  nudged
}
