// Moves single panels' rectangles by hand, once the wall has been laid out.
import ./wall { Wall }

// In source pixels, whatever the scale.
pub type Step = Int where -1000 <= it <= 1000
pub data Move { right: Step, down: Step }

// One use of --nudge. The panel's name is in lower case, and may not be one of the wall's.
pub data Nudge { name: Text, move: Move }

pub Move is Shown {
  fn text(self) -> Text { "{@right},{@down}" }
}

Nudge is Shown {
  fn text(self) -> Text { "{@name}:{@move}" }
}

pub Nudge is FromText {
  misfit = "must be PANEL:RIGHT,DOWN, such as r1c2:3,-2, in whole pixels from -1000 to 1000"

  fn read(text: Str) -> Nudge? {
    (name, some(steps)) = text.cut(':') else return none
    (right, some(down)) = steps.cut(',') else return none
    if name.is_empty() { return none }
    Nudge {
      name: name.lower_ascii(),
      move: Move { right: try Step.of(try right.to_int()), down: try Step.of(try down.to_int()) },
    }
  }
}

pub type WrongPanel = unknown(name: Text) | repeated(name: Text)

// Returns each panel's move in reading order, with none for a panel that has no nudge.
pub fn by_panel(wall: Wall, nudges: [Nudge]) -> List<Move?> {
  var moves: List<Move?> = List.filled(wall.panel_count(), none)
  if nudges.is_empty() { return moves }
  panels = wall.panels_by_name()
  for nudge in nudges {
    panel = panels.get(nudge.name) else fail WrongPanel.unknown(nudge.name)
    if moves[panel] is not none { fail WrongPanel.repeated(nudge.name) }
    moves[panel] = nudge.move
  }

  moves
}
