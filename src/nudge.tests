import ./samples { sample_wall }

fn nudge_of(name: Str, right: Step, down: Step) -> Nudge {
  Nudge { name, move: Move { right, down } }
}

expect Nudge.read("r1c2:3,-2") == nudge_of("r1c2", 3, -2)
expect Nudge.read("R12C3:+1000,-1000") == nudge_of("r12c3", 1000, -1000)
expect Nudge.read("r1c1:-0,+0") == nudge_of("r1c1", 0, 0)

test "a nudge in any other form isn't read" {
  for text in [
    "", "r1c2", "r1c2:", "r1c2:3", ":3,2", "3,2", "r1c2=3,2", "r1c2:3,2,1", "r1c2::3,2",
  ] {
    expect Nudge.read(text) is none
  }

  for step in [
    "", "+", "-", "1001", "-1001", "1.5", "1.0", "1e2", "0x1", "1_0", " 1", "1 ", "+-1", "--1",
    "1px", "18446744073709551617",
  ] {
    expect Nudge.read("r1c2:{step},0") is none and Nudge.read("r1c2:0,{step}") is none
  }
}

test "nudges are put in reading order, and one of 0,0 is kept" {
  expect by_panel(sample_wall(2, 3), [nudge_of("r2c1", 4, 1), nudge_of("r1c2", 0, 0)])
    == [none, Move { right: 0, down: 0 }, none, Move { right: 4, down: 1 }, none, none]
}

test "a panel that the wall doesn't have is refused" {
  name = each("r3c1", "r1c4", "r0c1", "r2c0", "r01c1", "r99999999999999999999c1", "left")
  expect by_panel(sample_wall(2, 3), [nudge_of(name, 0, 0)]) fails :unknown(name)
}

test "the same panel twice is refused, even with the same move or with 0,0" {
  nudges = [nudge_of("r2c1", each(0, 1), 0), nudge_of("r1c1", 0, 1), nudge_of("r2c1", 1, 0)]
  expect by_panel(sample_wall(2, 3), nudges) fails :repeated("r2c1")
}

// A row of three above a row of three, with gaps and margins of 2.
const source = Frame { width: 20, height: 12 }

const crops = List.filled_by(6, panel => Rect {
  x: 2 + 6 * (panel % 3),
  y: 2 + 5 * (panel / 3),
  width: 4,
  height: 3,
})

fn corners_after(nudges: [Nudge]) -> List<(Int, Int)> {
  apply(crops, by_panel(sample_wall(2, 3), nudges), source).map(crop => (crop.x, crop.y))
}

test "a crop may touch the source's edge, but not cross it" {
  expect corners_after([nudge_of("r1c1", -2, -2), nudge_of("r2c3", 2, 2)])
    == [(0, 0), (8, 2), (14, 2), (2, 7), (8, 7), (16, 9)]
  expect corners_after([nudge_of("r1c1", -3, 0)]) fails :outside(0)
  expect corners_after([nudge_of("r1c2", 0, -3)]) fails :outside(1)
  expect corners_after([nudge_of("r1c3", 3, 0)]) fails :outside(2)
  expect corners_after([nudge_of("r2c1", 0, 3)]) fails :outside(3)
}

test "crops may touch, but not overlap, even corner to corner or past a neighbour" {
  expect corners_after([nudge_of("r1c2", -2, 2)])[1] == (6, 4)
  expect corners_after([nudge_of("r1c2", -3, 0)]) fails :overlap(0, 1)
  expect corners_after([nudge_of("r1c1", 2, 2), nudge_of("r2c2", -1, -1)]) fails :overlap(0, 4)
  expect corners_after([nudge_of("r1c1", 12, 0)]) fails :overlap(0, 2)
}

test "a crop may take the room that another leaves" {
  expect corners_after([nudge_of("r1c1", 4, 0), nudge_of("r1c2", 2, 0)])[..2] == [(6, 2), (10, 2)]
  expect corners_after([nudge_of("r1c1", 6, 0), nudge_of("r1c2", -6, 0)])[..2] == [(8, 2), (2, 2)]
}

type SmallStep = Int where -3 <= it <= 3

test "nudges are refused just when painting the crops would go outside or paint a pixel twice" (
  steps: [(SmallStep, SmallStep)?; 6],
) {
  var expected = crops, moves = List<Move?>(), painted = Set<(Int, Int)>()
  for panel, edit crop in expected {
    moves.push(steps[panel].map(((right, down)) => Move { right, down }))
    (right, down) = steps[panel] else (0, 0)
    crop.x += right
    crop.y += down
    for x in crop.x..crop.x + 4 {
      for y in crop.y..crop.y + 3 {
        if 0 <= x < 20 and 0 <= y < 12 { painted.add((x, y)) }
      }
    }
  }

  if painted.size == 6 * 4 * 3 {
    expect apply(crops, moves, source) == expected
  } else {
    expect apply(crops, moves, source) fails NoRoom(_)
  }
}
