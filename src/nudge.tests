import ./samples { sample_wall }

fn nudge_of(name: Str, right: Step, down: Step) -> Nudge {
  Nudge { name, move: Move { right, down } }
}

expect Nudge.read("r1c2:3,-2") == nudge_of("r1c2", 3, -2)
expect Nudge.read("R12C3:+1000,-1000") == nudge_of("r12c3", 1000, -1000)
expect Nudge.read("r1c1:-0,+0") == nudge_of("r1c1", 0, 0)

test "a nudge in any other form isn't read" {
  for text in [
    "", "r1c2", "r1c2:", "r1c2:3", ":3,2", "3,2", "r1c2=3,2", "r1c2:3,2,1", "r1c2::3,2",
  ] {
    expect Nudge.read(text) is none
  }

  for step in [
    "", "+", "-", "1001", "-1001", "1.5", "1.0", "1e2", "0x1", "1_0", " 1", "1 ", "+-1", "--1",
    "1px", "18446744073709551617",
  ] {
    expect Nudge.read("r1c2:{step},0") is none and Nudge.read("r1c2:0,{step}") is none
  }
}

test "nudges are put in reading order, and one of 0,0 is kept" {
  expect by_panel(sample_wall(2, 3), [nudge_of("r2c1", 4, 1), nudge_of("r1c2", 0, 0)])
    == [none, Move { right: 0, down: 0 }, none, Move { right: 4, down: 1 }, none, none]
}

test "a panel that the wall doesn't have is refused" {
  name = each("r3c1", "r1c4", "r0c1", "r2c0", "r01c1", "r99999999999999999999c1", "left")
  expect by_panel(sample_wall(2, 3), [nudge_of(name, 0, 0)]) fails :unknown(name)
}

test "the same panel twice is refused, even with the same move or with 0,0" {
  nudges = [nudge_of("r2c1", each(0, 1), 0), nudge_of("r1c1", 0, 1), nudge_of("r2c1", 1, 0)]
  expect by_panel(sample_wall(2, 3), nudges) fails :repeated("r2c1")
}
