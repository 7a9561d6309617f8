import ./samples { sample_wall }

const corners = "panel,dot,x,y\nr1c1,1,10,10\nr1c1,3,90,10\nr1c1,7,10,50\nr1c1,9,90,50\n"

fn complaint(text: Str, photo: PhotoSize? = none) -> Text {
  _ = parse(sample_wall(1, 1), text, photo) catch e { return "{e}" }
  "accepted"
}

test "order, case, spaces, blank dots and a spreadsheet's line ends don't matter" {
  untidy = "\u{feff}Dot, Panel, x, y\r\n9, R1C1, 90, 50.0\r\n5,r1c1,,\r\n\r\n7,r1c1,10,50\r\n"
    + "3,r1c1,90,10\r\n1,r1c1,10,10"
  panels = parse(sample_wall(1, 1), untidy)
  expect panels == parse(sample_wall(1, 1), corners)
  expect panels[0].size == 4 and panels[0][1] == Dot { number: 3, at: vec2(90.0, 10.0) }
}

test "a mistake is reported with its line" {
  (row, reason) = each(
    ("r1c2,2,5,5", `this wall has no panel "r1c2"`),
    ("r1c1,3,5,5", "dot 3 of r1c1 is given twice"),
    ("r1c1,2,5,", "a dot needs both x and y, or neither"),
    ("r1c1,2,5,1e200", "x and y must be between -1000000000 and 1000000000"),
  )
  expect complaint(corners + row) == "line 6: {reason}"
}

table Filler | cell: Str {
  nothing    | ""
  spaces     | " \t"
  quotes     | `""`
}

type Place = Int where 0 <= it <= 6

test "an empty row of any width, wherever it is, reads as a blank line does" (
  place: Place,
  first: Filler,
  others: List<Filler>,
) {
  (mark, line_end) = each(("", "\n"), ("\u{feff}", "\r\n"))
  lines = (corners + each("r1c1,2,5,5", "r1c1,3,5,5", ",,5,", "r1c1,,,")).lines()
  (above, below) = (lines[..place].map(line => line + line_end), lines[place..].join(line_end))
  row = first.cell + others.map(filler => ",{filler.cell}").join("")
  blank = "{mark}{above.join("")}{line_end}{below}"
  empty = "{mark}{above.join("")}{row}{line_end}{below}"
  expect complaint(empty) == complaint(blank)
  if complaint(blank) == "accepted" {
    expect parse(sample_wall(1, 1), empty) == parse(sample_wall(1, 1), blank)
  }
}

expect complaint(corners + ",,,\n\nr1c1,3,5,5") == "line 8: dot 3 of r1c1 is given twice"
expect complaint(corners + each(",,5,", "r1c1,,,", ",2,,")).contains("line 6")

test "a cell that isn't a dot's number or a coordinate is refused" {
  row = each("r1c1,0,5,5", "r1c1,10,5,5", "r1c1,2,five,5", "r1c1,2,NaN,5", "r1c1,2,5")
  expect complaint(corners + row).contains("line 6")
}

expect complaint(corners.replace("90,50", ",")) == "r1c1 needs at least 4 dots, but has 3"
expect complaint(blank_form(sample_wall(1, 1))) == "r1c1 needs at least 4 dots, but has 0"

const tight_photo = PhotoSize { width: 90, height: 50 }

expect complaint(corners + "r1c1,2,0,0\nr1c1,4,,", tight_photo) == "accepted"

test "the first dot in the file that's outside the photo is named" {
  at = each("-0.001,5", "90.001,5", "5,-0.001", "5,50.001", "5,1e200")
  expect complaint(corners + "R1C1,8,{at}\nr1c1,2,{at}", tight_photo)
    == "line 6: dot 8 of r1c1 is outside the 90x50 photo"
}

test "a filled form reads back" {
  wall = sample_wall(2, 3)
  panels = parse(wall, blank_form(wall).replace(",,", ",1,2"))
  expect panels.size == 6 and panels.all(dots => dots.size == 9)
}

test "a damaged file is read or refused, without a panic" (position: u8, new_byte: u8?) {
  var input = copy corners.bytes
  index = Int(position) % input.size
  if new_byte is some(byte) { input[index] = byte } else { input.truncate(index) }
  _ = complaint(input.utf8_lossy())
}
