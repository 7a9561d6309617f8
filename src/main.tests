// These tests run the real main on a simulated machine.
import vectors { vec2 }
import server/scenarios { CommandResult, read_file, run_command, write_file }
import ./checks { all_but, named }
import ./dots { Dot, PanelDots }
import ./photos {
  Hang, View, all_nine, corners, corners_and_middle, framed, hung_true, keep_dots, photograph,
  read_by_eye, shifted, square_on, through_lens,
}
import ./samples { sample_wall, sample_wall_json }
import ./wall { Bezels, Frame, PanelCount, Resolution }

fn with_tool(scene: fn()) {
  scenarios.run(main, autostart: false, files: [("wall.json", sample_wall_json)], scene)
}

fn refused(message: Str) -> CommandResult {
  CommandResult { exit_code: 2, stderr: "bezelmap: {message}\n" }
}

test "pattern writes a picture for each panel, with its name on it" with scenarios {
  with_tool(() => {
    expect run_command("pattern wall.json out") == CommandResult {}
    for name in ["r1c1", "r1c2", "r2c1", "r2c2"] {
      expect read_file("out/{name}.svg") is some(picture) and picture.contains(">{name}<")
    }
  })
}

test "a missing or faulty wall file is refused" with scenarios {
  with_tool(() => {
    expect run_command("pattern x.json out") == refused("x.json: no such file or folder")
    write_file("x.json", sample_wall_json.replace(`"rows": 2`, `"rows": 0`))
    expect run_command("pattern x.json out") == refused(`x.json: "rows": must be 1 to 256`)
  })
}

const even_crops = """
  panel,x,y,width,height
  r1c1,1915,1072,1920,1080
  r1c2,3845,1072,1920,1080
  r2c1,1915,2167,1920,1080
  r2c2,3845,2167,1920,1080

  """

const summary =
  "scale 1: crops of 1920x1080, bezels hide 10 px between columns and 15 px between rows\n"

test "crop prints an even grid, or saves it" with scenarios {
  with_tool(() => {
    expect run_command("crop wall.json --scale 1")
      == CommandResult { stdout: even_crops, stderr: summary }
    expect run_command("crop wall.json --scale 1 -o crops.csv") == CommandResult { stderr: summary }
    expect read_file("crops.csv") == even_crops
  })
}

test "with no scale, the crops fill the source" with scenarios {
  with_tool(() => {
    expect run_command("crop wall.json").stdout == """
      panel,x,y,width,height
      r1c1,15,0,3814,2145
      r1c2,3850,0,3814,2145
      r2c1,15,2174,3814,2145
      r2c2,3850,2174,3814,2145

      """
  })
}

test "a scale that can't work is refused, and the last crops are kept" with scenarios {
  with_tool(() => {
    write_file("crops.csv", even_crops)
    expect run_command("crop wall.json --scale 2 -o crops.csv")
      == refused("at this scale the wall needs a source of 7701x4349, but it's 7680x4320")
    expect run_command("crop wall.json --scale 0.0001 -o crops.csv")
      == refused("the scale or the source is too small to give each panel a pixel")
    expect run_command("crop wall.json --scale 0 -o crops.csv").exit_code == 2
    expect read_file("crops.csv") == even_crops
  })
}

test "crops that can't be saved are a failure, even if the fit is good" with scenarios {
  wall = sample_wall(2, 2)
  with_tool(() => {
    result = crop_from(wall, photo_of(wall, hung_true(wall)), "-o missing/crops.csv")
    expect result.exit_code == 2 and result.stdout == ""
    expect result.stderr.ends_with("no such file or folder\n")
  })
}

test "the output can't replace an input" with scenarios {
  with_tool(() => {
    expect run_command("crop wall.json -o ./wall.json")
      == refused("./wall.json: the output would overwrite an input")
    write_file("dots.csv", "an hour of typing")
    expect run_command("crop wall.json dots.csv -o dots.csv")
      == refused("dots.csv: the output would overwrite an input")
  })
}

test "pattern writes a blank form, but never over one that's been filled in" with scenarios {
  with_tool(() => {
    expect run_command("pattern wall.json out") == CommandResult {}
    expect read_file("out/dots.csv") is some(form) and form.starts_with("panel,dot,x,y\nr1c1,1,,\n")
    write_file("out/dots.csv", "filled in")
    expect run_command("pattern wall.json out")
      == CommandResult { stderr: "dots.csv is already there, and was left as it is\n" }
    expect read_file("out/dots.csv") == "filled in"
  })
}

fn photo_of(wall: Wall, hangs: [Hang]) -> List<PanelDots> {
  photograph(wall, hangs, View { side: -20.0, above: 8.0, roll: 3.0 })
}

// A 6000x4000 photo.
fn bent_photo_of(wall: Wall, hangs: [Hang], bend: F64) -> List<PanelDots> {
  through_lens(framed(photo_of(wall, hangs), 0.9, vec2(0.5, -0.5)), bend)
}

// The files and the names are spelled out here, so that the program's own code has no say in them.
fn name_of(wall: Wall, panel: Int) -> Text {
  "r{panel / wall.columns + 1}c{panel % wall.columns + 1}"
}

fn write_inputs(wall: Wall, seen: [PanelDots]) {
  Wall { source, rows, columns, panel: size, picture_width_mm, bezel_mm: bezel } = wall
  write_file(
    "wall.json",
    """
      \{
        "source": \{"width": {source.width}, "height": {source.height}},
        "rows": {rows},
        "columns": {columns},
        "panel": \{"width": {size.width}, "height": {size.height}},
        "picture_width_mm": {picture_width_mm},
        "bezel_mm":
          \{"left": {bezel.left}, "right": {bezel.right}, "top": {bezel.top}, "bottom": {bezel.bottom}}
      }
      """,
  )

  var form = "panel,dot,x,y\n"
  for panel, panel_dots in seen {
    for dot in panel_dots {
      form.add("{name_of(wall, panel)},{dot.number},{dot.at.x},{dot.at.y}\n")
    }
  }

  write_file("dots.csv", form)
}

// Crops at a scale of 1.
fn crop_from(wall: Wall, seen: [PanelDots], options: Str = "") -> CommandResult {
  write_inputs(wall, seen)
  run_command("crop wall.json dots.csv --scale 1 {options}")
}

// What's printed at a scale of 1, for crops with these left and top edges.
fn crops_at(wall: Wall, xs: [Int], ys: [Int]) -> Text {
  var csv = "panel,x,y,width,height\n"
  for panel, x in xs {
    csv.add("{name_of(wall, panel)},{x},{ys[panel]},{wall.panel.width},{wall.panel.height}\n")
  }

  csv
}

const put_in_line = "; its rectangle is put in line with its row and column"

fn poor_lines(result: CommandResult) -> List<Text> {
  result.stderr.lines().filter(line => line.starts_with("poor fit")).map(line => Text(line))
}

test "a photo of a wall that hangs true gives the even grid" with scenarios {
  wall = sample_wall(2, 2)
  with_tool(() => {
    result = crop_from(wall, photo_of(wall, hung_true(wall)))
    expect result.exit_code == 0 and result.stdout == even_crops
  })
}

test "a crooked panel is measured, and its crop follows it" with scenarios {
  wall = sample_wall(2, 2)
  with_tool(() => {
    crooked = Hang { tilt: 0.25, scale: 1.001, x: -3.2, y: 4.6 }
    expect crop_from(wall, photo_of(wall, [Hang {}, crooked, Hang {}, Hang {}])) == CommandResult {
      stdout: even_crops.replace("r1c2,3845,1072", "r1c2,3842,1077"),
      stderr: """
        panel  tilt (deg)  right (px)  down (px)   scale  miss (photo px)
        r1c1         0.00        0.00       0.00  1.0000              0.0
        r1c2         0.25       -3.20       4.60  1.0010              0.0
        r2c1         0.00        0.00       0.00  1.0000              0.0
        r2c2         0.00        0.00       0.00  1.0000              0.0
        {summary}
        """,
    }
  })
}

type Count = Int where 2 <= it <= 3
type Drift = Int where -9 <= it <= 9

// The sample wall's crops at a scale of 1, if its panels are moved by these whole pixels.
fn centred_crops(wall: Wall, moves: [(Int, Int)]) -> Text {
  xs = List.filled_by(moves.size, panel => 1930 * (panel % wall.columns) + moves[panel].0)
  ys = List.filled_by(moves.size, panel => 1095 * (panel / wall.columns) + moves[panel].1)
  (across, downward) = (xs.sorted(), ys.sorted())
  left = (7680 - 1920 - across[0] - across[xs.size - 1]) / 2
  top = (4320 - 1080 - downward[0] - downward[ys.size - 1]) / 2
  crops_at(wall, xs.map(x => left + x), ys.map(y => top + y))
}

// The proofs stop at the layout. This follows one panel from the files to the printed rectangles,
// with sums of its own.
test "what's printed for any wall is the centred grid, with a shifted panel's crop moved" (
  rows: Count,
  columns: Count,
  which: u8,
  right: Drift,
  down: Drift,
) with scenarios {
  wall = sample_wall(rows, columns)
  shifted = Int(which) % (rows * columns)
  hangs = List.filled_by(rows * columns, panel => {
    if panel == shifted { Hang { x: F64(right) + 0.4, y: F64(down) - 0.4 } } else { Hang {} }
  })

  var moves = List.filled(hangs.size, (0, 0))
  moves[shifted] = (right, down)
  with_tool(() => {
    result = crop_from(wall, photo_of(wall, hangs))
    expect result.exit_code == 0 and result.stdout == centred_crops(wall, moves)
  })
}

type Trouble = far_right | far_up | tilted | zoomed | two_stray_dots | stray_dot_of_four
type SmallDrift = Int where -4 <= it <= 4
type Distance = Int where -3000 <= it <= 3000

test "whatever is wrong with a panel, and wherever it seems to be, it's put in line with the rest" (
  rows: Count,
  columns: Count,
  drifts: [(SmallDrift, SmallDrift); 9],
  which: u8,
  trouble: Trouble,
  distance: Distance,
) with scenarios {
  wall = sample_wall(rows, columns)
  wrong = Int(which) % (rows * columns)
  var moves: List<(Int, Int)> = drifts[..rows * columns].map(((x, y)) => (Int(x), Int(y)))
  var hangs = moves.map(((x, y)) => Hang { x: F64(x), y: F64(y) })
  (near, far) = (F64(distance) / 100.0, F64(distance) + if distance < 0 { -120.0 } else { 120.0 })
  hangs[wrong] = match trouble {
    :far_right => Hang { x: far, y: near }
    :far_up => Hang { x: near, y: -far }
    :tilted => Hang { tilt: 3.0, x: near, y: near }
    :zoomed => Hang { scale: 0.95, x: near, y: near }
    :two_stray_dots | :stray_dot_of_four => Hang { x: near, y: near }
  }

  var seen = photo_of(wall, hangs)
  if trouble == :two_stray_dots {
    for dot in [0, 5] { seen[wrong][dot].at.x += far }
  } else if trouble == :stray_dot_of_four {
    seen[wrong][0].at.x += far
    keep_dots(edit seen[wrong], corners)
  }

  // It has one or two others in its column and in its row, so the low median is the least.
  others = all_but([wrong], wall)
  in_column =
    others.filter(panel => panel % columns == wrong % columns).map(panel => moves[panel].0)
  in_row = others.filter(panel => panel / columns == wrong / columns).map(panel => moves[panel].1)
  moves[wrong] = (in_column.sorted()[0], in_row.sorted()[0])

  with_tool(() => {
    result = crop_from(wall, seen)
    expect result.exit_code == 1 and result.stdout == centred_crops(wall, moves)
    [line] = poor_lines(result) else panic("just one panel should be named")
    expect line.starts_with("poor fit: {name_of(wall, wrong)}: ")
    expect line.ends_with(put_in_line)
  })
}

test "a panel that's been put absurdly far away is named, and the crops are still right"
    with scenarios {
  wall = sample_wall(2, 2)
  with_tool(() => {
    var seen = photo_of(wall, hung_true(wall))
    for index in 0..9 { seen[3][index].at.x += 9e8 }
    result = crop_from(wall, seen)
    expect result.exit_code == 1 and result.stdout == even_crops
    expect poor_lines(result).map(line => Text(line.first_bytes(15))) == ["poor fit: r2c2:"]
  })
}

test "a mistyped dot is named, and the crops are still right" with scenarios {
  wall = sample_wall(2, 2)
  with_tool(() => {
    var seen = photo_of(wall, hung_true(wall))
    seen[2][5].at.y += 90.0
    result = crop_from(wall, seen)
    expect result.exit_code == 1 and result.stdout == even_crops
    expect poor_lines(result) == ["poor fit: r2c1: dot 6 is 90.0 photo px from its fitted place"]
    expect crop_from(wall, seen, "--tolerance 91").exit_code == 0
  })
}

test "a panel with several dots out has a say in the others' fit only if it isn't named"
    with scenarios {
  wall = sample_wall(2, 2)
  with_tool(() => {
    var seen = photo_of(wall, hung_true(wall))
    for dot in [0, 4, 7] { seen[3][dot].at.y += 6.0 }
    untouched = "r1c2         0.00        0.00       0.00  1.0000              0.0"
    strict = crop_from(wall, seen)
    expect strict.exit_code == 1 and strict.stderr.contains(untouched)
    lenient = crop_from(wall, seen, "--tolerance 10")
    expect lenient.exit_code == 0 and not lenient.stderr.contains(untouched)
  })
}

test "panels that are upside down, zoomed or cabled in each other's place are named"
    with scenarios {
  wall = sample_wall(2, 2)
  with_tool(() => {
    wrong = crop_from(wall, photo_of(wall, [
      Hang { tilt: 179.0 },
      Hang {},
      Hang {},
      Hang { scale: 1.05 },
    ]))
    expect wrong.exit_code == 1
    expect poor_lines(wrong) == [
      "poor fit: r1c1: it's tilted by 179.00 degrees{put_in_line}",
      "poor fit: r2c2: it's 105.0% of the usual size{put_in_line}",
    ]

    var swapped = photo_of(wall, hung_true(wall))
    swapped.swap(0, 1)
    expect poor_lines(crop_from(wall, swapped)) == ["r1c1", "r1c2"].map(
      name => "poor fit: {name}: it's far from its place in the grid{put_in_line}"
    )
  })
}

test "panels that seem to overlap get no crops" with scenarios {
  wall = sample_wall(2, 2)
  with_tool(() => {
    result = crop_from(wall, photo_of(wall, [Hang {}, Hang { x: -12.0 }, Hang {}, Hang {}]))
    expect result.exit_code == 2 and result.stdout == ""
    expect result.stderr.contains("bezelmap: r1c1 and r1c2 would show the same pixels")
  })
}

test "a dots file that's unfinished or meaningless is refused" with scenarios {
  with_tool(() => {
    form = dots.blank_form(sample_wall(2, 2))
    write_file("dots.csv", form)
    expect run_command("crop wall.json dots.csv")
      == refused("dots.csv: r1c1 needs at least 4 dots, but has 0")
    write_file("dots.csv", form.replace(",,", ",0,0"))
    expect run_command("crop wall.json dots.csv")
      == refused("dots.csv: these dots don't look like the wall")
  })
}

test "the bend is reported after the table, and the fit and the crops are corrected"
    with scenarios {
  wall = sample_wall(2, 2)
  (bend, options, line) = each(
    (-2.0, "", "-2.00% (measured)"),
    (-0.004, "", "0.00% (measured)"),
    (10.004, "", "10.00% (measured)"),
    (-10.004, "", "-10.00% (measured)"),
    (3.25, "--bend 3.25", "3.25% (given)"),
    (-10.0, "--bend -10", "-10.00% (given)"),
    (0.0, "--bend -0", "0.00% (given)"),
  )
  hangs = [Hang {}, Hang { tilt: 0.25, scale: 1.001, x: -3.2, y: 4.6 }, Hang {}, Hang {}]
  with_tool(() => {
    perfect = crop_from(wall, photo_of(wall, hangs))
    expect crop_from(wall, bent_photo_of(wall, hangs, bend), "--photo 6000x4000 {options}")
      == CommandResult {
        stdout: perfect.stdout,
        stderr: perfect.stderr.replace(summary, "lens bend {line}\n{summary}"),
      }
  })
}

test "a bend that's given isn't measured, and one of 0 only adds its line" with scenarios {
  wall = sample_wall(2, 2)
  with_tool(() => {
    seen = read_by_eye(bent_photo_of(wall, hung_true(wall), each(0.5, -6.0)))
    (plain, given) = (crop_from(wall, seen), crop_from(wall, seen, "--photo 6000x4000 --bend 0"))
    line = "lens bend 0.00% (given)\n"
    expect given.stderr.contains(line)
    expect CommandResult { ..given, stderr: given.stderr.replace(line, "") } == plain
  })
}

test "a measured bend that's out of range is refused, after any poor panel is named"
    with scenarios {
  wall = sample_wall(2, 2)
  (bend, text) = each((-12.0, "-12.00%"), (-10.006, "-10.01%"), (10.006, "10.01%"))
  with_tool(() => {
    write_file("crops.csv", "the last crops")
    seen = bent_photo_of(wall, [Hang {}, Hang {}, Hang { tilt: 3.0 }, Hang {}], bend)
    result = crop_from(wall, seen, "--photo 6000x4000 -o crops.csv")
    expect result.exit_code == 2
      and result.stdout == ""
      and read_file("crops.csv") == "the last crops"
    expect poor_lines(result) == ["poor fit: r2c1: it's tilted by 3.00 degrees{put_in_line}"]
    expect result.stderr.contains("bezelmap: the lens's bend was measured as {text}, but")
  })
}

test "measuring a bend takes nine dots in all, and giving one doesn't" with scenarios {
  wall = sample_wall(1, 2)
  with_tool(() => {
    var seen = bent_photo_of(wall, [Hang {}, Hang {}], -4.5)
    keep_dots(edit seen[0], corners)
    keep_dots(edit seen[1], corners_and_middle)
    nine = crop_from(wall, seen, "--photo 6000x4000")
    expect nine.exit_code == 0 and nine.stderr.contains("lens bend -4.50% (measured)")
    keep_dots(edit seen[1], corners)
    expect crop_from(wall, seen, "--photo 6000x4000") == refused(
      "dots.csv: measuring the lens's bend takes at least 9 dots, but there are 8: "
        + "enter more, or give a known bend with --bend"
    )
    expect crop_from(wall, seen, "--photo 6000x4000 --bend -4.5").stdout == nine.stdout
  })
}

test "no bend is made up from four dots, when a wall's other panel doesn't fit" with scenarios {
  wall = sample_wall(1, 2)
  with_tool(() => {
    var seen = bent_photo_of(wall, [Hang {}, Hang {}], -4.5)
    right = seen[1]
    seen[1] = right.map(dot => Dot { ..dot, at: right[dot.number % 9].at })
    keep_dots(edit seen[0], corners_and_middle)
    five = crop_from(wall, seen, "--photo 6000x4000")
    expect five.exit_code == 1 and five.stderr.contains("lens bend -4.50% (measured)")
    keep_dots(edit seen[0], corners)
    four = crop_from(wall, seen, "--photo 6000x4000")
    expect four.exit_code == 2 and four.stdout == "" and not four.stderr.contains("(measured)")
    expect poor_lines(four) is [line] and line.starts_with("poor fit: r1c2: ")
    expect four.stderr.ends_with("give a known bend with --bend\n")
    expect crop_from(wall, seen, "--photo 6000x4000 --bend -4.5").stdout == five.stdout
  })
}

test "if either of two panels may be the wrong one, and that changes the bend, it's refused"
    with scenarios {
  wall = sample_wall(1, 2)
  with_tool(() => {
    hangs = [Hang {}, Hang { stretch: vec2(0.95, 1.0) }]
    seen = [bent_photo_of(wall, hangs, -4.0)[0], bent_photo_of(wall, hangs, -2.0)[1]]
    result = crop_from(wall, seen, "--photo 6000x4000")
    expect result.exit_code == 2
      and result.stdout == ""
      and not result.stderr.contains("(measured)")
    expect poor_lines(result).size == 2
    expect result.stderr.ends_with("give a known bend with --bend\n")
    given = crop_from(wall, seen, "--photo 6000x4000 --bend -4")
    expect given.exit_code == 1 and given.stdout == run_command("crop wall.json --scale 1").stdout
  })
}

test "a dot that's outside the photo is refused, even if the bend is given" with scenarios {
  wall = sample_wall(2, 2)
  with_tool(() => {
    var seen = bent_photo_of(wall, hung_true(wall), 0.0)
    seen[1][2].at.y = 4000.5
    expect crop_from(wall, seen, "--photo 6000x4000 {each("", "--bend 0")}")
      == refused("dots.csv: line 13: dot 3 of r1c2 is outside the 6000x4000 photo")
  })
}

test "--photo and --bend are refused if they're out of place or have a bad value" with scenarios {
  wall = sample_wall(2, 2)
  with_tool(() => {
    expect run_command("crop wall.json --photo 6000x4000")
      == refused("--photo needs a dots file (see --help)")
    seen = bent_photo_of(wall, hung_true(wall), 0.0)
    expect crop_from(wall, seen, "--bend 0") == refused("--bend needs --photo (see --help)")
    for size in [
      "6000", "6000x", "0x4000", "6000x1000001", "6000.5x4000", "6000x4000x1", "-1x4000",
    ] {
      expect crop_from(wall, seen, "--photo {size}")
        == refused("--photo must be WIDTHxHEIGHT, in whole pixels from 1 to 1,000,000 (see --help)")
    }

    for bend in ["10.01", "-10.01", "1.234", "2%", "nan"] {
      result = crop_from(wall, seen, "--photo 6000x4000 --bend {bend}")
      expect result.exit_code == 2
        and result.stdout == ""
        and result.stderr.starts_with("bezelmap: --bend ")
    }

    expect crop_from(wall, seen, "--photo 1000000x1000000 --bend 0").stdout == even_crops
  })
}

test "a bend that's out of range points to --help, which gives the range" with scenarios {
  with_tool(() => {
    result = run_command("crop wall.json dots.csv --photo 6000x4000 --bend 10.01")
    expect result.stderr.ends_with("(see --help)\n")
    help = run_command("crop --help").stdout
    expect help.lines().any(line => line.contains("--bend") and line.contains("-10 to 10"))
  })
}

test "nudges move just their own crops, and are listed in reading order after the scale"
    with scenarios {
  nudges = "--nudge R2C2:+1000,+4 --nudge r1c2:0,-0 --nudge=r1c1:-7,-1000"
  crops =
    even_crops.replace("r1c1,1915,1072", "r1c1,1908,72").replace("r2c2,3845,2167", "r2c2,4845,2171")
  stderr = "{summary}nudged r1c1 by -7,-1000\nnudged r1c2 by 0,0\nnudged r2c2 by 1000,4\n"
  with_tool(() => {
    expect run_command("crop wall.json --scale 1 {nudges}")
      == CommandResult { stdout: crops, stderr }
    expect run_command("crop {nudges} wall.json --scale 1 -o crops.csv") == CommandResult { stderr }
    expect read_file("crops.csv") == crops
  })
}

test "a nudge that's wrong or has no room is refused, and the last crops are kept" with scenarios {
  bad_form = "--nudge must be PANEL:RIGHT,DOWN, such as r1c2:3,-2, "
    + "in whole pixels from -1000 to 1000 (see --help)"
  (nudges, message) = each(
    ("r1c2:1.5,0", bad_form),
    ("r1c2:0,1001", bad_form),
    ("r3c1:0,0", `--nudge: this wall has no panel "r3c1"`),
    ("r2c1:1,0 --nudge r1c1:0,1 --nudge R2C1:1,0", "--nudge: r2c1 is given twice"),
    (
      "r1c2:0,-1",
      "r1c2 would be nudged outside the source: nudge it less, or make room with a smaller --scale",
    ),
    (
      "r2c2:-22,0",
      "r2c1 and r2c2 would show the same pixels once nudged: nudge less, or move them both",
    ),
  )
  with_tool(() => {
    write_file("crops.csv", even_crops)
    expect run_command("crop wall.json --nudge {nudges} {each("", "-o crops.csv")}")
      == refused(message)
    expect read_file("crops.csv") == even_crops
  })
}

test "a nudge doesn't save a wall that's refused without it" with scenarios {
  wall = sample_wall(2, 2)
  with_tool(() => {
    seen = photo_of(wall, [Hang {}, Hang { x: -12.0 }, Hang {}, Hang {}])
    expect crop_from(wall, seen).exit_code == 2
    expect crop_from(wall, seen, "--nudge r1c2:12,0") == crop_from(wall, seen)
  })
}

test "a poor fit is still named when a nudge has no room" with scenarios {
  wall = sample_wall(2, 2)
  with_tool(() => {
    seen = photo_of(wall, [Hang {}, Hang { tilt: 3.0 }, Hang {}, Hang {}])
    refusal = "bezelmap: r1c1 and r1c2 would show the same pixels once nudged: "
      + "nudge less, or move them both\n"
    expect crop_from(wall, seen, "--nudge r1c2:-11,0") == CommandResult {
      exit_code: 2,
      stderr: crop_from(wall, seen).stderr.replace(summary, refusal),
    }
  })
}

type Photo = no_dots | crooked | set_aside | bent

// The seams are wide enough for any of these nudges, so only the source's edge can refuse one.
test "a run with nudges is the run without them, with each crop moved by its own nudge" (
  steps: [(SmallDrift, SmallDrift)?; 6],
  photo: Photo,
  fills_source: Bool,
) with scenarios {
  wall = sample_wall(2, 3)
  var hangs = [Hang {}; 6]
  hangs[1] = Hang { x: 1.2, y: -2.3 }
  if photo == :set_aside { hangs[4] = Hang { tilt: 3.0, x: 40.0 } }
  command = "crop wall.json {if fills_source { "" } else { "--scale 1.25" }} " + match photo {
    :no_dots => ""
    :crooked | :set_aside => "dots.csv"
    :bent => "dots.csv --photo 6000x4000"
  }

  with_tool(() => {
    write_inputs(wall, bent_photo_of(wall, hangs, if photo == :bent { -4.0 } else { 0.0 }))
    plain = run_command(command)
    expect plain.exit_code == if photo == :set_aside { 1 } else { 0 }

    var expected = CommandResult { ..plain, stdout: "panel,x,y,width,height\n" }
    var nudges = "", is_inside = true
    for panel, line in plain.stdout.lines()[1..] {
      name = line.cut(',').0
      [x, y, width, height] =
        line.split(',').filter_map(cell => cell.to_int()) else panic("a rectangle has four numbers")
      (right, down) = steps[panel] else (0, 0)
      expected.stdout.add("{name},{x + right},{y + down},{width},{height}\n")
      if not (0 <= x + right <= 7680 - width and 0 <= y + down <= 4320 - height) {
        is_inside = false
      }

      if steps[panel] is not none {
        nudges = "--nudge {name}:{right},{down} {nudges}"
        expected.stderr.add("nudged {name} by {right},{down}\n")
      }
    }

    result = run_command("{command} {nudges}")
    if is_inside {
      expect result == expected
    } else {
      expect result.exit_code == 2 and result.stdout == ""
      expect result.stderr.contains("would be nudged outside the source")
    }
  })
}

// A wall of 800 by 400 panels with 10-pixel seams, whose sums are easy to do by hand.
fn plain_wall(rows: PanelCount, columns: PanelCount, source: Frame) -> Wall {
  Wall {
    source,
    rows,
    columns,
    panel: Resolution { width: 800, height: 400 },
    picture_width_mm: 800,
    bezel_mm: Bezels { left: 5, right: 5, top: 5, bottom: 5 },
  }
}

const plain_2_by_2 = plain_wall(2, 2, Frame { width: 1700, height: 900 })
const plain_3_by_3 = plain_wall(3, 3, Frame { width: 2500, height: 1300 })
const plain_1_by_5 = plain_wall(1, 5, Frame { width: 4100, height: 500 })

test "of two middle offsets, a panel that's set aside gets the smaller, signs included"
    with scenarios {
  wall = plain_3_by_3
  var hangs = [Hang {}; 9]
  hangs[2].x = 6.0
  hangs[5].x = 2.0
  hangs[6].y = -3.0
  hangs[7].y = 5.0
  var seen = square_on(wall, hangs)
  for index in 0..9 {
    seen[8][index].at = vec2(seen[8][index].at.y, seen[8][index].at.x)
  }

  with_tool(() => {
    result = crop_from(wall, seen)
    xs = [37, 847, 1663, 37, 847, 1659, 37, 847, 1659]
    expect result.exit_code == 1
      and result.stdout == crops_at(wall, xs, [37, 37, 37, 447, 447, 447, 854, 862, 854])
    expect poor_lines(result) is [line] and line.starts_with("poor fit: r3c3: ")
  })
}

test "panels that are set aside don't count for each other, and the table has what was measured"
    with scenarios {
  wall = plain_3_by_3
  var hangs = [Hang {}; 9]
  hangs[2].x = 4.0
  hangs[5] = Hang { tilt: 2.0, x: -7.0, y: 3.0 }
  hangs[8] = Hang { scale: 0.95, x: -9.0, y: -4.0 }
  with_tool(() => {
    result = crop_from(wall, square_on(wall, hangs))
    xs = [38, 848, 1662, 38, 848, 1662, 38, 848, 1662]
    expect result.exit_code == 1
      and result.stdout == crops_at(wall, xs, [40, 40, 40, 450, 450, 450, 860, 860, 860])
    expect result.stderr.contains("r2c3         2.00       -7.00       3.00  1.0000")
    expect poor_lines(result) == [
      "poor fit: r2c3: it's tilted by 2.00 degrees{put_in_line}",
      "poor fit: r3c3: it's 95.0% of the usual size{put_in_line}",
    ]
  })
}

test "with no other panel in its column, a panel that's set aside gets the whole wall's median"
    with scenarios {
  wall = plain_1_by_5
  hangs = [Hang { x: -3.0 }, Hang {}, Hang {}, Hang {}, Hang { x: 300.0, y: 60.0 }]
  with_tool(() => {
    result = crop_from(wall, square_on(wall, hangs))
    expect result.exit_code == 1
      and result.stdout == crops_at(wall, [28, 841, 1651, 2461, 3271], [50; 5])
    expect poor_lines(result)
      == ["poor fit: r1c5: it's far from its place in the grid{put_in_line}"]
  })
}

test "on a wall of two, where a panel that's set aside seems to be doesn't change the seam"
    with scenarios {
  (along, across) = (each(-20.0, -5.0, 0.0, 5.0), each(-200.0, 200.0))
  with_tool(() => {
    row = plain_wall(1, 2, Frame { width: 1700, height: 500 })
    in_row = crop_from(row, square_on(row, [Hang {}, Hang { x: along, y: across }]))
    expect in_row.exit_code == 1 and in_row.stdout == crops_at(row, [45, 855], [50, 50])
    column = plain_wall(2, 1, Frame { width: 900, height: 900 })
    in_column = crop_from(column, square_on(column, [Hang {}, Hang { x: across, y: along }]))
    expect in_column.exit_code == 1 and in_column.stdout == crops_at(column, [50, 50], [45, 455])
  })
}

const last_one_shifted = [Hang {}, Hang {}, Hang {}, Hang { x: 4.0, y: 3.0 }]

test "a panel with one stray dot among five or more still follows its fit" with scenarios {
  wall = plain_2_by_2
  var seen = square_on(wall, last_one_shifted)
  seen[3][4].at.x += 90.0
  entered = each(all_nine, corners_and_middle)
  keep_dots(edit seen[3], entered)
  with_tool(() => {
    result = crop_from(wall, seen)
    expect result.exit_code == 1
      and result.stdout == crops_at(wall, [43, 853, 43, 857], [43, 43, 453, 456])
    expect poor_lines(result) == ["poor fit: r2c2: dot 5 is 90.0 photo px from its fitted place"]
  })
}

test "a panel with one stray dot among four is set aside, if it's past the tolerance"
    with scenarios {
  wall = plain_2_by_2
  var seen = square_on(wall, last_one_shifted)
  seen[3][8].at.x += 90.0
  keep_dots(edit seen[3], corners)
  with_tool(() => {
    result = crop_from(wall, seen)
    expect result.exit_code == 1
      and result.stdout == crops_at(wall, [45, 855, 45, 855], [45, 45, 455, 455])
    expect poor_lines(result)
      == ["poor fit: r2c2: dot 9 is 90.0 photo px from its fitted place{put_in_line}"]
    lenient = crop_from(wall, seen, "--tolerance 100")
    expect lenient.exit_code == 0 and lenient.stdout != result.stdout
  })
}

test "if every panel is set aside, the answer is the even grid" with scenarios {
  wall = plain_wall(1, 2, Frame { width: 1610, height: 900 })
  seen = square_on(wall, [Hang {}, Hang { tilt: 4.0, x: 30.0, y: 12.0 }])
  with_tool(() => {
    write_inputs(wall, seen)
    result = run_command("crop wall.json dots.csv")
    expect result.exit_code == 1 and result.stdout == crops_at(wall, [0, 810], [250, 250])
    expect result.stdout == run_command("crop wall.json").stdout
    expect poor_lines(result) == [
      "poor fit: r1c1: it's tilted by -2.00 degrees{put_in_line}",
      "poor fit: r1c2: it's tilted by 2.00 degrees{put_in_line}",
    ]
  })
}

test "a wall is refused if a panel that's put in line overlaps another, or doesn't fit"
    with scenarios {
  wall = plain_1_by_5
  hangs = [Hang {}, Hang { x: 12.0 }, Hang { x: 6.0, y: 600.0 }, Hang {}, Hang {}]
  with_tool(() => {
    result = crop_from(wall, square_on(wall, hangs))
    expect result.exit_code == 2 and result.stdout == ""
    expect result.stderr.contains("bezelmap: r1c2 and r1c3 would show the same pixels")
    cramped =
      crop_from(plain_wall(1, 5, Frame { width: 4039, height: 500 }), square_on(wall, hangs))
    expect cramped.exit_code == 2 and cramped.stdout == ""
    expect cramped.stderr.contains("the wall needs a source of 4040x400")
  })
}
