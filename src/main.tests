// These tests run the real main on a simulated machine. So do those in crop_poor_fits.tests,
// crop_lens.tests and crop_nudges.tests.
import server/scenarios { CommandResult, read_file, run_command, write_file }
import ./commands { Count, centred_crops, crop_from, even_crops, photo_of, refused, summary }
import ./photos { Hang, hung_true, shifted }
import ./samples { sample_wall, sample_wall_json }

pub fn with_tool(scene: fn()) {
  scenarios.run(main, autostart: false, files: [("wall.json", sample_wall_json)], scene)
}

test "pattern writes a picture for each panel, with its name on it" with scenarios {
  with_tool(() => {
    expect run_command("pattern wall.json out") == CommandResult {}
    for name in ["r1c1", "r1c2", "r2c1", "r2c2"] {
      expect read_file("out/{name}.svg") is some(picture) and picture.contains(">{name}<")
    }
  })
}

test "a missing or faulty wall file is refused" with scenarios {
  with_tool(() => {
    expect run_command("pattern x.json out") == refused("x.json: no such file or folder")
    write_file("x.json", sample_wall_json.replace(`"rows": 2`, `"rows": 0`))
    expect run_command("pattern x.json out") == refused(`x.json: "rows": must be 1 to 256`)
  })
}

test "crop prints an even grid, or saves it" with scenarios {
  with_tool(() => {
    expect run_command("crop wall.json --scale 1")
      == CommandResult { stdout: even_crops, stderr: summary }
    expect run_command("crop wall.json --scale 1 -o crops.csv") == CommandResult { stderr: summary }
    expect read_file("crops.csv") == even_crops
  })
}

test "with no scale, the crops fill the source" with scenarios {
  with_tool(() => {
    expect run_command("crop wall.json").stdout == """
      panel,x,y,width,height
      r1c1,15,0,3814,2145
      r1c2,3850,0,3814,2145
      r2c1,15,2174,3814,2145
      r2c2,3850,2174,3814,2145

      """
  })
}

test "a scale that can't work is refused, and the last crops are kept" with scenarios {
  with_tool(() => {
    write_file("crops.csv", even_crops)
    expect run_command("crop wall.json --scale 2 -o crops.csv")
      == refused("at this scale the wall needs a source of 7701x4349, but it's 7680x4320")
    expect run_command("crop wall.json --scale 0.0001 -o crops.csv")
      == refused("the scale or the source is too small to give each panel a pixel")
    expect run_command("crop wall.json --scale 0 -o crops.csv").exit_code == 2
    expect read_file("crops.csv") == even_crops
  })
}

test "crops that can't be saved are a failure, even if the fit is good" with scenarios {
  wall = sample_wall(2, 2)
  with_tool(() => {
    result = crop_from(wall, photo_of(wall, hung_true(wall)), "-o missing/crops.csv")
    expect result.exit_code == 2 and result.stdout == ""
    expect result.stderr.ends_with("no such file or folder\n")
  })
}

test "the output can't replace an input" with scenarios {
  with_tool(() => {
    expect run_command("crop wall.json -o ./wall.json")
      == refused("./wall.json: the output would overwrite an input")
    write_file("dots.csv", "an hour of typing")
    expect run_command("crop wall.json dots.csv -o dots.csv")
      == refused("dots.csv: the output would overwrite an input")
  })
}

test "pattern writes a blank form, but never over one that's been filled in" with scenarios {
  with_tool(() => {
    expect run_command("pattern wall.json out") == CommandResult {}
    expect read_file("out/dots.csv") is some(form) and form.starts_with("panel,dot,x,y\nr1c1,1,,\n")
    write_file("out/dots.csv", "filled in")
    expect run_command("pattern wall.json out")
      == CommandResult { stderr: "dots.csv is already there, and was left as it is\n" }
    expect read_file("out/dots.csv") == "filled in"
  })
}

test "a photo of a wall that hangs true gives the even grid" with scenarios {
  wall = sample_wall(2, 2)
  with_tool(() => {
    result = crop_from(wall, photo_of(wall, hung_true(wall)))
    expect result.exit_code == 0 and result.stdout == even_crops
  })
}

test "a crooked panel is measured, and its crop follows it" with scenarios {
  wall = sample_wall(2, 2)
  with_tool(() => {
    crooked = Hang { tilt: 0.25, scale: 1.001, x: -3.2, y: 4.6 }
    expect crop_from(wall, photo_of(wall, [Hang {}, crooked, Hang {}, Hang {}])) == CommandResult {
      stdout: even_crops.replace("r1c2,3845,1072", "r1c2,3842,1077"),
      stderr: """
        panel  tilt (deg)  right (px)  down (px)   scale  miss (photo px)
        r1c1         0.00        0.00       0.00  1.0000              0.0
        r1c2         0.25       -3.20       4.60  1.0010              0.0
        r2c1         0.00        0.00       0.00  1.0000              0.0
        r2c2         0.00        0.00       0.00  1.0000              0.0
        {summary}
        """,
    }
  })
}

type Drift = Int where -9 <= it <= 9

// The proofs stop at the layout. This follows one panel from the files to the printed rectangles,
// with sums of its own.
test "what's printed for any wall is the centred grid, with a shifted panel's crop moved" (
  rows: Count,
  columns: Count,
  which: u8,
  right: Drift,
  down: Drift,
) with scenarios {
  wall = sample_wall(rows, columns)
  shifted = Int(which) % (rows * columns)
  hangs = List.filled_by(rows * columns, panel => {
    if panel == shifted { Hang { x: F64(right) + 0.4, y: F64(down) - 0.4 } } else { Hang {} }
  })

  var moves = List.filled(hangs.size, (0, 0))
  moves[shifted] = (right, down)
  with_tool(() => {
    result = crop_from(wall, photo_of(wall, hangs))
    expect result.exit_code == 0 and result.stdout == centred_crops(wall, moves)
  })
}

test "panels that seem to overlap get no crops" with scenarios {
  wall = sample_wall(2, 2)
  with_tool(() => {
    result = crop_from(wall, photo_of(wall, [Hang {}, Hang { x: -12.0 }, Hang {}, Hang {}]))
    expect result.exit_code == 2 and result.stdout == ""
    expect result.stderr.contains("bezelmap: r1c1 and r1c2 would show the same pixels")
  })
}

test "a dots file that's unfinished or meaningless is refused" with scenarios {
  with_tool(() => {
    form = dots.blank_form(sample_wall(2, 2))
    write_file("dots.csv", form)
    expect run_command("crop wall.json dots.csv")
      == refused("dots.csv: r1c1 needs at least 4 dots, but has 0")
    write_file("dots.csv", form.replace(",,", ",0,0"))
    expect run_command("crop wall.json dots.csv")
      == refused("dots.csv: these dots don't look like the wall")
  })
}
