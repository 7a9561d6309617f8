// `crop` with --nudge.
import server/scenarios { CommandResult, read_file, run_command, write_file }
import ./commands {
  SmallDrift, bent_photo_of, crop_from, even_crops, photo_of, refused, summary, write_inputs,
}
import ./main { with_tool }
import ./photos { Hang }
import ./samples { sample_wall }

test "nudges move just their own crops, and are listed in reading order after the scale"
    with scenarios {
  nudges = "--nudge R2C2:+1000,+4 --nudge r1c2:0,-0 --nudge=r1c1:-7,-1000"
  crops =
    even_crops.replace("r1c1,1915,1072", "r1c1,1908,72").replace("r2c2,3845,2167", "r2c2,4845,2171")
  stderr = "{summary}nudged r1c1 by -7,-1000\nnudged r1c2 by 0,0\nnudged r2c2 by 1000,4\n"
  with_tool(() => {
    expect run_command("crop wall.json --scale 1 {nudges}")
      == CommandResult { stdout: crops, stderr }
    expect run_command("crop {nudges} wall.json --scale 1 -o crops.csv") == CommandResult { stderr }
    expect read_file("crops.csv") == crops
  })
}

test "a nudge that's wrong or has no room is refused, and the last crops are kept" with scenarios {
  bad_form = "--nudge must be PANEL:RIGHT,DOWN, such as r1c2:3,-2, "
    + "in whole pixels from -1000 to 1000 (see --help)"
  (nudges, message) = each(
    ("r1c2:1.5,0", bad_form),
    ("r1c2:0,1001", bad_form),
    ("r3c1:0,0", `--nudge: this wall has no panel "r3c1"`),
    ("r2c1:1,0 --nudge r1c1:0,1 --nudge R2C1:1,0", "--nudge: r2c1 is given twice"),
    (
      "r1c2:0,-1",
      "r1c2 would be nudged outside the source: nudge it less, or make room with a smaller --scale",
    ),
    (
      "r2c2:-22,0",
      "r2c1 and r2c2 would show the same pixels once nudged: nudge less, or move them both",
    ),
  )
  with_tool(() => {
    write_file("crops.csv", even_crops)
    expect run_command("crop wall.json --nudge {nudges} {each("", "-o crops.csv")}")
      == refused(message)
    expect read_file("crops.csv") == even_crops
  })
}

test "a nudge doesn't save a wall that's refused without it" with scenarios {
  wall = sample_wall(2, 2)
  with_tool(() => {
    seen = photo_of(wall, [Hang {}, Hang { x: -12.0 }, Hang {}, Hang {}])
    expect crop_from(wall, seen).exit_code == 2
    expect crop_from(wall, seen, "--nudge r1c2:12,0") == crop_from(wall, seen)
  })
}

test "a poor fit is still named when a nudge has no room" with scenarios {
  wall = sample_wall(2, 2)
  with_tool(() => {
    seen = photo_of(wall, [Hang {}, Hang { tilt: 3.0 }, Hang {}, Hang {}])
    refusal = "bezelmap: r1c1 and r1c2 would show the same pixels once nudged: "
      + "nudge less, or move them both\n"
    expect crop_from(wall, seen, "--nudge r1c2:-11,0") == CommandResult {
      exit_code: 2,
      stderr: crop_from(wall, seen).stderr.replace(summary, refusal),
    }
  })
}

type Photo = no_dots | crooked | set_aside | bent

// The seams are wide enough for any of these nudges, so only the source's edge can refuse one.
test "a run with nudges is the run without them, with each crop moved by its own nudge" (
  steps: [(SmallDrift, SmallDrift)?; 6],
  photo: Photo,
  fills_source: Bool,
) with scenarios {
  wall = sample_wall(2, 3)
  var hangs = [Hang {}; 6]
  hangs[1] = Hang { x: 1.2, y: -2.3 }
  if photo == :set_aside { hangs[4] = Hang { tilt: 3.0, x: 40.0 } }
  command = "crop wall.json {if fills_source { "" } else { "--scale 1.25" }} " + match photo {
    :no_dots => ""
    :crooked | :set_aside => "dots.csv"
    :bent => "dots.csv --photo 6000x4000"
  }

  with_tool(() => {
    write_inputs(wall, bent_photo_of(wall, hangs, if photo == :bent { -4.0 } else { 0.0 }))
    plain = run_command(command)
    expect plain.exit_code == if photo == :set_aside { 1 } else { 0 }

    var expected = CommandResult { ..plain, stdout: "panel,x,y,width,height\n" }
    var nudges = "", is_inside = true
    for panel, line in plain.stdout.lines()[1..] {
      name = line.cut(',').0
      [x, y, width, height] =
        line.split(',').filter_map(cell => cell.to_int()) else panic("a rectangle has four numbers")
      (right, down) = steps[panel] else (0, 0)
      expected.stdout.add("{name},{x + right},{y + down},{width},{height}\n")
      if not (0 <= x + right <= 7680 - width and 0 <= y + down <= 4320 - height) {
        is_inside = false
      }

      if steps[panel] is not none {
        nudges = "--nudge {name}:{right},{down} {nudges}"
        expected.stderr.add("nudged {name} by {right},{down}\n")
      }
    }

    result = run_command("{command} {nudges}")
    if is_inside {
      expect result == expected
    } else {
      expect result.exit_code == 2 and result.stdout == ""
      expect result.stderr.contains("would be nudged outside the source")
    }
  })
}
