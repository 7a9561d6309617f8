// `crop` with --photo and --bend.
import vectors { vec2 }
import server/scenarios { CommandResult, read_file, run_command, write_file }
import ./commands {
  bent_photo_of, crop_from, even_crops, photo_of, poor_lines, put_in_line, refused, summary,
}
import ./dots { Dot }
import ./main { with_tool }
import ./photos { Hang, corners, corners_and_middle, hung_true, keep_dots, read_by_eye }
import ./samples { sample_wall }

test "the bend is reported after the table, and the fit and the crops are corrected"
    with scenarios {
  wall = sample_wall(2, 2)
  (bend, options, line) = each(
    (-2.0, "", "-2.00% (measured)"),
    (-0.004, "", "0.00% (measured)"),
    (10.004, "", "10.00% (measured)"),
    (-10.004, "", "-10.00% (measured)"),
    (3.25, "--bend 3.25", "3.25% (given)"),
    (-10.0, "--bend -10", "-10.00% (given)"),
    (0.0, "--bend -0", "0.00% (given)"),
  )
  hangs = [Hang {}, Hang { tilt: 0.25, scale: 1.001, x: -3.2, y: 4.6 }, Hang {}, Hang {}]
  with_tool(() => {
    perfect = crop_from(wall, photo_of(wall, hangs))
    expect crop_from(wall, bent_photo_of(wall, hangs, bend), "--photo 6000x4000 {options}")
      == CommandResult {
        stdout: perfect.stdout,
        stderr: perfect.stderr.replace(summary, "lens bend {line}\n{summary}"),
      }
  })
}

test "a bend that's given isn't measured, and one of 0 only adds its line" with scenarios {
  wall = sample_wall(2, 2)
  with_tool(() => {
    seen = read_by_eye(bent_photo_of(wall, hung_true(wall), each(0.5, -6.0)))
    (plain, given) = (crop_from(wall, seen), crop_from(wall, seen, "--photo 6000x4000 --bend 0"))
    line = "lens bend 0.00% (given)\n"
    expect given.stderr.contains(line)
    expect CommandResult { ..given, stderr: given.stderr.replace(line, "") } == plain
  })
}

test "a measured bend that's out of range is refused, after any poor panel is named"
    with scenarios {
  wall = sample_wall(2, 2)
  (bend, text) = each((-12.0, "-12.00%"), (-10.006, "-10.01%"), (10.006, "10.01%"))
  with_tool(() => {
    write_file("crops.csv", "the last crops")
    seen = bent_photo_of(wall, [Hang {}, Hang {}, Hang { tilt: 3.0 }, Hang {}], bend)
    result = crop_from(wall, seen, "--photo 6000x4000 -o crops.csv")
    expect result.exit_code == 2
      and result.stdout == ""
      and read_file("crops.csv") == "the last crops"
    expect poor_lines(result) == ["poor fit: r2c1: it's tilted by 3.00 degrees{put_in_line}"]
    expect result.stderr.contains("bezelmap: the lens's bend was measured as {text}, but")
  })
}

test "measuring a bend takes nine dots in all, and giving one doesn't" with scenarios {
  wall = sample_wall(1, 2)
  with_tool(() => {
    var seen = bent_photo_of(wall, [Hang {}, Hang {}], -4.5)
    keep_dots(edit seen[0], corners)
    keep_dots(edit seen[1], corners_and_middle)
    nine = crop_from(wall, seen, "--photo 6000x4000")
    expect nine.exit_code == 0 and nine.stderr.contains("lens bend -4.50% (measured)")
    keep_dots(edit seen[1], corners)
    expect crop_from(wall, seen, "--photo 6000x4000") == refused(
      "dots.csv: measuring the lens's bend takes at least 9 dots, but there are 8: "
        + "enter more, or give a known bend with --bend"
    )
    expect crop_from(wall, seen, "--photo 6000x4000 --bend -4.5").stdout == nine.stdout
  })
}

test "no bend is made up from four dots, when a wall's other panel doesn't fit" with scenarios {
  wall = sample_wall(1, 2)
  with_tool(() => {
    var seen = bent_photo_of(wall, [Hang {}, Hang {}], -4.5)
    right = seen[1]
    seen[1] = right.map(dot => Dot { ..dot, at: right[dot.number % 9].at })
    keep_dots(edit seen[0], corners_and_middle)
    five = crop_from(wall, seen, "--photo 6000x4000")
    expect five.exit_code == 1 and five.stderr.contains("lens bend -4.50% (measured)")
    keep_dots(edit seen[0], corners)
    four = crop_from(wall, seen, "--photo 6000x4000")
    expect four.exit_code == 2 and four.stdout == "" and not four.stderr.contains("(measured)")
    expect poor_lines(four) is [line] and line.starts_with("poor fit: r1c2: ")
    expect four.stderr.ends_with("give a known bend with --bend\n")
    expect crop_from(wall, seen, "--photo 6000x4000 --bend -4.5").stdout == five.stdout
  })
}

test "if either of two panels may be the wrong one, and that changes the bend, it's refused"
    with scenarios {
  wall = sample_wall(1, 2)
  with_tool(() => {
    hangs = [Hang {}, Hang { stretch: vec2(0.95, 1.0) }]
    seen = [bent_photo_of(wall, hangs, -4.0)[0], bent_photo_of(wall, hangs, -2.0)[1]]
    result = crop_from(wall, seen, "--photo 6000x4000")
    expect result.exit_code == 2
      and result.stdout == ""
      and not result.stderr.contains("(measured)")
    expect poor_lines(result).size == 2
    expect result.stderr.ends_with("give a known bend with --bend\n")
    given = crop_from(wall, seen, "--photo 6000x4000 --bend -4")
    expect given.exit_code == 1 and given.stdout == run_command("crop wall.json --scale 1").stdout
  })
}

test "a dot that's outside the photo is refused, even if the bend is given" with scenarios {
  wall = sample_wall(2, 2)
  with_tool(() => {
    var seen = bent_photo_of(wall, hung_true(wall), 0.0)
    seen[1][2].at.y = 4000.5
    expect crop_from(wall, seen, "--photo 6000x4000 {each("", "--bend 0")}")
      == refused("dots.csv: line 13: dot 3 of r1c2 is outside the 6000x4000 photo")
  })
}

test "--photo and --bend are refused if they're out of place or have a bad value" with scenarios {
  wall = sample_wall(2, 2)
  with_tool(() => {
    expect run_command("crop wall.json --photo 6000x4000")
      == refused("--photo needs a dots file (see --help)")
    seen = bent_photo_of(wall, hung_true(wall), 0.0)
    expect crop_from(wall, seen, "--bend 0") == refused("--bend needs --photo (see --help)")
    for size in [
      "6000", "6000x", "0x4000", "6000x1000001", "6000.5x4000", "6000x4000x1", "-1x4000",
    ] {
      expect crop_from(wall, seen, "--photo {size}")
        == refused("--photo must be WIDTHxHEIGHT, in whole pixels from 1 to 1,000,000 (see --help)")
    }

    for bend in ["10.01", "-10.01", "1.234", "2%", "nan"] {
      result = crop_from(wall, seen, "--photo 6000x4000 --bend {bend}")
      expect result.exit_code == 2
        and result.stdout == ""
        and result.stderr.starts_with("bezelmap: --bend ")
    }

    expect crop_from(wall, seen, "--photo 1000000x1000000 --bend 0").stdout == even_crops
  })
}

test "a bend that's out of range points to --help, which gives the range" with scenarios {
  with_tool(() => {
    result = run_command("crop wall.json dots.csv --photo 6000x4000 --bend 10.01")
    expect result.stderr.ends_with("(see --help)\n")
    help = run_command("crop --help").stdout
    expect help.lines().any(line => line.contains("--bend") and line.contains("-10 to 10"))
  })
}
