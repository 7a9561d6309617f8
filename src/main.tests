// These tests run the real main on a simulated machine.
import server/scenarios { CommandResult, read_file, run_command, write_file }
import ./samples { sample_wall_json }

fn with_tool(scene: fn()) {
  scenarios.run(main, autostart: false, files: [("wall.json", sample_wall_json)], scene)
}

fn refused(message: Str) -> CommandResult {
  CommandResult { exit_code: 2, stderr: "bezelmap: {message}\n" }
}

test "pattern writes a picture for each panel, with its name on it" with scenarios {
  with_tool(() => {
    expect run_command("pattern wall.json out") == CommandResult {}
    for name in ["r1c1", "r1c2", "r2c1", "r2c2"] {
      expect read_file("out/{name}.svg") is some(picture) and picture.contains(">{name}<")
    }
  })
}

test "a missing or faulty wall file is refused" with scenarios {
  with_tool(() => {
    expect run_command("pattern x.json out") == refused("x.json: no such file or folder")
    write_file("x.json", sample_wall_json.replace(`"rows": 2`, `"rows": 0`))
    expect run_command("pattern x.json out") == refused(`x.json: "rows": must be 1 to 256`)
  })
}

const even_crops = """
  panel,x,y,width,height
  r1c1,1915,1072,1920,1080
  r1c2,3845,1072,1920,1080
  r2c1,1915,2167,1920,1080
  r2c2,3845,2167,1920,1080

  """

const summary =
  "scale 1: crops of 1920x1080, bezels hide 10 px between columns and 15 px between rows\n"

test "crop prints an even grid, or saves it" with scenarios {
  with_tool(() => {
    expect run_command("crop wall.json --scale 1")
      == CommandResult { stdout: even_crops, stderr: summary }
    expect run_command("crop wall.json --scale 1 -o crops.csv") == CommandResult { stderr: summary }
    expect read_file("crops.csv") == even_crops
  })
}

test "with no scale, the crops fill the source" with scenarios {
  with_tool(() => {
    expect run_command("crop wall.json").stdout == """
      panel,x,y,width,height
      r1c1,15,0,3814,2145
      r1c2,3850,0,3814,2145
      r2c1,15,2174,3814,2145
      r2c2,3850,2174,3814,2145

      """
  })
}

test "a scale that can't work is refused, and the last crops are kept" with scenarios {
  with_tool(() => {
    write_file("crops.csv", even_crops)
    expect run_command("crop wall.json --scale 2 -o crops.csv")
      == refused("at this scale the wall needs a source of 7701x4349, but it's 7680x4320")
    expect run_command("crop wall.json --scale 0.0001 -o crops.csv")
      == refused("the scale or the source is too small to give each panel a pixel")
    expect run_command("crop wall.json --scale 0 -o crops.csv").exit_code == 2
    expect read_file("crops.csv") == even_crops
  })
}

test "the output can't replace an input" with scenarios {
  with_tool(() => {
    expect run_command("crop wall.json -o ./wall.json")
      == refused("./wall.json: the output would overwrite an input")
  })
}

test "pattern writes a blank form, but never over one that's been filled in" with scenarios {
  with_tool(() => {
    expect run_command("pattern wall.json out") == CommandResult {}
    expect read_file("out/dots.csv") is some(form) and form.starts_with("panel,dot,x,y\nr1c1,1,,\n")
    write_file("out/dots.csv", "filled in")
    expect run_command("pattern wall.json out")
      == CommandResult { stderr: "dots.csv is already there, and was left as it is\n" }
    expect read_file("out/dots.csv") == "filled in"
  })
}
