// These tests run the real main on a simulated machine.
import server/scenarios { CommandResult, read_file, run_command, write_file }
import ./samples { sample_wall_json }

fn with_tool(scene: fn()) {
  scenarios.run(main, autostart: false, files: [("wall.json", sample_wall_json)], scene)
}

fn refused(message: Str) -> CommandResult {
  CommandResult { exit_code: 2, stderr: "bezelmap: {message}\n" }
}

test "pattern writes a picture for each panel, with its name on it" with scenarios {
  with_tool(() => {
    expect run_command("pattern wall.json out") == CommandResult {}
    for name in ["r1c1", "r1c2", "r2c1", "r2c2"] {
      expect read_file("out/{name}.svg") is some(picture) and picture.contains(">{name}<")
    }
  })
}

test "a missing or faulty wall file is refused" with scenarios {
  with_tool(() => {
    expect run_command("pattern x.json out") == refused("x.json: no such file or folder")
    write_file("x.json", sample_wall_json.replace(`"rows": 2`, `"rows": 0`))
    expect run_command("pattern x.json out") == refused(`x.json: "rows": must be 1 to 256`)
  })
}
