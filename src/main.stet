// The command line, the files and the exit codes.
import cli
import io
import system
import ./pattern
import ./wall { Wall }

// Maps one source image onto a wall of panels, so that it lines up across the bezels.
type Command =
  | pattern(wall: cli.File, folder: cli.File)  // write each panel's dot pattern into a folder

Command is cli.Cli

// Why a command stopped, in words for the installer.
type Refusal { message: Text }

fn refusal(file: cli.File, reason: Str) -> Refusal {
  Refusal { message: "{file.text()}: {reason}" }
}

fn read_wall(file: cli.File) -> Wall {
  text = io.read(file.path())
  Wall.parse(text) catch e { fail refusal(file, "{e}") }
}

fn write_patterns(wall: Wall, folder: Path) {
  io.make_folders(folder)
  for panel in 0..wall.panel_count() {
    name = wall.panel_name(panel)
    io.save("{folder}/{name}.svg", pattern.draw(wall.panel, name), durable: false)
  }
}

fn run(command: Command) -> u8 {
  match command {
    :pattern(wall_file, folder) => write_patterns(read_wall(wall_file), folder.path())
  }

  0
}

fn main() -> u8 {
  command = cli.read<Command>("bezelmap") catch e { return cli.report(e) }
  run(command) catch e {
    message = match e {
      Refusal(refused) => refused.message
      io.Error(failure) => "{failure.unquoted()}"
    }

    io.report(2, "bezelmap: {system.unquoted_line(message)}")
  }
}
