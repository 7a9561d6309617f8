// The command line, the files and the exit codes.
import cli
import io
import system
import ./dots
import ./layout { Offset, Scale }
import ./pattern
import ./report
import ./wall { Wall }

// Maps one source image onto a wall of panels, so that it lines up across the bezels.
type Command =
  | pattern(wall: cli.File, folder: cli.File)  // write dot patterns, and a blank dots.csv
  | crop(CropOptions)                          // write each panel's rectangle of the source, as CSV

data CropOptions {
  wall: cli.File,
  scale: Scale?,   // source pixels for each panel pixel (default: fill the source)
  out: cli.File?,  // write the rectangles to this file, and not to standard output
}

Command is cli.Cli
CropOptions is cli.Cli { wall as "WALL", scale as "--scale", out as "-o --out" }

// Why a command stopped, in words for the installer.
type Refusal { message: Text }

fn refusal(file: cli.File, reason: Str) -> Refusal {
  Refusal { message: "{file.text()}: {reason}" }
}

fn read_wall(file: cli.File) -> Wall {
  text = io.read(file.path())
  Wall.parse(text) catch e { fail refusal(file, "{e}") }
}

fn write_patterns(wall: Wall, folder: Path) {
  io.make_folders(folder)
  for panel in 0..wall.panel_count() {
    name = wall.panel_name(panel)
    io.save("{folder}/{name}.svg", pattern.draw(wall.panel, name), durable: false)
  }

  // A form that's already there may hold an hour of typing, so it's never replaced.
  io.save_new("{folder}/dots.csv", dots.blank_form(wall)) catch io.Error { reason: :exists, .. } {
    io.print_error("dots.csv is already there, and was left as it is")
  }
}

fn crop(options: CropOptions) {
  if options.out is some(out) and io.is_same_file(out.path(), options.wall.path()) {
    fail refusal(out, "the output would overwrite an input")
  }

  wall = read_wall(options.wall)
  offsets = List.filled(wall.panel_count(), Offset {})
  scale = options.scale else layout.filling_scale(wall, offsets)
  planned = layout.plan(wall, offsets, scale) catch e {
    fail Refusal { message: report.explain(wall, e) }
  }

  io.save_or_print(options.out?.path(), add => add(report.crops_csv(wall, planned)))
  io.print_error(report.layout_summary(planned))
}

fn run(command: Command) -> u8 {
  match command {
    :pattern(wall_file, folder) => write_patterns(read_wall(wall_file), folder.path())
    :crop(options) => crop(options)
  }

  0
}

fn main() -> u8 {
  command = cli.read<Command>("bezelmap") catch e { return cli.report(e) }
  run(command) catch e {
    message = match e {
      Refusal(refused) => refused.message
      io.Error(failure) => "{failure.unquoted()}"
    }

    io.report(2, "bezelmap: {system.unquoted_line(message)}")
  }
}
