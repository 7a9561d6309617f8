// The command line, the files and the exit codes.
import cli
import io
import system
import ./dots
import ./faults
import ./layout { Offset, Scale }
import ./lens { Bend, Correction, PhotoSize }
import ./nudge { Move, Nudge }
import ./pattern
import ./placement
import ./report
import ./rules
import ./search { Verdict }
import ./wall { Wall }

// Maps one source image onto a wall of panels, so that it lines up across the bezels.
type Command =
  | pattern(wall: cli.File, folder: cli.File)  // write dot patterns, and a blank dots.csv
  | crop(CropOptions)                          // write each panel's rectangle of the source, as CSV

data CropOptions {
  wall: cli.File,
  // the dots' positions in the photo (default: assume that every panel hangs true)
  dots: cli.File?,
  // photo pixels by which a dot may miss before the fit is poor
  tolerance: Tolerance = faults.default_tolerance,
  // the uncropped photo's size in pixels, to measure the lens's bend and correct for it
  photo: PhotoSize?,
  // the lens's known bend, from -10 to 10, negative for a barrel (default: measure it)
  bend: Bend?,
  scale: Scale?,  // source pixels for each panel pixel (default: fill the source)
  // move a panel's rectangle by whole source pixels, as in r1c2:3,-2 (once for each panel)
  nudges: List<Nudge>,
  out: cli.File?,  // write the rectangles to this file, and not to standard output
}
  where photo is none or dots is not none, "--photo needs a dots file",
    bend is none or photo is not none, "--bend needs --photo"

type Tolerance = F64 where it > 0.0, "must be above 0"

Command is cli.Cli

CropOptions is cli.Cli {
  wall as "WALL",
  dots as "DOTS",
  tolerance as "--tolerance PX",
  photo as "--photo WIDTHxHEIGHT",
  bend as "--bend PERCENT",
  nudges as "--nudge PANEL:RIGHT,DOWN",
  out as "-o --out"
}

// The rectangles that are written are a layout that `plan` gave for that wall, after `apply` has
// nudged it, so the claims of both apply.
claim before report.crops_csv(listed_wall, listed) {
  any layout.plan(planned_wall, _, _) returned planned {
    planned_wall == listed_wall and any nudge.apply(crops, _, source) returned nudged {
      crops == planned.crops and source == listed_wall.source and nudged == listed
    }
  }
}

claim before io.save_or_print(_, _) { layout.plan returned _ }

// Where a panel that's set aside was measured to be is used for no rectangle, nor for the scale.
// It's put in line with the others, which follow their fits.
claim before layout.plan(wall, offsets, _) {
  every search.fit_panels(_, _, tolerance, _) returned fitted {
    rules.are_in_line(offsets, wall, fitted.panels, tolerance)
  }
}

claim before layout.filling_scale(wall, offsets) {
  every search.fit_panels(_, _, tolerance, _) returned fitted {
    rules.are_in_line(offsets, wall, fitted.panels, tolerance)
  }
}

// No rectangle is worked out from a bend that wasn't reported, or that's reported as out of range.
claim before layout.plan(_, _, _) {
  every search.fit_panels(_, _, _, correction) returned fitted {
    correction is :uncorrected
      or (-10 <= fitted.bend <= 10 and any report.bend_line(bend, how) returned some(line) {
        bend == fitted.bend and how == correction and io.print_error(line) called
      })
  }
}

// Exit codes.
const success: u8 = 0
const poor_fit: u8 = 1
const stopped: u8 = 2

// Why a command stopped, in words for the installer.
type Refusal { message: Text }

fn refusal(file: cli.File, reason: Str) -> Refusal {
  Refusal { message: "{file.text()}: {reason}" }
}

fn read_wall(file: cli.File) -> Wall {
  text = io.read(file.path())
  Wall.parse(text) catch e { fail refusal(file, "{e}") }
}

fn write_patterns(wall: Wall, folder: Path) {
  io.make_folders(folder)
  for panel in 0..wall.panel_count() {
    name = wall.panel_name(panel)
    io.save("{folder}/{name}.svg", pattern.draw(wall.panel, name), durable: false)
  }

  // A form that's already there may hold an hour of typing, so it's never replaced.
  io.save_new("{folder}/dots.csv", dots.blank_form(wall)) catch io.Error { reason: :exists, .. } {
    io.print_error("dots.csv is already there, and was left as it is")
  }
}

fn CropOptions.correction(self) -> Correction {
  size = @photo else return :uncorrected
  if @bend is some(bend) { :given(size, bend) } else { :measured(size) }
}

fn fit_from_file(wall: Wall, file: cli.File, options: CropOptions) -> Verdict {
  text = io.read_text(file.path())
  seen = dots.parse(wall, text, options.photo) catch e { fail refusal(file, "{e}") }
  correction = options.correction()
  count = seen.sum(panel => panel.size)
  if correction is :measured(_) and count < lens.min_dots_to_measure {
    fail refusal(
      file,
      "measuring the lens's bend takes at least {lens.min_dots_to_measure} dots, "
        + "but there are {count}: enter more, or give a known bend with --bend",
    )
  }

  search.fit_panels(wall, seen, options.tolerance, correction) catch _ {
    fail refusal(file, "these dots don't look like the wall")
  }
}

fn refuse_unusable_bend(fitted: Verdict) {
  // A disputed bend gets the same words as one from too few dots, as README.md says.
  if fitted.bend_doubt is not none {
    fail Refusal {
      message: "too few dots fit to measure the lens's bend: "
        + "check the dots, or give a known bend with --bend",
    }
  }

  if Bend.of(fitted.bend) is none {
    fail Refusal {
      message: "the lens's bend was measured as {fitted.bend}%, but only -10% to 10% can be "
        + "corrected: check the dots and --photo, or give a known bend with --bend",
    }
  }
}

fn refuse_to_overwrite(input: cli.File?, out: cli.File?) {
  (some(source), some(target)) = (input, out) else return
  if io.is_same_file(source.path(), target.path()) {
    fail refusal(target, "the output would overwrite an input")
  }
}

fn moves_for(wall: Wall, nudges: [Nudge]) -> List<Move?> {
  nudge.by_panel(wall, nudges) catch e {
    fail Refusal {
      message: match e {
        :unknown(name) => "--nudge: this wall has no panel \"{name}\""
        :repeated(name) => "--nudge: {name} is given twice"
      },
    }
  }
}

fn write_crops(wall: Wall, offsets: [Offset], moves: [Move?], options: CropOptions) {
  scale = options.scale else layout.filling_scale(wall, offsets)
  planned = layout.plan(wall, offsets, scale) catch e {
    fail Refusal { message: report.explain(wall, e) }
  }

  crops = nudge.apply(planned.crops, moves, wall.source) catch e {
    fail Refusal { message: report.explain_no_room(wall, e) }
  }

  io.save_or_print(options.out?.path(), add => add(report.crops_csv(wall, crops)))
  io.print_error(report.layout_summary(planned))
  for line in report.nudge_lines(wall, moves) { io.print_error(line) }
}

// Returns the exit code.
fn crop(options: CropOptions) -> u8 {
  claim if succeeds { write_crops returned _ and (result == 0 or result == 1) }
  claim if succeeds and options.dots is none { result == 0 }
  claim if succeeds and options.dots is not none {
    any report.poor_fits(_, _, _) returned lines { lines.is_empty() == (result == 0) }
  }

  claim if succeeds and result == 0 {
    every search.fit_panels(wall, _, _, _) returned fitted {
      every fit in fitted.panels {
        not faults.must_set_aside(fit, wall.panel, options.tolerance)
      }
    }
  }

  // Each panel is moved by the nudge that was given for it.
  claim before nudge.apply(_, moves, _) {
    any layout.plan(wall, _, _) returned _ { rules.are_matched(moves, wall, options.nudges) }
  }

  refuse_to_overwrite(options.wall, options.out)
  refuse_to_overwrite(options.dots, options.out)
  wall = read_wall(options.wall)
  moves = moves_for(wall, options.nudges)
  dots_file = options.dots else {
    write_crops(wall, List.filled(wall.panel_count(), Offset {}), moves, options)
    return success
  }

  // Poor panels are named first, since they're the likely cause if the crops are then refused.
  fitted = fit_from_file(wall, dots_file, options)
  fits = fitted.panels
  poor_fits = report.poor_fits(wall, fits, options.tolerance)
  io.print_error(report.fit_table(wall, fits))
  if fitted.bend_doubt is none
      and report.bend_line(fitted.bend, options.correction()) is some(line) {
    io.print_error(line)
  }

  for line in poor_fits { io.print_error(line) }

  refuse_unusable_bend(fitted)
  write_crops(wall, placement.offsets(wall, fits, options.tolerance), moves, options)
  if poor_fits.is_empty() { success } else { poor_fit }
}

fn run(command: Command) -> u8 {
  match command {
    :pattern(wall_file, folder) => {
      write_patterns(read_wall(wall_file), folder.path())
      success
    }
    :crop(options) => crop(options)
  }
}

fn main() -> u8 {
  command = cli.read<Command>("bezelmap") catch e { return cli.report(e) }
  run(command) catch e {
    message = match e {
      Refusal(refused) => refused.message
      io.Error(failure) => "{failure.unquoted()}"
    }

    io.report(stopped, "bezelmap: {system.unquoted_line(message)}")
  }
}
