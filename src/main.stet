// chase [SCENE] [-o FILE] [--seconds N] [--still] [--table]
//
// Only this module reads or writes anything.
import cli
import io
import system
import ./chase
import ./parse
import ./picture
import ./report
import ./scene { Scene }

// Works out a chase, and draws it as an animated SVG. With no SCENE, it reads standard input.
data Options {
  scene: cli.File?,
  out: cli.File?,                    // save to this file, and don't print
  seconds: Seconds = 12.0,           // how long the chase takes to play
  still: Bool,                       // draw only the finished chase, for printing
  table: Bool,                       // write the table of catches as text, in place of the picture
  max_steps: StepCount = 2_000_000,  // give up on the chase after this many steps
}

Options is cli.Cli {
  scene as "SCENE", out as "-o --out FILE", seconds as "--seconds N", max_steps as "--max-steps N"
}

type Seconds = F64 where 1e-3 <= it <= 1e9, "has to be from 0.001 to 1e9"
type StepCount = Int where it >= 1

// Why the command ends with an exit code other than 0.
type Failure { code: u8, message: Text }

const bad_scene: u8 = 1
const bad_file: u8 = 2
const unfinished: u8 = 3

// A scene as it was written. `file` is what it was read from, unless that's a stream.
type Source { bytes: List<u8>, file: io.Stat? }

fn read_source(named: cli.File?) -> Source {
  if named is some(file) {
    return Source { bytes: io.reader(file.path()).read_all(), file: io.stat(file.path()) }
  }

  redirected = io.open_stdin() else return Source { bytes: io.read_stdin(), file: none }
  Source { bytes: redirected.read_all(), file: redirected.stat() }
}

fn Source.scene(self) -> Scene {
  text = @bytes.utf8() else fail Failure { code: bad_scene, message: "the scene isn't UTF-8 text" }
  parse.scene(text) catch mistake {
    line = if mistake.line_number is some(number) { "line {number}: " } else { "" }
    fail Failure { code: bad_scene, message: "{line}{mistake.message}" }
  }
}

fn save(output: Str, out: cli.File?, source: Source) {
  if out is some(file)
      and source.file is some(scene_file)
      and io.stat(file.path()) is some(out_file)
      and out_file.is_same_file(scene_file) {
    fail Failure { code: bad_file, message: "the output would overwrite the scene" }
  }

  io.save_or_print(out?.path(), add => add(output))
}

fn run(options: Options) {
  source = read_source(options.scene) catch e { fail Failure { code: bad_file, message: "{e}" } }
  scene = source.scene()
  outcome = chase.run(scene, options.max_steps)
  seconds: F64? = if options.still { none } else { options.seconds }
  output = if options.table {
    report.text(scene, outcome)
  } else {
    picture.draw(scene, outcome, seconds)
  }

  save(output, options.out, source) catch io.Error(e) {
    fail Failure { code: bad_file, message: "{e}" }
  }

  if outcome.ending is :out_of_steps | :too_fine {
    fail Failure { code: unfinished, message: report.ending(outcome) }
  }
}

fn main() -> u8 {
  options = cli.read<Options>("chase") catch e { return cli.report(e) }
  run(options) catch failure {
    return io.report(failure.code, "chase: {system.unquoted_line(failure.message)}")
  }

  0
}
