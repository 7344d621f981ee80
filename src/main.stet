// The command line. Only this module reads and writes files.
import cli
import io
import system
import ./charts { Chart }
import ./floats
import ./reports

const usual_max_float = 5

// Packs colorwork charts into a knitting machine's memory image.
type Command =
  | draw(file: cli.File, DrawOptions)     // draw a chart
  | passes(file: cli.File)                // list its passes and yarn changes
  | floats(file: cli.File, FloatOptions)  // list its long floats, and exit with 1 if there are any

data DrawOptions {
  across: Repeats = 1,  // repeat the pattern N times from side to side
}

data FloatOptions {
  max_float: Size = usual_max_float,  // a float may pass behind N stitches
}

type Repeats = Int where 1 <= it <= charts.needle_count

Command is cli.Cli

// The ways that a run can fail. Each holds the message for the user.
type Failure = unusable_file(Text)

fn read_chart(file: cli.File) -> Chart {
  text = io.read_text(file.path())
  charts.parse(text) catch e { fail Failure.unusable_file("{file.text()}: {e}") }
}

fn print(text: Str) { io.with_stdout(write => write(text)) }

fn check_floats(chart: Chart, limit: Size) -> u8 {
  claim if succeeds { (result == 0) == floats.longer_than(chart, limit).is_empty() }

  print(reports.float_table(chart, limit))
  if floats.longer_than(chart, limit).is_empty() { 0 } else { 1 }
}

fn run(command: Command) -> u8 {
  match command {
    :draw(file, options) => print(read_chart(file).draw(options.across))
    :passes(file) => print(reports.pass_table(read_chart(file)))
    :floats(file, options) => return check_floats(read_chart(file), options.max_float)
  }

  0
}

fn report(exit_code: u8, message: Str) -> u8 {
  io.report(exit_code, "knit: {system.unquoted_line(message)}")
}

fn main() -> u8 {
  command = cli.read<Command>("knit") catch e { return cli.report(e) }
  run(command) catch failure {
    match failure {
      Failure(:unusable_file(message)) => report(2, message)
      io.Error(e) => report(2, e.unquoted())
    }
  }
}
