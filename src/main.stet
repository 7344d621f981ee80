// The command line. Only this module reads and writes files.
import cli
import io
import system
import ./charts { Chart }
import ./reports

// Packs colorwork charts into a knitting machine's memory image.
type Command =
  | draw(file: cli.File, DrawOptions)  // draw a chart
  | passes(file: cli.File)             // list its passes and yarn changes

data DrawOptions {
  across: Repeats = 1,  // repeat the pattern N times from side to side
}

type Repeats = Int where 1 <= it <= charts.needle_count

Command is cli.Cli

// The ways that a run can fail. Each holds the message for the user.
type Failure = unusable_file(Text)

fn read_chart(file: cli.File) -> Chart {
  text = io.read_text(file.path())
  charts.parse(text) catch e { fail Failure.unusable_file("{file.text()}: {e}") }
}

fn print(text: Str) { io.with_stdout(write => write(text)) }

fn run(command: Command) {
  match command {
    :draw(file, options) => print(read_chart(file).draw(options.across))
    :passes(file) => print(reports.pass_table(read_chart(file)))
  }
}

fn report(exit_code: u8, message: Str) -> u8 {
  io.report(exit_code, "knit: {system.unquoted_line(message)}")
}

fn main() -> u8 {
  command = cli.read<Command>("knit") catch e { return cli.report(e) }
  run(command) catch failure {
    return match failure {
      Failure(:unusable_file(message)) => report(2, message)
      io.Error(e) => report(2, e.unquoted())
    }
  }

  0
}
