// What the tests of commands expect: a result, an image left alone, or output that agrees with the
// model of the machine. The image is always the file m.
import server/scenarios { CommandResult, read_file_bytes, run_command }
import ../machine { Knitted }

pub fn printed(stdout: Str) -> CommandResult { CommandResult { stdout } }

pub fn failed(exit_code: u8, message: Str) -> CommandResult {
  CommandResult { exit_code, stderr: "knit: {message}\n" }
}

pub fn warned(warnings: [Text]) -> CommandResult {
  CommandResult { stderr: warnings.map(warning => "knit: warning: {warning}\n").join("") }
}

pub fn expect_unchanged(arguments: Str, result: CommandResult) {
  before = read_file_bytes("m")
  expect run_command(arguments) == result
  expect read_file_bytes("m") == before
}

pub fn knit_image() -> List<Knitted> {
  machine.knit_all(read_file_bytes("m") else panic("the image was made"))
}

pub fn expect_listed(patterns: [Knitted]) {
  lines =
    run_command("list m").stdout.replace(",", "").lines().map(line => line.words().list().join(" "))
  for at, knitted in patterns {
    Knitted { name, address, size, width, passes: sequence, rows, .. } = knitted
    yarns = Set.of(sequence.map(pass => pass.symbol))
    kind = if knitted.is_piece() { " piece" } else { "" }
    expect lines[at + 1]
      == "{name} {width} {rows.size} {yarns.size} {sequence.size} {20 + size} {address}{kind}"
  }
}

pub fn expect_passes_shown(knitted: Knitted) {
  listing = run_command("passes m {knitted.name}").stdout
  lines = listing.lines()
  expect lines.size == knitted.passes.size + 2
  for at, pass in knitted.passes {
    words = lines[at + 1].words().list()
    expect words[..4].join(" ") == "{pass.row} {at + 1} {pass.symbol} {pass.needles}"
    expect (words.size > 4) == knitted.changes_yarn(at)
  }
}

pub fn expect_piece_shown(piece: Knitted) {
  expect run_command("draw m {piece.name}") == printed(piece.drawing())
  expect_passes_shown(piece)

  // Each float is given as its row, its length and its needles.
  var seen = List<Text>()
  for row, line in piece.rows {
    stitches = line.char_list()
    for at, symbol in stitches {
      length = stitches[at + 1..].find(symbol) else continue
      if length == 1 { seen.push("{row + 1} 1 {at + 2}") }
      if length > 1 { seen.push("{row + 1} {length} {at + 2}-{at + 1 + length}") }
    }
  }

  result = run_command("floats m {piece.name} --max-float 0")
  lines =
    result.stdout.lines().filter(line => line.starts_with(" ")).map(line => line.words().list())
  expect lines.map(words => "{words[0]} {words.last_items(2).join(" ")}") == seen
  expect result.exit_code == if seen.is_empty() { 0 } else { 1 }
}
