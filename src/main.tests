// These tests run the real main on a simulated machine.
import server/scenarios { CommandResult, run_command, write_file }

const peak = ". = cream\n# = red\n\n...#....\n..###...\n"
const checks = "ab\nba\n"

fn with_tool(scene: fn()) {
  scenarios.run(main, autostart: false, files: [("peak.txt", peak), ("checks.txt", checks)], scene)
}

fn printed(stdout: Str) -> CommandResult { CommandResult { stdout } }

fn failed(exit_code: u8, message: Str) -> CommandResult {
  CommandResult { exit_code, stderr: "knit: {message}\n" }
}

test "draw shows a chart, and its repeats" with scenarios {
  with_tool(() => {
    expect run_command("draw peak.txt") == printed(peak)
    expect run_command("draw checks.txt --across 3") == printed("ababab\nbababa\n")
    expect run_command("draw checks.txt --across 0").exit_code == 2
  })
}

test "a chart that can't be read is named" with scenarios {
  with_tool(() => {
    write_file("bad.txt", "ab\nabc\n")
    expect run_command("draw bad.txt")
      == failed(2, "bad.txt: line 2: the row is 3 wide, but those above are 2 wide")
    expect run_command("draw gone.txt") == failed(2, "gone.txt: no such file or folder")
  })
}

test "passes lists the needles and yarn changes, row by row" with scenarios {
  with_tool(() => {
    expect run_command("passes peak.txt") == printed("""
      row  pass  yarn  needles   note
        1     1  #     00111000  start with # (red)
        1     2  .     11000111  change to . (cream)
        2     3  .     11101111
        2     4  #     00010000  change to # (red)
      2 rows, 4 passes, 2 yarn changes

      """)
  })
}

test "floats lists the long ones, and exits with 1 if there are any" with scenarios {
  with_tool(() => {
    listing = """
      row  yarn       length  behind needles
        1  . (cream)       3  3-5
        1  # (red)         5  6-2, across the join
        2  . (cream)       1  4
        2  # (red)         7  5-3, across the join
      4 floats longer than 0 stitches (the longest is 7)

      """
    expect run_command("floats peak.txt --max-float 0")
      == CommandResult { exit_code: 1, stdout: listing }
    expect run_command("floats peak.txt").stdout
      .ends_with("1 float longer than 5 stitches (the longest is 7)\n")
    expect run_command("floats peak.txt --max-float 7")
      == printed("0 floats longer than 7 stitches (the longest is 7)\n")

    write_file("stripes.txt", "aaaaaaaa\nbbbbbbbb\n")
    expect run_command("floats stripes.txt") == printed("no floats\n")
  })
}
