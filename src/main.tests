// These tests run the real main on a simulated machine.
import server/scenarios { CommandResult, run_command, write_file }

const peak = ". = cream\n# = red\n\n...#....\n..###...\n"
const checks = "ab\nba\n"

fn with_tool(scene: fn()) {
  scenarios.run(main, autostart: false, files: [("peak.txt", peak), ("checks.txt", checks)], scene)
}

fn printed(stdout: Str) -> CommandResult { CommandResult { stdout } }

fn failed(exit_code: u8, message: Str) -> CommandResult {
  CommandResult { exit_code, stderr: "knit: {message}\n" }
}

test "draw shows a chart, and its repeats" with scenarios {
  with_tool(() => {
    expect run_command("draw peak.txt") == printed(peak)
    expect run_command("draw checks.txt --across 3") == printed("ababab\nbababa\n")
    expect run_command("draw checks.txt --across 0").exit_code == 2
  })
}

test "a chart that can't be read is named" with scenarios {
  with_tool(() => {
    write_file("bad.txt", "ab\nabc\n")
    expect run_command("draw bad.txt")
      == failed(2, "bad.txt: line 2: the row is 3 wide, but those above are 2 wide")
    expect run_command("draw gone.txt") == failed(2, "gone.txt: no such file or folder")
  })
}

test "passes lists the needles and yarn changes, row by row" with scenarios {
  with_tool(() => {
    expect run_command("passes peak.txt") == printed("""
      row  pass  yarn  needles   note
        1     1  #     00111000  start with # (red)
        1     2  .     11000111  change to . (cream)
        2     3  .     11101111
        2     4  #     00010000  change to # (red)
      2 rows, 4 passes, 2 yarn changes

      """)
  })
}
