// The examples in README.md, run in order on the project's own charts and plans.
import server/scenarios { run_command, write_file }
import ../main { with_tool }

const readme: [u8] = embed "../../README.md"
const chart_files = embed "../../charts/"
const plan_files = embed "../../plans/"

test "each example in README.md prints what it shows" with scenarios {
  examples = readme.utf8_lossy().split_text("    $ knit ").list()
  expect examples.size > 1
  with_tool(() => {
    for (name, bytes) in chart_files { write_file("charts/{name}", bytes) }
    for (name, bytes) in plan_files { write_file("plans/{name}", bytes) }

    for example in examples[1..] {
      lines = example.lines()
      end = lines[1..].find_where(line => not line.is_empty() and not line.starts_with("    "))
      shown = lines[1..].first_items(end else lines.size).map(line => line.trim_prefix("    "))
      result = run_command(lines[0])
      expect (result.stdout + result.stderr).trim_end() == shown.join("\n").trim_end()
    }
  })
}
