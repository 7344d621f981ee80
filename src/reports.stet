// What the commands print. Rows count up from the bottom and needles from the left, both from 1.
import unicode
import ./charts { Chart, Yarn }
import ./passes

fn yarn_label(chart: Chart, yarn: Yarn) -> Text {
  if chart.key.get(yarn) is some(name) { "{yarn} ({name})" } else { "{yarn}" }
}

pub fn pass_table(chart: Chart) -> Text {
  plan = passes.plan(chart)
  sequence = plan.flatten()
  var lines: List<List<Text>> = [["row", "pass", "yarn", "needles", "note"]]
  var done = 0, changes = 0
  for row, row_passes in plan {
    for pass in row_passes {
      needles = pass.needles.map(is_selected => if is_selected { "1" } else { "0" }).join("")
      var line: List<Text> = ["{row + 1}", "{done + 1}", "{pass.yarn}", needles]
      if done == 0 {
        line.push("start with {yarn_label(chart, pass.yarn)}")
      } else if passes.needs_change(sequence, done) {
        line.push("change to {yarn_label(chart, pass.yarn)}")
        changes += 1
      }

      lines.push(line)
      done += 1
    }
  }

  totals = [
    plan.size.with_noun("row"),
    done.with_noun("pass", "passes"),
    changes.with_noun("yarn change"),
  ]
  unicode.format_table(lines, [:right, :right]) + totals.join(", ") + "\n"
}
