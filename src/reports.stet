// What the commands print. Rows count up from the bottom and needles from the left, both from 1.
import unicode
import ./catalogs { Catalog }
import ./charts { Chart, Yarn }
import ./floats { Float }
import ./memories { Entry, Memory }
import ./passes { Fabric }
import ./pieces
import ./plans { Plan }
import ./sound_images { SoundImage }

fn yarn_label(chart: Chart, yarn: Yarn) -> Text {
  if chart.key.get(yarn) is some(name) { "{yarn} ({name})" } else { "{yarn}" }
}

pub fn pass_table(fabric: Fabric) -> Text {
  chart = fabric.chart
  sequence = fabric.passes.flatten()
  var lines: List<List<Text>> = [["row", "pass", "yarn", "needles", "note"]]
  var done = 0, changes = 0
  for row, row_passes in fabric.passes {
    for pass in row_passes {
      needles = pass.needles.map(is_selected => if is_selected { "1" } else { "0" }).join("")
      var line: List<Text> = ["{row + 1}", "{done + 1}", "{pass.yarn}", needles]
      if done == 0 {
        line.push("start with {yarn_label(chart, pass.yarn)}")
      } else if passes.needs_change(sequence, done) {
        line.push("change to {yarn_label(chart, pass.yarn)}")
        changes += 1
      }

      lines.push(line)
      done += 1
    }
  }

  totals = [
    chart.rows.size.with_noun("row"),
    done.with_noun("pass", "passes"),
    changes.with_noun("yarn change"),
  ]
  unicode.format_table(lines, [:right, :right]) + totals.join(", ") + "\n"
}

fn float_line(chart: Chart, float: Float) -> List<Text> {
  first = (float.after + 1) % chart.width + 1
  last = (float.after + float.length) % chart.width + 1
  needles = if float.length == 1 { "{first}" } else { "{first}-{last}" }
  place = if float.crosses_join(chart.width) { "{needles}, across the join" } else { needles }
  yarn = chart.rows[float.row][float.after]
  ["{float.row + 1}", yarn_label(chart, yarn), "{float.length}", place]
}

pub fn float_summary(chart: Chart, limit: Size) -> Text {
  longest = floats.find(chart).map(float => float.length).max() else return "no floats"
  count = floats.longer_than(chart, limit).size.with_noun("float")
  "{count} longer than {limit.with_noun("stitch", "stitches")} (the longest is {longest})"
}

pub fn float_table(chart: Chart, limit: Size) -> Text {
  summary = "{float_summary(chart, limit)}\n"
  var lines = floats.longer_than(chart, limit).map(float => float_line(chart, float))
  if lines.is_empty() { return summary }
  lines.insert(0, ["row", "yarn", "length", "behind needles"])
  unicode.format_table(lines, [:right, :left, :right]) + summary
}

const map_width = 64

// Each character stands for an equal share of memory, and shows as free only if all of it is.
fn memory_map(memory: Memory) -> Text {
  var map = ""
  for cell in 0..map_width {
    start = cell * memory.size / map_width
    end = ((cell + 1) * memory.size).ceil_div(map_width)
    is_directory = start < memories.directory_end(memory.entries.size)
    is_block = memory.entries.any(entry => entry.address < end and start < entry.end())
    map.push(if is_directory { 'D' } else if is_block { '#' } else { '.' })
  }

  "[{map}]"
}

fn pattern_totals(pattern: Fabric) -> List<Int> {
  sequence = pattern.passes.flatten()
  yarns = passes.yarns_in(sequence.map(pass => pass.yarn))
  [pattern.chart.width, pattern.chart.rows.size, yarns.size, sequence.size]
}

fn piece_totals(plan: Plan, catalog: Catalog) -> List<Int> {
  (yarn_count, pass_count) = pieces.count_yarns_and_passes(plan, catalog)
  [plan.width, plan.bands.sum(band => band.rows), yarn_count, pass_count]
}

fn entry_cells(entry: Entry, totals: [Int]) -> List<Text> {
  numbers = totals + [memories.entry_size + entry.block.size, entry.address]
  [entry.name] + numbers.map(number => number.with_commas())
}

fn entry_line(entry: Entry, catalog: Catalog) -> List<Text> {
  if catalog.pieces.get(entry.name) is some(plan) {
    entry_cells(entry, piece_totals(plan, catalog)) + ["piece"]
  } else {
    entry_cells(entry, pattern_totals(catalog.patterns[entry.name]))
  }
}

pub fn directory_table(image: SoundImage) -> Text {
  SoundImage { memory, catalog } = image
  var counts = catalog.patterns.size.with_noun("pattern")
  if not catalog.pieces.is_empty() { counts.add(", {catalog.pieces.size.with_noun("piece")}") }
  space = "{memory.free().with_commas()} of {memory.size.with_commas()} bytes free"
  summary = "{memory_map(memory)}\n{counts}, {space}\n"
  var lines = memory.entries.map(entry => entry_line(entry, catalog))
  if lines.is_empty() { return summary }
  lines.insert(0, ["name", "width", "rows", "yarns", "passes", "bytes", "address"])
  unicode.format_table(lines, [:left, :right, :right, :right, :right, :right, :right]) + summary
}
