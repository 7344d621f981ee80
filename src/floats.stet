// A float is the loose strand between two stitches of a yarn, behind stitches of other colors.
import ./charts { Chart, Yarn }
import ./passes { Pass, Fabric }

// The yarn leaves the stitch on needle `after`, and passes behind `length` stitches to its right.
pub data Float { row: Int, after: Int, length: Int }

// The yarn at a position in fabric that repeats the row without end.
spec fn yarn_at(row: [Yarn], position: Int) -> Yarn? {
  if row.size == 0 { none } else { row[position.floor_mod(row.size)] }
}

// In that fabric, the yarn at `position` is next knitted after exactly `length` other stitches.
spec fn skips(row: [Yarn], position: Int, length: Int) -> Bool {
  yarn = yarn_at(row, position)
  length >= 0
    and yarn_at(row, position + length + 1) == yarn
    and every between in position + 1..position + length + 1 { yarn_at(row, between) != yarn }
}

fn stitches_skipped(row: [Yarn], needle: Int) -> Int {
  require 0 <= needle < row.size
  claim skips(row, needle, result)
  claim result < row.size

  var length = 0
  while row[(needle + length + 1) % row.size] != row[needle] {
    invariant 0 <= length < row.size
    invariant every between in needle + 1..needle + length + 1 {
      yarn_at(row, between) != row[needle]
    }

    length += 1
  }

  length
}

spec fn is_float(chart: Chart, float: Float) -> Bool {
  0 <= float.row < chart.rows.size
    and 0 <= float.after < chart.width
    and float.length > 0
    and skips(chart.rows[float.row], float.after, float.length)
    and (not chart.is_flat or float.after + float.length + 1 < chart.width)
}

// No stitch's float is listed twice, so the size of the list is the number of floats.
spec fn are_in_order(floats: [Float]) -> Bool {
  every at, float in floats {
    every earlier in floats[..at] { (earlier.row, earlier.after) < (float.row, float.after) }
  }
}

// Returns the floats that start in one repeat, from the bottom row up and from left to right.
pub fn find(chart: Chart) -> List<Float> {
  claim every float: Float { result.has(float) == is_float(chart, float) }
  claim are_in_order(result)

  var floats = List<Float>()
  for row, stitches in chart.rows {
    for after in 0..chart.width {
      invariant every float: Float {
        floats.has(float) == (is_float(chart, float) and (float.row, float.after) < (row, after))
      }

      found = Float { row, after, length: stitches_skipped(stitches, after) }
      if chart.is_flat and found.crosses_join(chart.width) { continue }
      if found.length > 0 { floats.push(found) }
    }
  }

  floats
}

pub fn longer_than(chart: Chart, limit: Size) -> List<Float> {
  claim every float: Float {
    result.has(float) == (is_float(chart, float) and float.length > limit)
  }

  claim are_in_order(result)

  find(chart).filter(float => float.length > limit)
}

// In flat fabric, a float is just a gap between two stitches of one yarn in the row as it's drawn.
pub proof fn flat_floats_are_gaps(chart: Chart, row: Size, after: Size, length: Size) {
  require chart.is_flat and row < chart.rows.size and after < chart.width

  spec stitches = chart.rows[row]
  claim find(chart).has(Float { row, after, length })
    == (length > 0 and stitches[after + 1..].find(stitches[after]) == length)

  prove every at, yarn in stitches { yarn_at(stitches, at) == yarn }
}

// If a chart passes, no stitch leaves a strand to snag: its yarn is caught again within the limit.
// In flat fabric, a yarn's last stitch in a row leaves no strand at all.
pub proof fn nothing_snags(chart: Chart, limit: Size, row: Size, needle: Size) {
  require row < chart.rows.size and needle < chart.width
  require not chart.is_flat or chart.rows[row][needle + 1..].has(chart.rows[row][needle])
  claim if longer_than(chart, limit).is_empty() {
    any next in needle + 1..needle + limit + 2 {
      yarn_at(chart.rows[row], next) == chart.rows[row][needle]
    }
  }

  length = stitches_skipped(chart.rows[row], needle)
  prove every later in needle + 1..chart.width {
    yarn_at(chart.rows[row], later) == chart.rows[row][later]
  }

  prove length == 0 or is_float(chart, Float { row, after: needle, length })
}

// Where the pass repeats from side to side, at most `limit` stitches lie between `needle` and the
// next one that it knits.
spec fn knits_again_within(pass: Pass, needle: Int, limit: Int) -> Bool {
  width = pass.needles.size
  width > 0 and any next in needle + 1..needle + limit + 2 { pass.needles[next.floor_mod(width)] }
}

spec fn leaves_strand(pass: Pass, needle: Int, is_flat: Bool) -> Bool {
  pass.needles.get(needle) == true and (not is_flat or pass.needles[needle + 1..].has(true))
}

spec fn carries_within(pass: Pass, limit: Int, is_flat: Bool) -> Bool {
  every needle in 0..pass.needles.size {
    if leaves_strand(pass, needle, is_flat) { knits_again_within(pass, needle, limit) }
  }
}

pub spec fn has_no_long_strand(fabric: Fabric, limit: Int) -> Bool {
  every row_passes in fabric.passes {
    every pass in row_passes { carries_within(pass, limit, fabric.chart.is_flat) }
  }
}

// In a regular row, a pass knits every stitch of its color, so its strands are that color's floats.
proof fn pass_follows_color(fabric: Fabric, limit: Size, row: Size, pass: Pass) {
  require row < fabric.passes.size and passes.is_regular(fabric.passes[row])
  require fabric.passes[row].has(pass), longer_than(fabric.chart, limit).is_empty()
  claim carries_within(pass, limit, fabric.chart.is_flat)

  stitches = fabric.chart.rows[row]
  prove every needle, yarn in stitches { pass.needles[needle] == (yarn == pass.yarn) }
  prove every needle in 0..pass.needles.size {
    if leaves_strand(pass, needle, fabric.chart.is_flat) { knits_again_within(pass, needle, limit) }
  } by {
    nothing_snags(fabric.chart, limit, row, needle)
  }
}

pub proof fn no_pass_snags(fabric: Fabric, limit: Size) {
  require fabric.has_regular_rows(), longer_than(fabric.chart, limit).is_empty()
  claim has_no_long_strand(fabric, limit)

  prove every row, row_passes in fabric.passes {
    every pass in row_passes { carries_within(pass, limit, fabric.chart.is_flat) }
  } by {
    pass_follows_color(fabric, limit, row, pass)
  }
}

// Says whether the strand is next knitted in the following repeat.
pub fn Float.crosses_join(self, width: charts.Width) -> Bool {
  // The stitches at its two ends are in different repeats.
  claim if 0 <= @after < width and @length >= 0 {
    result == (@after / width != (@after + @length + 1) / width)
  }

  @after + @length + 1 >= width
}
