// The carriage holds one yarn at a time, so a row is knitted in one pass for each of its colors.
part proofs/passes

import ./charts { Chart, Width, Yarn }

// The carriage knits `yarn` on the needles that are true, and slips past the others.
pub data Pass { yarn: Yarn, needles: List<Bool> }

spec fn selects(pass: Pass, needle: Int) -> Bool { pass.needles.get(needle) == true }

spec fn knits_stitch(passes: [Pass], needle: Int, yarn: Yarn) -> Bool {
  passes.count(pass => selects(pass, needle)) == 1 and every pass in passes {
    if selects(pass, needle) { pass.yarn == yarn }
  }
}

// Every stitch in the row is knitted by exactly one pass, in its charted color.
pub spec fn knits(passes: [Pass], row: [Yarn]) -> Bool {
  (every pass in passes { pass.needles.size == row.size })
    and every needle, yarn in row { knits_stitch(passes, needle, yarn) }
}

spec fn stitch_count(passes: [Pass]) -> Int {
  passes.sum(pass => pass.needles.count(is_on => is_on))
}

spec fn ends_with_stitch(passes: [Pass]) -> Bool {
  passes.size > 0 and passes[passes.size - 1].needles.has(true)
}

// The passes of all the rows, as the machine gets them, with nothing to mark where a row ends.
pub spec fn joined(by_row: [List<Pass>]) -> List<Pass> { by_row.flat_map(passes => passes) }

// A chart, with the passes of each of its rows. It's one repeat of a pattern, or all of a piece.
pub type Fabric { pub readonly chart: Chart, pub readonly passes: List<List<Pass>> }
  claim @passes.size == @chart.rows.size
    and every at, row in @chart.rows { knits(@passes[at], row) }

  // The machine moves on as soon as a row is full, so no row can end with an empty pass.
  claim every row_passes in @passes { ends_with_stitch(row_passes) }

// A row is regular if it has one pass for each of its colors. An image from elsewhere may also have
// empty passes, or split a color among several.
pub spec fn is_regular(passes: [Pass]) -> Bool {
  passes.all_distinct(pass => pass.yarn) and every pass in passes { pass.needles.has(true) }
}

pub spec fn Fabric.has_regular_rows(self) -> Bool {
  every row_passes in @passes { is_regular(row_passes) }
}

pub fn Fabric.first_irregular_row(self) -> Int? {
  claim (result is none) == @has_regular_rows()
  claim if result is some(row) {
    not is_regular(@passes[row]) and every below in @passes[..row] { is_regular(below) }
  }

  for row, row_passes in @passes {
    for at, pass in row_passes {
      is_repeated = row_passes[..at].any(earlier => earlier.yarn == pass.yarn)
      if is_repeated or not pass.needles.has(true) { return row }
    }
  }

  none
}

spec fn lists_each_once(yarns: [Yarn], stitches: [Yarn]) -> Bool {
  every yarn: Yarn {
    yarns.count(each => each == yarn) == if stitches.has(yarn) { 1 } else { 0 }
  }
}

// Returns the yarns in the order of their first stitches.
pub fn yarns_in(stitches: [Yarn]) -> List<Yarn> {
  claim lists_each_once(result, stitches)

  var yarns = List<Yarn>()
  for stitch in stitches { yarns.push_unique(stitch) }

  yarns
}

fn split_row(row: [Yarn], order: [Yarn]) -> List<Pass> {
  proved require lists_each_once(order, row)
  claim knits(result, row)
  claim is_regular(result)
  claim if row.size > 0 { ends_with_stitch(result) }

  order.map(yarn => Pass { yarn, needles: row.map(stitch => stitch == yarn) })
}

// A change is saved whenever a row starts with the yarn that the row below ended on. Working down
// from the top, this finds the yarns that each row can end on to save one at no cost further up.
fn best_endings(rows: [List<Yarn>]) -> List<List<Yarn>> {
  var endings = List<List<Yarn>>(), best_starts = List<Yarn>()
  for row in reverse rows {
    yarns = yarns_in(row)
    ends = yarns.filter(yarn => best_starts.has(yarn))

    // A row of several colors can't start with the only yarn that it should end on.
    best_starts = if ends is [only] and yarns.size > 1 {
      yarns.filter(yarn => yarn != only)
    } else {
      yarns
    }

    endings.push(ends)
  }

  endings.reversed()
}

// Starts with the yarn that's threaded, if the row uses it, and ends on one of `endings` if it can.
fn order_for_fewest_changes(row: [Yarn], threaded: Yarn?, endings: [Yarn]) -> List<Yarn> {
  claim lists_each_once(result, row)

  last = endings.first_where(yarn => yarn != threaded)
  yarns_in(row).sorted_by(yarn => if yarn == threaded { 0 } else if yarn == last { 2 } else { 1 })
}

// Splits each row into passes, in the order that takes the fewest yarn changes.
pub fn split(chart: Chart) -> Fabric {
  claim identical(result.chart, chart)

  // No pass is wasted: a row has just one for each of its colors.
  claim every at, row in chart.rows { result.passes[at].size == yarns_in(row).size }
  claim joined(result.passes).size == chart.rows.sum(row => yarns_in(row).size)
  claim result.has_regular_rows()

  endings = best_endings(chart.rows)
  var by_row = List<List<Pass>>()
  var threaded: Yarn? = none
  for at, row in chart.rows {
    order = order_for_fewest_changes(row, threaded, endings[at])
    by_row.push(split_row(row, order))
    threaded = order.last()
  }

  Fabric { chart, passes: by_row }
}

// Gives each row one pass for each of its colors, in the order that they first appear in its item
// of `orders`. A color that isn't there comes last.
pub fn split_in_order(chart: Chart, orders: [List<Yarn>]) -> Fabric {
  require orders.size == chart.rows.size
  claim identical(result.chart, chart)
  claim result.has_regular_rows()

  var by_row = List<List<Pass>>()
  for at, row in chart.rows {
    order = yarns_in(row).sorted_by(yarn => orders[at].find(yarn) else orders[at].size)
    by_row.push(split_row(row, order))
  }

  Fabric { chart, passes: by_row }
}

// Says whether a yarn has to be threaded before this pass. The first pass always needs one.
pub fn needs_change(passes: [Pass], at: Int) -> Bool {
  require 0 <= at < passes.size

  at == 0 or passes[at - 1].yarn != passes[at].yarn
}

fn knit_row(passes: [Pass], width: Width) -> List<Yarn>? {
  require every pass in passes { pass.needles.size == width }
  claim if result is some(row) { row.size == width and knits(passes, row) }
  claim every row: List<Yarn> {
    if row.size == width and knits(passes, row) { result == row }
  }

  var row = List<Yarn>()
  for needle in 0..width {
    invariant row.size == needle

    if passes.count(pass => pass.needles[needle]) != 1 { return none }
    row.push(try passes.first_where(pass => pass.needles[needle])?.yarn)
  }

  row
}

spec fn runs_as(fabric: Fabric, passes: [Pass], width: Int) -> Bool {
  joined(fabric.passes) == passes and fabric.chart.width == width
}

// Runs the passes as the machine does, moving to a new row when every needle has been knitted.
// Returns none if a needle would be knitted twice in a row, or the last row is left unfinished.
pub fn knit(passes: [Pass], width: Width, key: Map<Yarn, Text>) -> Fabric? {
  claim if result is some(made) {
    joined(made.passes) == passes and made.chart.width == width and identical(made.chart.key, key)
  }

  claim if result is some(made) { not made.chart.is_flat }
  claim every fabric: Fabric {
    if runs_as(fabric, passes, width) {
      result is some(made) and made.passes == fabric.passes and made.chart.rows == fabric.chart.rows
    }
  }

  var rows = List<List<Yarn>>(), by_row = List<List<Pass>>(), row_start = 0, stitches = 0
  for at, pass in passes {
    invariant 0 <= row_start <= at and joined(by_row) == passes[..row_start]
    invariant stitches == stitch_count(passes[row_start..at]) and stitches < width
    invariant rows.size == by_row.size
    invariant every done in by_row { ends_with_stitch(done) }
    invariant every fabric: Fabric {
      if runs_as(fabric, passes, width) {
        rows.size <= fabric.passes.size
          and by_row == fabric.passes[..rows.size]
          and rows == fabric.chart.rows[..rows.size]
      }
    }

    stitches += pass.needles.count(is_selected => is_selected)
    if stitches < width { continue }
    row_passes = passes[row_start..at + 1]
    prove every fabric: Fabric {
      if runs_as(fabric, passes, width) {
        rows.size < fabric.passes.size
          and row_passes == fabric.passes[rows.size]
          and knits(row_passes, fabric.chart.rows[rows.size])
      }
    } by {
      count_finds_row(fabric, rows.size, row_start, at)
      count_finds_row(fabric, rows.size, row_start, at + 1)
    }

    rows.push(try knit_row(row_passes, width))
    by_row.push(row_passes)
    row_start = at + 1
    stitches = 0
  }

  prove every fabric: Fabric {
    if runs_as(fabric, passes, width) { rows.size == fabric.passes.size }
  } by {
    if rows.size < fabric.passes.size { count_finds_row(fabric, rows.size, row_start, passes.size) }
  }

  if rows.is_empty() or row_start < passes.size { return none }

  // allow(slow-guard): it looks at each row's size once, which is far less than knitting them.
  Fabric { chart: Chart { width, rows, key }, passes: by_row }
}
