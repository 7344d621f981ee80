// The carriage holds one yarn at a time, so a row is knitted in one pass for each of its colors.
import ./charts { Chart, Yarn }

// The carriage knits `yarn` on the needles that are true, and slips past the others.
pub data Pass { yarn: Yarn, needles: List<Bool> }

pub spec fn selects(pass: Pass, needle: Int) -> Bool { pass.needles.get(needle) == true }

// Every stitch in the row is knitted by exactly one pass, in its charted color.
pub spec fn knits(passes: [Pass], row: [Yarn]) -> Bool {
  (every pass in passes { pass.needles.size == row.size }) and every needle in 0..row.size {
    passes.count(pass => selects(pass, needle)) == 1 and every pass in passes {
      if selects(pass, needle) { pass.yarn == row[needle] }
    }
  }
}

spec fn lists_each_once(yarns: [Yarn], stitches: [Yarn]) -> Bool {
  every yarn: Yarn {
    yarns.count(each => each == yarn) == if stitches.has(yarn) { 1 } else { 0 }
  }
}

// Returns the yarns in the order of their first stitches.
pub fn yarns_in(stitches: [Yarn]) -> List<Yarn> {
  claim lists_each_once(result, stitches)

  var yarns = List<Yarn>()
  for at, stitch in stitches {
    invariant lists_each_once(yarns, stitches[..at])

    yarns.push_unique(stitch)
  }

  yarns
}

fn split_row(row: [Yarn], order: [Yarn]) -> List<Pass> {
  proved require lists_each_once(order, row)
  claim knits(result, row)

  order.map(yarn => Pass { yarn, needles: row.map(stitch => stitch == yarn) })
}

// Returns the passes of each row.
pub fn plan(chart: Chart) -> List<List<Pass>> {
  claim result.size == chart.rows.size
  claim every at, row in chart.rows { knits(result[at], row) }

  chart.rows.map(row => split_row(row, yarns_in(row)))
}

// Says whether a yarn has to be threaded before this pass. The first pass always needs one.
pub fn needs_change(passes: [Pass], at: Int) -> Bool {
  require 0 <= at < passes.size

  at == 0 or passes[at - 1].yarn != passes[at].yarn
}
