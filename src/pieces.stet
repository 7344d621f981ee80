// A piece is flat fabric that a plan lays out from stored patterns.
import ./catalogs { Catalog }
import ./charts { Chart, Width, Yarn }
import ./memories { Name }
import ./passes { Fabric }
import ./plans { Band, Plan }

// Why a band can't use its pattern.
pub type Misfit = not_stored | is_piece | overhangs | lacks_ground(Yarn)

// Why a plan can't be knitted. A band's position counts from the bottom one, which is 0.
pub type Flaw =
  | bad_band(position: Size, pattern: Name, misfit: Misfit)
  | two_names(yarn: Yarn, first: Text, second: Text)
  | shared_name(first: Yarn, second: Yarn, name: Text)

// The needle that the pattern's needle 1 falls on. Specs count needles from 1, as a plan does.
spec fn first_needle(band: Band, pattern_width: Int, width: Int) -> Int {
  if band.at is some(needle) { needle } else { 1 + (width - pattern_width).floor_div(2) }
}

spec fn suits(band: Band, width: Int, catalog: Catalog) -> Bool {
  chart = catalog.patterns.get(band.pattern)?.chart else return false
  ground = band.ground else return true
  first = first_needle(band, chart.width, width)
  first >= 1 and first + chart.width - 1 <= width and any row in chart.rows { row.has(ground) }
}

spec fn is_named(yarn: Yarn, name: Text, bands: [Band], catalog: Catalog) -> Bool {
  any band in bands {
    catalog.patterns.get(band.pattern) is some(pattern) and pattern.chart.key.get(yarn) == name
  }
}

// No symbol has two names, and no two symbols have one name.
spec fn keys_agree(bands: [Band], catalog: Catalog) -> Bool {
  every yarn: Yarn, name: Text, other: Yarn, other_name: Text {
    if is_named(yarn, name, bands, catalog) and is_named(other, other_name, bands, catalog) {
      (yarn == other) == (name == other_name)
    }
  }
}

pub spec fn can_knit(plan: Plan, catalog: Catalog) -> Bool {
  (every band in plan.bands { suits(band, plan.width, catalog) })
    and keys_agree(plan.bands, catalog)
}

pub spec fn can_knit_all(catalog: Catalog) -> Bool {
  every _, plan in catalog.pieces { can_knit(plan, catalog) }
}

// Returns how many needles lie to the left of the pattern's first, which is negative if it's
// centered on a narrower piece.
fn offset(band: Band, pattern_width: Width, width: Width) -> Int {
  if band.at is some(needle) { needle - 1 } else { (width - pattern_width).floor_div(2) }
}

fn misfit(band: Band, width: Width, catalog: Catalog) -> Misfit? {
  claim (result is none) == suits(band, width, catalog)

  chart = catalog.patterns.get(band.pattern)?.chart else {
    return if catalog.pieces.has(band.pattern) { :is_piece } else { :not_stored }
  }

  ground = try band.ground
  if not (0 <= offset(band, chart.width, width) <= width - chart.width) { return :overhangs }
  if chart.rows.any(row => row.has(ground)) { none } else { :lacks_ground(ground) }
}

// Joins the patterns' whole keys, from the bottom band up.
fn joined_key(plan: Plan, catalog: Catalog) -> Map<Yarn, Text> {
  claim succeeds == keys_agree(plan.bands, catalog)
  claim if succeeds {
    every yarn: Yarn, name: Text {
      (result.get(yarn) == name) == is_named(yarn, name, plan.bands, catalog)
    }
  }

  var key = Map<Yarn, Text>(), by_name = Map<Text, Yarn>()
  for at, band in plan.bands {
    invariant every symbol: Yarn, text: Text {
      (key.get(symbol) == text) == (by_name.get(text) == symbol)
    }

    invariant every symbol: Yarn, text: Text {
      (key.get(symbol) == text) == is_named(symbol, text, plan.bands[..at], catalog)
    }

    own_key = catalog.patterns[band.pattern].chart.key
    for yarn, name in own_key {
      invariant every symbol: Yarn, text: Text {
        (key.get(symbol) == text) == (by_name.get(text) == symbol)
      }

      invariant every symbol: Yarn, text: Text {
        (key.get(symbol) == text)
          == (is_named(symbol, text, plan.bands[..at], catalog)
            or (own_key.get(symbol) == text and not _rest.has(symbol)))
      }

      prove is_named(yarn, name, plan.bands, catalog)
      if key.get(yarn) is some(first) {
        prove is_named(yarn, first, plan.bands, catalog)
        if first != name { fail Flaw.two_names(yarn, first, name) }
        continue
      }

      if by_name.get(name) is some(first) {
        prove is_named(first, name, plan.bands, catalog)
        fail Flaw.shared_name(first, yarn, name)
      }

      key[yarn] = name
      by_name[name] = yarn
    }
  }

  key
}

// Fails unless the plan can be knitted, and returns the names of its patterns' yarns.
pub fn check(plan: Plan, catalog: Catalog) -> Map<Yarn, Text> {
  claim succeeds == can_knit(plan, catalog)

  // The top band is the first in the plan's text.
  for position, band in reverse plan.bands {
    if misfit(band, plan.width, catalog) is some(reason) {
      fail Flaw.bad_band(position, band.pattern, reason)
    }
  }

  joined_key(plan, catalog)
}

pub data BrokenPiece { name: Name, flaw: Flaw }

spec fn is_broken(name: Name, catalog: Catalog) -> Bool {
  catalog.pieces.get(name) is some(plan) and not can_knit(plan, catalog)
}

// Returns the pieces that can't be knitted, in the directory's order.
pub fn find_broken(catalog: Catalog) -> List<BrokenPiece> {
  claim every name: Name {
    result.any(piece => piece.name == name) == is_broken(name, catalog)
  }

  claim result.is_empty() == can_knit_all(catalog)

  var broken = List<BrokenPiece>()
  for name, plan in catalog.pieces {
    invariant every done: Name {
      broken.any(piece => piece.name == done) == (not _rest.has(done) and is_broken(done, catalog))
    }

    _ = check(plan, catalog) catch flaw { broken.push(BrokenPiece { name, flaw }) }
  }

  broken
}

// The stitch that a band puts on a needle, where `stitches` is a row of its pattern.
spec fn planned_stitch(band: Band, stitches: [Yarn], width: Int, needle: Int) -> Yarn? {
  first = first_needle(band, stitches.size, width)
  if first <= needle < first + stitches.size { return stitches[needle - first] }
  if band.ground is some(ground) { return ground }
  if stitches.size == 0 { none } else { stitches[(needle - first).floor_mod(stitches.size)] }
}

// `knitted` is the band's row `row`, counted from 0.
spec fn is_band_row(knitted: [Yarn], band: Band, chart: Chart, row: Int) -> Bool {
  stitches = chart.rows[row.floor_mod(chart.rows.size)]
  every at, yarn in knitted { planned_stitch(band, stitches, knitted.size, at + 1) == yarn }
}

// The rows are just those of the bands, each band on top of those before it.
spec fn are_laid_out(rows: [List<Yarn>], bands: [Band], catalog: Catalog) -> Bool {
  top = bands.last() else return rows.size == 0
  pattern = catalog.patterns.get(top.pattern) else return false
  below = rows.size - top.rows
  below >= 0
    and are_laid_out(rows[..below], bands[..bands.size - 1], catalog)
    and every row in 0..top.rows { is_band_row(rows[below + row], top, pattern.chart, row) }
}

pub spec fn is_fabric_of(chart: Chart, plan: Plan, catalog: Catalog) -> Bool {
  chart.is_flat and chart.width == plan.width and are_laid_out(chart.rows, plan.bands, catalog)
}

// Returns one of the band's rows, counted from 0, at the piece's full width.
fn band_row(band: Band, chart: Chart, width: Width, row: Size) -> List<Yarn> {
  claim result.size == width and is_band_row(result, band, chart, row)

  stitches = chart.rows[row % chart.rows.size]
  left = offset(band, chart.width, width)
  if band.ground is some(ground) {
    List.filled_by(width, needle => stitches.get(needle - left) else ground)
  } else {
    List.filled_by(width, needle => stitches[(needle - left).floor_mod(chart.width)])
  }
}

// A pattern from elsewhere may have an empty pass, which threads a yarn but doesn't knit it.
fn stored_order(pattern: Fabric, row: Size) -> List<Yarn> {
  stored = pattern.passes[row % pattern.passes.size]
  stored.filter_map(pass => if pass.needles.has(true) { pass.yarn } else { none })
}

pub fn knit(plan: Plan, catalog: Catalog) -> Fabric {
  claim succeeds == can_knit(plan, catalog)
  claim if succeeds {
    is_fabric_of(result.chart, plan, catalog) and result.has_regular_rows()
  }

  // The key has just the symbols that are knitted and that some pattern names.
  claim if succeeds {
    every yarn: Yarn, name: Text {
      (result.chart.key.get(yarn) == name)
        == (is_named(yarn, name, plan.bands, catalog)
          and result.chart.rows.any(row => row.has(yarn)))
    }
  }

  var key = check(plan, catalog), rows = List<List<Yarn>>(), orders = List<List<Yarn>>()
  for at, band in plan.bands {
    invariant are_laid_out(rows, plan.bands[..at], catalog)

    pattern = catalog.patterns[band.pattern]
    rows.append(List.filled_by(band.rows, row => band_row(band, pattern.chart, plan.width, row)))
    orders.append(List.filled_by(band.rows, row => stored_order(pattern, row)))
  }

  used = Set.of(rows.flatten())
  key.retain((yarn, _) => used.has(yarn))
  passes.split_in_order(Chart { width: plan.width, rows, key, is_flat: true }, orders)
}

// Returns how many yarns and passes `knit` would use. Making the passes would take too long for an
// image that's full of large pieces.
pub fn count_yarns_and_passes(plan: Plan, catalog: Catalog) -> (Int, Int) {
  var yarns = Set<Yarn>(), pass_count = 0
  for band in plan.bands {
    chart = catalog.patterns[band.pattern].chart
    one_repeat = List.filled_by(min(band.rows, chart.rows.size), row => {
      passes.yarns_in(band_row(band, chart, plan.width, row))
    })

    for row_yarns in one_repeat { yarns.extend(row_yarns) }
    for row in 0..band.rows { pass_count += one_repeat[row % chart.rows.size].size }
  }

  (yarns.size, pass_count)
}
