// One pattern as the machine stores it: its yarns, its notes and its rows of needle bits.
// layouts.stet turns those into bytes.
import ./charts { Chart, Yarn }
import ./layouts { Layout, ListedYarn, Malformed, Note, max_passes, max_yarns }
import ./memories { Block }
import ./passes { Pass, Fabric }

pub type TooComplex = too_many_yarns(Int) | too_many_passes(Int)

// The leftmost needle is the highest bit of the first byte.
fn is_selected(bits: [u8], needle: Size) -> Bool {
  claim result == ((bits[needle / 8] & [u8(128), 64, 32, 16, 8, 4, 2, 1][needle % 8]) != 0)

  ((bits[needle / 8] >> (7 - needle % 8)) & 1) == 1
}

// The first note is for pass 0, and each of the others is for a later pass than the one before.
spec fn are_in_order(notes: [Note], pass_count: Int) -> Bool {
  notes.size > 0 and notes[0].pass == 0 and every at, note in notes {
    note.pass < pass_count and every earlier in 0..at { notes[earlier].pass < note.pass }
  }
}

// The yarn that's in the carriage for a pass is the one that the latest note so far has named.
spec fn threaded_for(pass: Int, notes: [Note], yarns: [ListedYarn]) -> Yarn? {
  note = try notes.last()
  if note.pass > pass { return threaded_for(pass, notes[..notes.size - 1], yarns) }
  yarns.get(note.yarn)?.symbol
}

// A machine that follows the layout makes just these passes.
spec fn runs(layout: Layout, sequence: [Pass]) -> Bool {
  layout.bits.size == sequence.size
    and are_in_order(layout.notes, sequence.size)
    and (every note in layout.notes { note.yarn < layout.yarns.size })
    and every at, pass in sequence {
      threaded_for(at, layout.notes, layout.yarns) == pass.yarn
        and pass.needles.size == layout.width
        and every needle, is_on in pass.needles { is_selected(layout.bits[at], needle) == is_on }
    }
}

// The key is the listed yarns that have names, in their order.
spec fn gives_key(yarns: [ListedYarn], key: Map<Yarn, Text>) -> Bool {
  named = yarns.filter(yarn => not yarn.name.is_empty())
  key.keys() == named.map(yarn => yarn.symbol) and key.values() == named.map(yarn => yarn.name)
}

// No symbol is listed twice, and all can be printed, along with their names.
spec fn can_be_drawn(yarns: [ListedYarn]) -> Bool {
  yarns.all_distinct(yarn => yarn.symbol) and every yarn in yarns {
    charts.is_symbol(yarn.symbol) and (yarn.name.is_empty() or charts.is_yarn_name(yarn.name))
  }
}

// This is what FORMAT.md asks of a pattern's block. The writer and the reader are each proved
// against it, so they can't agree on a slip.
pub spec fn stores(layout: Layout, pattern: Fabric) -> Bool {
  layout.width == pattern.chart.width
    and not pattern.chart.is_flat
    and runs(layout, passes.joined(pattern.passes))
    and gives_key(layout.yarns, pattern.chart.key)
    and can_be_drawn(layout.yarns)
}

fn pack(needles: [Bool]) -> List<u8> {
  claim result.size == needles.size.ceil_div(8)
  claim every needle in 0..needles.size { is_selected(result, needle) == needles[needle] }

  // No needle is knitted past the pattern's edge.
  claim every needle in needles.size..8 * result.size { not is_selected(result, needle) }

  var bits = List.filled(needles.size.ceil_div(8), u8(0))
  for at, is_on in needles {
    invariant every needle in 0..8 * bits.size {
      is_selected(bits, needle) == (needle < at and needles[needle])
    }

    if is_on { bits[at / 8] |= u8(0x80) >> (at % 8) }
  }

  bits
}

fn unpack(bits: [u8], width: Size) -> List<Bool> {
  require bits.size == width.ceil_div(8)

  List.filled_by(width, needle => is_selected(bits, needle))
}

fn notes_for(sequence: [Pass], yarns: [ListedYarn]) -> List<Note> {
  claim if sequence.size > 0 { are_in_order(result, sequence.size) }
  claim every note in result { note.yarn < yarns.size }
  claim every at, pass in sequence { threaded_for(at, result, yarns) == pass.yarn }

  // No memory goes on a note for the yarn that's already threaded.
  claim every note in result {
    note.pass == 0 or sequence[note.pass - 1].yarn != sequence[note.pass].yarn
  }

  var notes = List<Note>()
  for at, pass in sequence {
    invariant if at == 0 { notes.size == 0 } else { are_in_order(notes, at) }

    if not passes.needs_change(sequence, at) { continue }
    position = yarns.find_where(yarn => yarn.symbol == pass.yarn)
      else panic("every pass uses one of the chart's yarns")
    notes.push(Note { pass: u16(at), yarn: u8(position) })
  }

  notes
}

// The key comes first, so that it's drawn again in the customer's order.
fn list_yarns(chart: Chart) -> List<ListedYarn> {
  claim if chart.is_printable() { gives_key(result, chart.key) and can_be_drawn(result) }
  claim every symbol: Yarn {
    result.any(yarn => yarn.symbol == symbol)
      == (chart.key.has(symbol) or chart.rows.any(row => row.has(symbol)))
  }

  named = chart.key.map((symbol, name) => ListedYarn { symbol, name })
  others = Set.of(chart.rows.flatten()).keys().filter(symbol => not chart.key.has(symbol))
  unnamed = others.map(symbol => ListedYarn { symbol, name: "" })
  prove unnamed.filter(yarn => not yarn.name.is_empty()) == []
  prove if chart.is_printable() { named.filter(yarn => not yarn.name.is_empty()) == named }
  prove if chart.is_printable() {
    every symbol in others { charts.is_symbol(symbol) }
  }

  prove every row in chart.rows {
    every symbol in row { chart.key.has(symbol) or others.has(symbol) }
  }

  prove every symbol in others { (named + unnamed).any(yarn => yarn.symbol == symbol) }
  prove every symbol, _ in chart.key { (named + unnamed).any(yarn => yarn.symbol == symbol) }
  prove others.all_distinct(symbol => symbol)
  prove (named + unnamed).all_distinct(yarn => yarn.symbol)
  named + unnamed
}

fn lay_out(chart: Chart) -> Layout {
  claim fails
    == (list_yarns(chart).size > 255 or passes.joined(passes.split(chart).passes).size > 65_535)
  claim if succeeds and chart.is_printable() and not chart.is_flat {
    stores(result, passes.split(chart))
  }

  yarns = list_yarns(chart)
  if yarns.size > max_yarns { fail TooComplex.too_many_yarns(yarns.size) }

  // Counting first saves splitting a huge chart only to refuse it.
  pass_count = chart.rows.sum(row => passes.yarns_in(row).size)
  if pass_count > max_passes { fail TooComplex.too_many_passes(pass_count) }

  sequence = passes.split(chart).passes.flatten()
  notes = notes_for(sequence, yarns)
  Layout { width: chart.width, yarns, notes, bits: sequence.map(pass => pack(pass.needles)) }
}

pub fn encode(chart: Chart) -> Block {
  // It's only refused if the block's counts couldn't hold its yarns or its passes.
  claim fails
    == (list_yarns(chart).size > 255 or passes.joined(passes.split(chart).passes).size > 65_535)
  claim if succeeds and chart.is_printable() and not chart.is_flat {
    any layout: Layout {
      result == layout.bytes() and stores(layout, passes.split(chart))
    }
  }

  layouts.encode(lay_out(chart))
}

fn key_of(yarns: [ListedYarn]) -> Map<Yarn, Text> {
  claim succeeds == can_be_drawn(yarns)
  claim if succeeds { gives_key(yarns, result) }

  var key = Map<Yarn, Text>()
  for at, yarn in yarns {
    invariant can_be_drawn(yarns[..at]) and gives_key(yarns[..at], key)

    is_repeated = yarns[..at].any(earlier => earlier.symbol == yarn.symbol)
    if is_repeated or not charts.is_symbol(yarn.symbol) { fail Malformed {} }
    if yarn.name.is_empty() { continue }
    if not charts.is_yarn_name(yarn.name) { fail Malformed {} }
    key[yarn.symbol] = yarn.name
  }

  key
}

// Returns the yarn of each pass. A note holds until the next one.
fn follow_notes(notes: [Note], yarns: [ListedYarn], pass_count: u16) -> List<Yarn> {
  claim succeeds
    == (are_in_order(notes, pass_count) and every note in notes { note.yarn < yarns.size })
  claim if succeeds {
    result.size == pass_count
      and every at, yarn in result { threaded_for(at, notes, yarns) == yarn }
  }

  if notes.first()?.pass != 0 { fail Malformed {} }

  var threaded = List<Yarn>()
  for at, note in notes {
    invariant threaded.size == (notes.get(at)?.pass else pass_count)
    invariant at == 0 or are_in_order(notes[..at], threaded.size)

    // The notes so far settle the yarn of every pass before the next note.
    invariant every pass, symbol in threaded { threaded_for(pass, notes[..at], yarns) == symbol }

    yarn = yarns.get(note.yarn) else fail Malformed {}
    end = notes.get(at + 1)?.pass else pass_count
    if end <= note.pass { fail Malformed {} }
    threaded.grow_to(end, yarn.symbol)
  }

  threaded
}

fn knit_layout(layout: Layout) -> Fabric {
  claim if succeeds { stores(layout, result) }
  claim every pattern: Fabric {
    if stores(layout, pattern) { succeeds and identical(result, pattern) }
  }

  proof maps_go_by_entries()
  threaded = follow_notes(layout.notes, layout.yarns, u16(layout.bits.size))
  sequence = List.filled_by(layout.bits.size, at => {
    Pass { yarn: threaded[at], needles: unpack(layout.bits[at], layout.width) }
  })

  key = key_of(layout.yarns)
  prove every other: Map<Yarn, Text> {
    if gives_key(layout.yarns, other) { identical(other, key) }
  }

  passes.knit(sequence, layout.width, key) else fail Malformed {}
}

// The passes are the stored ones, which needn't be those that `encode` would choose.
pub fn decode(block: [u8]) -> Fabric {
  claim never panics
  claim terminates
  claim every layout: Layout, pattern: Fabric {
    if block == layout.bytes() and stores(layout, pattern) {
      succeeds and identical(result, pattern)
    }
  }

  // Only a block that's as FORMAT.md says is accepted, with no byte missing or left over.
  claim if succeeds {
    any layout: Layout { layout.is_written_as(block) and stores(layout, result) }
  }

  knit_layout(layouts.decode(block))
}

// Whatever a customer's file says, its stored pattern has the same stitches, and the same key in
// the same order.
pub proof fn reads_back(text: Str) {
  claim if charts.parse(text) returns chart and encode(chart) returns block {
    identical(decode(block).chart, chart)
  }
}
