// One pattern as the machine stores it: its yarns, its notes and its rows of needle bits.
// layouts.stet turns those into bytes.
import ./charts { Chart, Yarn }
import ./layouts { Layout, ListedYarn, Malformed, Note, max_passes, max_yarns }
import ./memories { Block }
import ./passes { Pass, Pattern }

pub type TooComplex = too_many_yarns(Int) | too_many_passes(Int)

pub TooComplex is Shown {
  fn text(self) -> Text {
    match self {
      :too_many_yarns(count) => "it has {count} yarns, and a pattern can have {max_yarns}"
      :too_many_passes(count) => "its {count} passes are more than any image can hold"
    }
  }
}

// The leftmost needle is the highest bit of the first byte.
fn is_selected(bits: [u8], needle: Size) -> Bool {
  ((bits[needle / 8] >> (7 - needle % 8)) & 1) == 1
}

fn pack(needles: [Bool]) -> List<u8> {
  claim result.size == needles.size.ceil_div(8)
  claim every needle in 0..needles.size { is_selected(result, needle) == needles[needle] }

  var bits = List.filled(needles.size.ceil_div(8), u8(0))
  for at, is_on in needles {
    invariant every needle in 0..needles.size {
      is_selected(bits, needle) == (needle < at and needles[needle])
    }

    if is_on { bits[at / 8] |= u8(0x80) >> (at % 8) }
  }

  bits
}

fn unpack(bits: [u8], width: Size) -> List<Bool> {
  require bits.size == width.ceil_div(8)

  List.filled_by(width, needle => is_selected(bits, needle))
}

pub proof fn needles_read_back(needles: [Bool]) {
  claim unpack(pack(needles), needles.size) == needles
}

fn notes_for(sequence: [Pass], yarns: [ListedYarn]) -> List<Note> {
  var notes = List<Note>()
  for at, pass in sequence {
    if not passes.needs_change(sequence, at) { continue }
    position = yarns.find_where(yarn => yarn.symbol == pass.yarn)
      else panic("every pass uses one of the chart's yarns")
    notes.push(Note { pass: u16(at), yarn: u8(position) })
  }

  notes
}

// The key comes first, so that it's drawn again in the customer's order.
fn list_yarns(chart: Chart) -> List<ListedYarn> {
  symbols = Set.of(chart.key.keys() + chart.rows.flatten()).keys()
  symbols.map(symbol => ListedYarn { symbol, name: chart.key.get(symbol) else "" })
}

fn lay_out(chart: Chart) -> Layout {
  yarns = list_yarns(chart)
  if yarns.size > max_yarns { fail TooComplex.too_many_yarns(yarns.size) }

  // Counting first saves planning a huge chart only to refuse it.
  pass_count = chart.rows.sum(row => passes.yarns_in(row).size)
  if pass_count > max_passes { fail TooComplex.too_many_passes(pass_count) }

  sequence = passes.plan(chart).passes.flatten()
  notes = notes_for(sequence, yarns)
  Layout { width: chart.width, yarns, notes, bits: sequence.map(pass => pack(pass.needles)) }
}

pub fn encode(chart: Chart) -> Block { layouts.encode(lay_out(chart)) }

fn key_of(yarns: [ListedYarn]) -> Map<Yarn, Text> {
  var key = Map<Yarn, Text>()
  for at, yarn in yarns {
    is_repeated = yarns[..at].any(earlier => earlier.symbol == yarn.symbol)
    if is_repeated or not charts.is_symbol(yarn.symbol) { fail Malformed {} }
    if yarn.name.is_empty() { continue }
    if not charts.is_yarn_name(yarn.name) { fail Malformed {} }
    key[yarn.symbol] = yarn.name
  }

  key
}

// Returns the yarn of each pass. A note holds until the next one.
fn follow_notes(notes: [Note], yarns: [ListedYarn], pass_count: u16) -> List<Yarn> {
  if notes.first()?.pass != 0 { fail Malformed {} }

  var threaded = List<Yarn>()
  for at, note in notes {
    yarn = yarns.get(note.yarn) else fail Malformed {}
    end = notes.get(at + 1)?.pass else pass_count
    if end <= note.pass { fail Malformed {} }
    threaded.grow_to(end, yarn.symbol)
  }

  threaded
}

fn knit_layout(layout: Layout) -> Pattern {
  threaded = follow_notes(layout.notes, layout.yarns, u16(layout.bits.size))
  sequence = List.filled_by(layout.bits.size, at => {
    Pass { yarn: threaded[at], needles: unpack(layout.bits[at], layout.width) }
  })

  passes.knit(sequence, layout.width, key_of(layout.yarns)) else fail Malformed {}
}

// The passes are the stored ones, which needn't be those that `encode` would plan.
pub fn decode(block: [u8]) -> Pattern { knit_layout(layouts.decode(block)) }
