// One pattern as the machine stores it: its yarns, its notes and its rows of needle bits.
// FORMAT.md describes the bytes.
import cursor { Cursor }
import ./charts { Chart, Width, Yarn }
import ./memories { Block }
import ./passes { Pass, Pattern }

const max_yarns = 255
const max_passes = 65_535

pub type TooComplex = too_many_yarns(Int) | too_many_passes(Int)

pub TooComplex is Shown {
  fn text(self) -> Text {
    match self {
      :too_many_yarns(count) => "it has {count} yarns, and a pattern can have {max_yarns}"
      :too_many_passes(count) => "its {count} passes are more than any image can hold"
    }
  }
}

pub data Malformed {}

// Before this pass, thread the yarn at this position in the pattern's list.
data Note { pass: u16, yarn: u8 }

// The leftmost needle is the highest bit of the first byte.
fn is_selected(bits: [u8], needle: Size) -> Bool {
  ((bits[needle / 8] >> (7 - needle % 8)) & 1) == 1
}

fn pack(needles: [Bool]) -> List<u8> {
  claim result.size == needles.size.ceil_div(8)
  claim every needle in 0..needles.size { is_selected(result, needle) == needles[needle] }

  var bits = List.filled(needles.size.ceil_div(8), u8(0))
  for at, is_on in needles {
    invariant every needle in 0..needles.size {
      is_selected(bits, needle) == (needle < at and needles[needle])
    }

    if is_on { bits[at / 8] |= u8(0x80) >> (at % 8) }
  }

  bits
}

fn unpack(bits: [u8], width: Size) -> List<Bool> {
  require bits.size == width.ceil_div(8)

  List.filled_by(width, needle => is_selected(bits, needle))
}

pub proof fn needles_read_back(needles: [Bool]) {
  claim unpack(pack(needles), needles.size) == needles
}

fn notes_for(sequence: [Pass], yarns: [Yarn]) -> List<Note> {
  var notes = List<Note>()
  for at, pass in sequence {
    if not passes.needs_change(sequence, at) { continue }
    position = yarns.find(pass.yarn) else panic("every pass uses one of the chart's yarns")
    notes.push(Note { pass: u16(at), yarn: u8(position) })
  }

  notes
}

pub fn encode(chart: Chart) -> Block {
  // The key comes first, so that it's drawn again in the customer's order.
  yarns = Set.of(chart.key.keys() + chart.rows.flatten()).keys()
  if yarns.size > max_yarns { fail TooComplex.too_many_yarns(yarns.size) }

  // Counting first saves planning a huge chart only to refuse it.
  pass_count = chart.rows.sum(row => passes.yarns_in(row).size)
  if pass_count > max_passes { fail TooComplex.too_many_passes(pass_count) }

  sequence = passes.plan(chart).passes.flatten()
  notes = notes_for(sequence, yarns)
  var block: List<u8> = [u8(chart.width), u8(yarns.size)]
  block.put_be16(u16(notes.size))
  block.put_be16(u16(sequence.size))
  for yarn in yarns {
    name = chart.key.get(yarn) else ""
    cursor.put_length_prefixed(edit block, "{yarn}{name}")
  }

  for note in notes {
    block.put_be16(note.pass)
    block.push(note.yarn)
  }

  for pass in sequence { block.extend(pack(pass.needles)) }
  block
}

// Returns the yarns in their stored order, and the key of those that have names.
fn read_yarns(edit input: Cursor, count: Size) -> (List<Yarn>, Map<Yarn, Text>) {
  var yarns = List<Yarn>(), key = Map<Yarn, Text>()
  for _ in 0..count {
    bytes = input.length_prefixed()
    (yarn, symbol_size) = bytes.decode_char(0) else fail Malformed {}
    name = bytes[symbol_size..].utf8() else fail Malformed {}
    if not charts.is_symbol(yarn) or yarns.has(yarn) { fail Malformed {} }
    yarns.push(yarn)
    if name.is_empty() { continue }
    if not charts.is_yarn_name(name) { fail Malformed {} }
    key[yarn] = name
  }

  (yarns, key)
}

// Returns the yarn of each pass. A note holds until the next one.
fn follow_notes(notes: [Note], yarns: [Yarn], pass_count: u16) -> List<Yarn> {
  if notes.first()?.pass != 0 { fail Malformed {} }

  var threaded = List<Yarn>()
  for at, note in notes {
    yarn = yarns.get(note.yarn) else fail Malformed {}
    end = notes.get(at + 1)?.pass else pass_count
    if end <= note.pass { fail Malformed {} }
    threaded.grow_to(end, yarn)
  }

  threaded
}

fn read_pattern(edit input: Cursor) -> Pattern {
  width = Width.of(input.u8()) else fail Malformed {}
  yarn_count = input.u8()
  note_count = input.be16()
  pass_count = input.be16()
  (yarns, key) = read_yarns(edit input, yarn_count)
  notes = List.filled_by(note_count, _ => Note { pass: input.be16(), yarn: input.u8() })
  sequence = follow_notes(notes, yarns, pass_count).map(yarn => {
    Pass { yarn, needles: unpack(input.bytes(width.ceil_div(8)), width) }
  })

  passes.knit(sequence, width, key) else fail Malformed {}
}

// The passes are the stored ones, which needn't be those that `encode` would plan.
pub fn decode(block: [u8]) -> Pattern {
  var input = cursor.new(block)
  pattern = read_pattern(edit input) catch cursor.Error(_) { fail Malformed {} }
  if not input.is_at_end() { fail Malformed {} }
  pattern
}
