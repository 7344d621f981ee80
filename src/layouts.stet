// The fields of a pattern's block, and their bytes. What the fields mean is up to blocks.stet.
import cursor { Cursor }
import leb128
import ./charts { Width, Yarn }
import ./memories { Block }

pub const max_yarns = 255
pub const max_passes = 65_535

// The name is empty if the chart has no key.
pub data ListedYarn { symbol: Yarn, name: Text }

// Before this pass, thread the yarn at this position in the pattern's list.
pub data Note { pass: u16, yarn: u8 }

// `bits` has the needle bits of each pass.
pub data Layout { width: Width, yarns: List<ListedYarn>, notes: List<Note>, bits: List<List<u8>> }
  where yarns.size <= max_yarns
    and notes.size <= max_passes
    and bits.size <= max_passes
    and every pass in bits { pass.size == width.ceil_div(8) }

pub data Malformed {}

spec fn yarn_text(yarn: ListedYarn) -> List<u8> { utf8_of(Int(yarn.symbol)) + yarn.name.bytes }

spec fn yarn_bytes(yarn: ListedYarn) -> List<u8> {
  text = yarn_text(yarn)
  leb128.encoding(text.size) + text
}

spec fn note_bytes(note: Note) -> List<u8> { big_endian_bytes(note.pass, 2) + [note.yarn] }

// This is the table under "Pattern block" in FORMAT.md.
pub spec fn Layout.bytes(self) -> List<u8> {
  [u8(@width), u8(@yarns.size)]
    + big_endian_bytes(@notes.size, 2)
    + big_endian_bytes(@bits.size, 2)
    + @yarns.flat_map(yarn_bytes)
    + @notes.flat_map(note_bytes)
    + @bits.flat_map(pass => pass)
}

// What follows the yarn, or none if the bytes don't start with it.
spec fn after_yarn(bytes: [u8], yarn: ListedYarn) -> [u8]? {
  start = leb128.end(bytes, 0)
  end = start + Int(leb128.first(bytes))
  if start > 0 and bytes.slice(start, end) == yarn_text(yarn) { bytes[end..] } else { none }
}

spec fn after_yarns(bytes: [u8], yarns: [ListedYarn]) -> [u8]? {
  last = yarns.last() else return bytes
  after_yarn(try after_yarns(bytes, yarns[..yarns.size - 1]), last)
}

// The block is `@bytes()`, except that a yarn's size may take more bytes than it needs.
pub spec fn Layout.is_written_as(self, block: [u8]) -> Bool {
  block.size >= 6
    and block[0] == @width
    and block[1] == @yarns.size
    and big_endian(block[2..4]) == @notes.size
    and big_endian(block[4..6]) == @bits.size
    and after_yarns(block[6..], @yarns)
      == @notes.flat_map(note_bytes) + @bits.flat_map(pass => pass)
}

pub fn encode(layout: Layout) -> Block {
  claim result == layout.bytes()

  var block: List<u8> = [u8(layout.width), u8(layout.yarns.size)]
  block.put_be16(u16(layout.notes.size))
  block.put_be16(u16(layout.bits.size))
  spec counts = block
  for at, yarn in layout.yarns {
    invariant block == counts + layout.yarns[..at].flat_map(yarn_bytes)

    cursor.put_length_prefixed(edit block, "{yarn.symbol}{yarn.name}")
  }

  spec before_notes = block
  for at, note in layout.notes {
    invariant block == before_notes + layout.notes[..at].flat_map(note_bytes)

    block.put_be16(note.pass)
    block.push(note.yarn)
  }

  block + layout.bits.flatten()
}

proof fn symbol_reads_back(symbol: Yarn, bytes: [u8]) {
  require bytes.starts_with(utf8_of(Int(symbol))), bytes.size <= 1 << 48
  claim bytes.decode_char(0) is some((found, _)) and found == symbol
}

proof fn symbol_was_written(bytes: [u8]) {
  require bytes.size <= 1 << 48
  claim if bytes.decode_char(0) is some((symbol, size)) { bytes[..size] == utf8_of(Int(symbol)) }
}

// Each reader claims that if a value's bytes come next, it returns that value and moves past them.
// It also claims the converse: whatever it returns is just what it moved past.

fn read_yarn(edit input: Cursor) -> ListedYarn {
  claim if succeeds { after_yarn(old input.rest, result) == input.rest }
  claim every yarn: ListedYarn {
    if (old input.rest).starts_with(yarn_bytes(yarn)) {
      succeeds and result == yarn and old input.rest == yarn_bytes(yarn) + input.rest
    }
  }

  bytes = input.length_prefixed()
  prove every first: Yarn {
    if bytes.starts_with(utf8_of(Int(first))) { bytes.decode_char(0)?.0 == first }
  } by {
    symbol_reads_back(first, bytes)
  }

  proof symbol_was_written(bytes)
  (symbol, symbol_size) = bytes.decode_char(0) else fail Malformed {}
  ListedYarn { symbol, name: bytes[symbol_size..].utf8() else fail Malformed {} }
}

fn read_yarns(edit input: Cursor, count: Size) -> List<ListedYarn> {
  claim if succeeds {
    result.size == count and after_yarns(old input.rest, result) == input.rest
  }

  claim every yarns: List<ListedYarn> {
    if yarns.size == count and (old input.rest).starts_with(yarns.flat_map(yarn_bytes)) {
      succeeds and result == yarns and old input.rest == yarns.flat_map(yarn_bytes) + input.rest
    }
  }

  var found = List<ListedYarn>()
  for at in 0..count {
    invariant found.size == at and after_yarns(old input.rest, found) == input.rest
    invariant every yarns: List<ListedYarn> {
      if yarns.size == count and (old input.rest).starts_with(yarns.flat_map(yarn_bytes)) {
        found == yarns[..at] and old input.rest == yarns[..at].flat_map(yarn_bytes) + input.rest
      }
    }

    found.push(read_yarn(edit input))
  }

  found
}

fn read_notes(edit input: Cursor, count: Size) -> List<Note> {
  claim if succeeds {
    result.size == count and old input.rest == result.flat_map(note_bytes) + input.rest
  }

  claim every notes: List<Note> {
    if notes.size == count and (old input.rest).starts_with(notes.flat_map(note_bytes)) {
      succeeds and result == notes and old input.rest == notes.flat_map(note_bytes) + input.rest
    }
  }

  var found = List<Note>()
  for at in 0..count {
    invariant found.size == at and old input.rest == found.flat_map(note_bytes) + input.rest
    invariant every notes: List<Note> {
      if notes.size == count and (old input.rest).starts_with(notes.flat_map(note_bytes)) {
        found == notes[..at] and old input.rest == notes[..at].flat_map(note_bytes) + input.rest
      }
    }

    found.push(Note { pass: input.be16(), yarn: input.u8() })
  }

  found
}

fn read_bits(edit input: Cursor, count: Size, size: Size) -> List<List<u8>> {
  claim if succeeds {
    result.size == count and old input.rest == result.flat_map(pass => pass) + input.rest
  }

  claim every bits: List<List<u8>> {
    if bits.size == count
        and bits.all(pass => pass.size == size)
        and (old input.rest).starts_with(bits.flat_map(pass => pass)) {
      succeeds and result == bits and old input.rest == bits.flat_map(pass => pass) + input.rest
    }
  }

  var found = List<List<u8>>()
  for at in 0..count {
    invariant found.size == at and old input.rest == found.flat_map(pass => pass) + input.rest
    invariant every bits: List<List<u8>> {
      if bits.size == count
          and bits.all(pass => pass.size == size)
          and (old input.rest).starts_with(bits.flat_map(pass => pass)) {
        found == bits[..at] and old input.rest == bits[..at].flat_map(pass => pass) + input.rest
      }
    }

    found.push(input.bytes(size))
  }

  found
}

fn read_layout(block: [u8]) -> Layout {
  claim if succeeds { result.is_written_as(block) }
  claim every layout: Layout {
    if block == layout.bytes() { succeeds and result == layout }
  }

  var input = cursor.new(block)
  width = Width.of(input.u8()) else fail Malformed {}
  yarn_count = input.u8()
  note_count = input.be16()
  pass_count = input.be16()
  yarns = read_yarns(edit input, yarn_count)
  notes = read_notes(edit input, note_count)
  bits = read_bits(edit input, pass_count, width.ceil_div(8))
  if not input.is_at_end() { fail Malformed {} }
  Layout { width, yarns, notes, bits }
}

pub fn decode(block: [u8]) -> Layout {
  claim if succeeds { result.is_written_as(block) }
  claim every layout: Layout {
    if block == layout.bytes() { succeeds and result == layout }
  }

  read_layout(block) catch cursor.Error(_) { fail Malformed {} }
}
