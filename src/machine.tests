// A model of the machine, written from FORMAT.md alone. It shares no code with the program, so it
// notices a slip that the program's writer and reader both make.
import crc

pub data KnittedPass { row: Int, symbol: Char, needles: Text, has_note: Bool }

pub data Knitted {
  name: Text,
  address: Int,
  size: Int,
  width: Int,
  yarns: List<(Char, Text)>,
  passes: List<KnittedPass>,
  rows: List<Text>,
}

fn next_bytes(edit rest: List<u8>, count: Int) -> List<u8> {
  taken = copy rest[..count]
  rest.remove_range(0, count)
  taken
}

fn next_number(edit rest: List<u8>, byte_count: Int) -> Int {
  var number = 0
  for byte in next_bytes(edit rest, byte_count) { number = number * 256 + byte }
  number
}

fn next_varint(edit rest: List<u8>) -> Int {
  byte = next_number(edit rest, 1)
  if byte < 128 { byte } else { byte - 128 + 128 * next_varint(edit rest) }
}

fn next_text(edit rest: List<u8>, size: Int) -> Text {
  next_bytes(edit rest, size).into_text() else panic("a stored text isn't UTF-8")
}

fn next_yarn(edit rest: List<u8>) -> (Char, Text) {
  size = next_varint(edit rest)
  text = next_text(edit rest, size)
  symbol = text.char_list()[0]
  (symbol, text[symbol.utf8_size()..])
}

fn knit_block(name: Str, address: Int, block: [u8]) -> Knitted {
  var rest = copy block
  width = next_number(edit rest, 1)
  yarn_count = next_number(edit rest, 1)
  note_count = next_number(edit rest, 2)
  pass_count = next_number(edit rest, 2)
  yarns = List.filled_by(yarn_count, _ => next_yarn(edit rest))
  var notes =
    List.filled_by(note_count, _ => (next_number(edit rest, 2), next_number(edit rest, 1)))

  var passes = List<KnittedPass>(), rows = List<Text>(), bed = List.filled(width, Text())
  var threaded: Char? = none
  for pass in 0..pass_count {
    has_note = notes.first()?.0 == pass
    if has_note { threaded = yarns[notes.remove(0).1].0 }
    symbol = threaded else panic("no yarn is threaded")
    bits = next_bytes(edit rest, (width + 7) / 8).map(byte => Int(byte).to_radix(2, 8)).join("")
    passes.push(KnittedPass { row: rows.size + 1, symbol, needles: bits[..width], has_note })

    for needle, bit in bits.bytes {
      if bit == '0' { continue }
      expect bed[needle] == ""
      bed[needle] = "{symbol}"
    }

    if not bed.has("") {
      rows.push(replace(edit bed, List.filled(width, Text())).join(""))
    }
  }

  expect rest.is_empty() and notes.is_empty() and bed.join("") == ""
  Knitted { name, address, size: block.size, width, yarns, passes, rows }
}

// Knits each pattern in the directory, and fails the test if the image breaks a rule.
pub fn knit_all(image: [u8]) -> List<Knitted> {
  var rest = copy image
  expect next_text(edit rest, 4) == "KNT1"
  expect next_number(edit rest, 4) == crc.crc32(0, image[8..])
  expect next_number(edit rest, 2) == image.size

  var patterns = List<Knitted>(), lowest = image.size
  for _ in 0..next_number(edit rest, 2) {
    name = next_text(edit rest, 16).replace("\u{0}", " ")
    address = next_number(edit rest, 2)
    end = address + next_number(edit rest, 2)
    expect end <= lowest and image[end..lowest].all(byte => byte == 0)
    patterns.push(knit_block(name.trim_end(), address, image[address..end]))
    lowest = address
  }

  directory_end = image.size - rest.size
  expect directory_end <= lowest and image[directory_end..lowest].all(byte => byte == 0)
  patterns
}

// Returns the fabric as the text of a chart.
pub fn Knitted.drawing(self) -> Text {
  named = @yarns.filter(((_, name)) => name != "")
  key = named.map(((symbol, name)) => "{symbol} = {name}\n").join("")
  fabric = @rows.reversed().join("\n") + "\n"
  if key == "" { fabric } else { "{key}\n{fabric}" }
}
