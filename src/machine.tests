// A model of the machine, written from FORMAT.md alone. It shares no code with the program, so it
// notices a slip that the program's writer and reader both make.
import crc

pub data KnittedPass { row: Int, symbol: Char, needles: Text, has_note: Bool }

pub data Knitted {
  name: Text,
  address: Int,
  size: Int,
  width: Int,
  yarns: List<(Char, Text)>,
  passes: List<KnittedPass>,
  rows: List<Text>,
  bands: List<Band> = [],  // Only a piece has any.
}

pub fn Knitted.is_piece(self) -> Bool { not @bands.is_empty() }

// `at` and `ground` are 0 if they aren't given.
pub data Band { pattern: Text, rows: Int, at: Int, ground: Int }

fn next_bytes(edit rest: List<u8>, count: Int) -> List<u8> {
  taken = copy rest[..count]
  rest.remove_range(0, count)
  taken
}

fn next_number(edit rest: List<u8>, byte_count: Int) -> Int {
  var number = 0
  for byte in next_bytes(edit rest, byte_count) { number = number * 256 + byte }
  number
}

fn next_varint(edit rest: List<u8>) -> Int {
  byte = next_number(edit rest, 1)
  if byte < 128 { byte } else { byte - 128 + 128 * next_varint(edit rest) }
}

fn next_text(edit rest: List<u8>, size: Int) -> Text {
  next_bytes(edit rest, size).into_text() else panic("a stored text isn't UTF-8")
}

fn next_yarn(edit rest: List<u8>) -> (Char, Text) {
  size = next_varint(edit rest)
  text = next_text(edit rest, size)
  symbol = text.char_list()[0]
  (symbol, text[symbol.utf8_size()..])
}

fn knit_block(name: Str, address: Int, block: [u8]) -> Knitted {
  var rest = copy block
  width = next_number(edit rest, 1)
  yarn_count = next_number(edit rest, 1)
  note_count = next_number(edit rest, 2)
  pass_count = next_number(edit rest, 2)
  yarns = List.filled_by(yarn_count, _ => next_yarn(edit rest))
  var notes =
    List.filled_by(note_count, _ => (next_number(edit rest, 2), next_number(edit rest, 1)))

  var passes = List<KnittedPass>(), rows = List<Text>(), bed = List.filled(width, Text())
  var threaded: Char? = none
  for pass in 0..pass_count {
    has_note = notes.first()?.0 == pass
    if has_note { threaded = yarns[notes.remove(0).1].0 }
    symbol = threaded else panic("no yarn is threaded")
    bits = next_bytes(edit rest, (width + 7) / 8).map(byte => Int(byte).to_radix(2, 8)).join("")
    passes.push(KnittedPass { row: rows.size + 1, symbol, needles: bits[..width], has_note })

    for needle, bit in bits.bytes {
      if bit == '0' { continue }
      expect bed[needle] == ""
      bed[needle] = "{symbol}"
    }

    if not bed.has("") {
      rows.push(replace(edit bed, List.filled(width, Text())).join(""))
    }
  }

  expect rest.is_empty() and notes.is_empty() and bed.join("") == ""
  Knitted { name, address, size: block.size, width, yarns, passes, rows }
}

// Returns the yarns that the bands' patterns name, or none if two of them clash.
fn named_yarns(sources: [Knitted]) -> List<(Char, Text)>? {
  var named = List<(Char, Text)>()
  for yarn in sources.flat_map(source => source.yarns) {
    if yarn.1 == "" or named.has(yarn) { continue }
    if named.any(other => other.0 == yarn.0 or other.1 == yarn.1) { return none }
    named.push(yarn)
  }

  named
}

// Lays copies of one of the pattern's rows on the needles. Returns none if the band breaks a rule.
fn lay_row(band: Band, source: Knitted, row: Int, width: Int) -> List<Char>? {
  stitches = source.rows[row].char_list()
  first = if band.at > 0 { band.at } else { 1 + ((width - source.width) >> 1) }
  if band.ground == 0 {
    strip = stitches.repeat(500)
    start = 250 * source.width + 1 - first
    return strip[start..start + width]
  }

  ground = try source.rows.join("").char_list().first_where(symbol => Int(symbol) == band.ground)
  last = first + source.width - 1
  if first < 1 or last > width { return none }
  List.filled(first - 1, ground) + stitches + List.filled(width - last, ground)
}

// Returns none if the piece breaks a rule. It has no name or place in the image yet.
pub fn knit_piece(width: Int, bands: [Band], stored: [Knitted]) -> Knitted? {
  var sources = List<Knitted>(), rows = List<Text>(), passes = List<KnittedPass>()
  for band in bands {
    source = try stored.first_where(each => each.name == band.pattern and not each.is_piece())
    sources.push(source)
    for count in 0..band.rows {
      row = count % source.rows.size
      bed = try lay_row(band, source, row, width)
      rows.push(bed.map(symbol => "{symbol}").join(""))

      knitting = source.passes.filter(pass => pass.row == row + 1 and pass.needles.has('1'))
      for symbol in Set.of(knitting.map(pass => pass.symbol) + bed) {
        needles = bed.map(stitch => if stitch == symbol { "1" } else { "0" }).join("")
        if bed.has(symbol) {
          passes.push(KnittedPass { row: rows.size, symbol, needles, has_note: false })
        }
      }
    }
  }

  named = try named_yarns(sources)
  used = Set.of(passes.map(pass => pass.symbol))
  unnamed = used.keys().filter(symbol => named.all(yarn => yarn.0 != symbol))
  yarns = named.filter(yarn => used.has(yarn.0)) + unnamed.map(symbol => (symbol, Text()))
  Knitted { name: "", address: 0, size: 0, width, yarns, passes, rows, bands }
}

fn next_name(edit rest: List<u8>) -> Text {
  next_text(edit rest, 16).replace("\u{0}", " ").trim_end()
}

fn knit_piece_block(name: Str, address: Int, block: [u8], patterns: [Knitted]) -> Knitted {
  var rest = copy block[1..]
  width = next_number(edit rest, 1)
  band_count = next_number(edit rest, 2)
  bands = List.filled_by(band_count, _ => Band {
    pattern: next_name(edit rest),
    rows: next_number(edit rest, 2),
    at: next_number(edit rest, 1),
    ground: next_number(edit rest, 4),
  })

  expect rest.is_empty()
  piece = knit_piece(width, bands, patterns) else panic("a stored piece breaks a rule")
  Knitted { ..piece, name, address, size: block.size }
}

// Knits each pattern and piece in the directory, and fails the test if the image breaks a rule.
pub fn knit_all(image: [u8]) -> List<Knitted> {
  var rest = copy image
  expect next_text(edit rest, 4) == "KNT1"
  expect next_number(edit rest, 4) == crc.crc32(0, image[8..])
  expect next_number(edit rest, 2) == image.size

  var entries = List<(Text, Int, List<u8>)>(), lowest = image.size
  for _ in 0..next_number(edit rest, 2) {
    name = next_name(edit rest)
    address = next_number(edit rest, 2)
    end = address + next_number(edit rest, 2)
    expect end <= lowest and image[end..lowest].all(byte => byte == 0)
    entries.push((name, address, image[address..end]))
    lowest = address
  }

  directory_end = image.size - rest.size
  expect directory_end <= lowest and image[directory_end..lowest].all(byte => byte == 0)
  patterns = entries
    .filter(((_, _, block)) => block[0] != 0)
    .map(((name, address, block)) => knit_block(name, address, block))
  entries.map(((name, address, block)) => {
    patterns.first_where(pattern => pattern.name == name)
      else knit_piece_block(name, address, block, patterns)
  })
}

// Returns the fabric as the text of a chart.
pub fn Knitted.drawing(self) -> Text {
  named = @yarns.filter(((_, name)) => name != "")
  key = named.map(((symbol, name)) => "{symbol} = {name}\n").join("")
  fabric = @rows.reversed().join("\n") + "\n"
  if key == "" { fabric } else { "{key}\n{fabric}" }
}

pub fn Knitted.changes_yarn(self, at: Int) -> Bool {
  at == 0 or @passes[at - 1].symbol != @passes[at].symbol
}

// Returns how many stitches each pass is carried behind, from each of its stitches to the next.
pub fn Knitted.strands(self) -> List<Int> {
  @passes.flat_map(pass => {
    first = pass.needles.find('1') else return List<Int>()
    gaps = "{pass.needles[first + 1..]}{pass.needles[..first]}".split('1').map(gap => gap.size)

    // The last gap is across the join, which a piece doesn't have.
    if @is_piece() { copy gaps[..gaps.size - 1] } else { gaps }
  })
}

pub fn Knitted.first_unmeasurable_row(self) -> Int? {
  var seen = Set<(Int, Char)>()
  for pass in @passes {
    if not pass.needles.has('1') or seen.has((pass.row, pass.symbol)) { return pass.row }
    seen.add((pass.row, pass.symbol))
  }

  none
}

// Leaves out the name and the place in the image, as `knit_piece` does.
pub fn Knitted.fabric(self) -> Knitted { Knitted { ..self, name: "", address: 0, size: 0 } }
