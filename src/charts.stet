// A colorwork chart, and the text that customers write it in.
import unicode

pub const needle_count = 200

pub type Width = Int where 1 <= it <= needle_count

// A yarn is known by the character that stands for it in the chart.
pub type Yarn = Char

// The rows are in knitting order, so the first is the bottom line of the text.
pub data Chart {
  width: Width,
  rows: List<List<Yarn>>,
  key: Map<Yarn, Text> = Map(),
  is_flat: Bool = false,  // A pattern repeats from side to side, but a piece's edges don't meet.
} where rows.size > 0 and every row in rows { row.size == width }

pub data BadLine { line_number: Int, mistake: Mistake }

pub type Mistake =
  | not_a_stitch(column: Int)
  | too_wide(Int)
  | uneven(found: Int, expected: Int)
  | bad_key
  | named_twice(Yarn)
  | not_in_key(Yarn)
  | equals_without_key
  | shared_name(first: Yarn, second: Yarn, name: Text)

pub data NoRows {}

pub BadLine is Shown {
  fn text(self) -> Text {
    reason = match @mistake {
      :not_a_stitch(column) => "stitch {column} isn't a single visible character"
      :too_wide(width) => "the row has {width} stitches, but there are {needle_count} needles"
      :uneven(found, expected) => "the row is {found} wide, but those above are {expected} wide"
      :bad_key => "a line of the key should look like \"# = navy\""
      :named_twice(yarn) => "'{yarn}' is already in the key"
      :not_in_key(yarn) => "'{yarn}' isn't in the key"
      :equals_without_key =>
        "'=' has to be in the key to be a stitch, and a line of the key looks like \"# = navy\""
      :shared_name(first, second, name) => "'{first}' and '{second}' are both named \"{name}\""
    }

    "line {@line_number}: {reason}"
  }
}

pub NoRows is Shown {
  fn text(self) -> Text { "the chart has no rows" }
}

// This is all that's asked of a stored symbol. Asking more would make saved images count as
// damaged, so a rule for new charts belongs in `looks_like_stitch`.
pub fn is_symbol(symbol: Char) -> Bool {
  not symbol.is_space() and not symbol.is_unsafe_to_print() and unicode.char_width(symbol) > 0
}

// Likewise, this is all that's asked of a stored name. `parse_name` has the rules for new charts.
pub fn is_yarn_name(name: Str) -> Bool {
  not name.is_empty() and name.char_list().all(letter => not letter.is_unsafe_to_print())
}

pub spec fn Chart.is_printable(self) -> Bool {
  is_printable_key(@key) and every row in @rows {
    every yarn in row { is_symbol(yarn) }
  }
}

spec fn is_printable_key(key: Map<Yarn, Text>) -> Bool {
  every yarn, name in key { is_symbol(yarn) and is_yarn_name(name) }
}

spec fn has_distinct_names(key: Map<Yarn, Text>) -> Bool {
  every yarn, name in key {
    every other, other_name in key { other == yarn or other_name != name }
  }
}

const blank_braille_cell: Char = '\u{2800}'

// Some characters take a column, but show nothing in it, or merge with a neighbor.
fn looks_like_stitch(symbol: Char) -> Bool {
  is_blank = unicode.is_default_ignorable(symbol) or symbol == blank_braille_cell

  // Of any two characters that merge, at least one also merges with itself.
  not is_blank and unicode.grapheme_count("{symbol}{symbol}") == 2
}

fn parse_symbol(text: Str) -> Yarn? {
  [symbol] = text.char_list() else return none
  if is_symbol(symbol) and looks_like_stitch(symbol) { symbol } else { none }
}

fn parse_name(text: Str) -> Text? {
  // This comes first, or a mark of direction would be trimmed off when it should be refused.
  if not is_yarn_name(unicode.trim(text)) { return none }

  visible = unicode.trim_where(text, end => end.is_space() or unicode.is_default_ignorable(end))
  name = unicode.nfc(visible)
  if is_yarn_name(name) { name } else { none }
}

// A row can't hold a space, so it's never mistaken for a line of the key.
fn is_key_line(line: Str) -> Bool { line.contains(" = ") }

// Returns the yarn that the line names.
fn add_to_key(edit key: Map<Yarn, Text>, line: Str) -> Yarn {
  claim if is_printable_key(old key) { is_printable_key(key) }

  (symbol, some(rest)) = line.cut_text(" = ") else fail Mistake.bad_key
  yarn = parse_symbol(symbol) else fail Mistake.bad_key
  name = parse_name(rest) else fail Mistake.bad_key
  if key.has(yarn) { fail Mistake.named_twice(yarn) }
  key[yarn] = name
  yarn
}

// The key is in the order of its lines, so this fails at the first that repeats a name.
fn check_names(key: Map<Yarn, Text>, line_numbers: Map<Yarn, Int>) {
  claim succeeds == has_distinct_names(key)

  var by_name = Map<Text, Yarn>()
  for yarn, name in key {
    invariant every taken, owner in by_name { key.get(owner) == taken and not _rest.has(owner) }

    if by_name.get(name) is some(first) {
      fail BadLine { line_number: line_numbers[yarn], mistake: :shared_name(first, yarn, name) }
    }

    by_name[name] = yarn
  }
}

fn parse_row(line: Str, key: Map<Yarn, Text>, expected_width: Int?) -> List<Yarn> {
  claim if succeeds {
    every yarn in result { is_symbol(yarn) }
  }

  claim if succeeds and result.has('=') { key.has('=') }

  // Going by graphemes keeps what looks like one stitch from being counted as several.
  symbols = unicode.graphemes(line).list()

  // It's probably a mistyped line of the key, so any complaint about it as a row would mislead.
  if key.is_empty() and symbols.has("=") { fail Mistake.equals_without_key }

  var row = List<Yarn>()
  for symbol in symbols {
    yarn = parse_symbol(symbol) else fail Mistake.not_a_stitch(row.size + 1)
    if not key.is_empty() and not key.has(yarn) { fail Mistake.not_in_key(yarn) }
    row.push(yarn)
  }

  if row.size > needle_count { fail Mistake.too_wide(row.size) }
  if expected_width is some(width) and row.size != width { fail Mistake.uneven(row.size, width) }
  row
}

pub fn parse(text: Str) -> Chart {
  claim if succeeds { result.is_printable() and not result.is_flat }

  // A mistyped line of the key isn't knitted, since "=" is only a stitch if the key names it.
  claim if succeeds and not result.key.has('=') {
    every row in result.rows { not row.has('=') }
  }

  // No color is knitted as two yarns.
  claim if succeeds { has_distinct_names(result.key) }

  lines = text.lines()
  var key = Map<Yarn, Text>(), key_line_numbers = Map<Yarn, Int>()
  for index, line in lines {
    invariant is_printable_key(key)

    if not is_key_line(line) { continue }
    line_number = index + 1
    yarn = add_to_key(edit key, line) catch mistake { fail BadLine { line_number, mistake } }
    key_line_numbers[yarn] = line_number
  }

  var rows = List<List<Yarn>>()
  for index, line in lines {
    invariant every done in rows {
      every yarn in done { is_symbol(yarn) }
    }

    invariant key.has('=') or every done in rows { not done.has('=') }

    if line.is_empty() or is_key_line(line) { continue }
    row = parse_row(line, key, rows.first()?.size) catch mistake {
      fail BadLine { line_number: index + 1, mistake }
    }

    rows.push(row)
  }

  width = rows.first()?.size else fail NoRows {}
  used = Set.of(rows.flatten())
  prove every row in rows {
    if row.has('=') { used.has('=') }
  }

  key.retain((yarn, _) => used.has(yarn))
  check_names(key, key_line_numbers)
  Chart { width, rows: rows.reversed(), key }
}

// Returns the chart's text, with the pattern repeated from side to side. `parse` reads it back if
// the chart came from there, and the repeats fit the needles.
pub fn Chart.draw(self, repeats: Size = 1) -> Text {
  var text = ""
  for yarn, name in @key { text.add("{yarn} = {name}\n") }
  if not @key.is_empty() { text.add("\n") }

  for row in reverse @rows {
    for yarn in row.repeat(repeats) { text.push_char(yarn) }
    text.add("\n")
  }

  text
}
