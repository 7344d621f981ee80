import random
import ./samples { Sample, WideSample }

fn refusal(text: Str) -> Text {
  _ = parse(text) catch e { return "{e}" }
  "accepted"
}

test "the bottom line is knitted first" {
  expect parse("ab\ncd\n").rows == ["cd".char_list(), "ab".char_list()]
}

test "a byte order mark, CR LF and empty lines are ignored" {
  expect parse("\u{feff}ab\r\n\r\ncd") == parse("ab\ncd\n")
}

test "the key may stand anywhere, and keeps only the yarns that are used" {
  expect parse("= = moss green \n=#\n# = navy\no = red").draw()
    == "= = moss green\n# = navy\n\n=#\n"
}

test "a chart is a rectangle that fits the needle bed" {
  expect refusal("") == "the chart has no rows"
  expect refusal("# = navy") == "the chart has no rows"
  expect refusal("abc\n\nab") == "line 3: the row is 2 wide, but those above are 3 wide"
  expect refusal("█".repeat(200)) == "accepted"
  expect refusal("a".repeat(201)) == "line 1: the row has 201 stitches, but there are 200 needles"
}

test "a stitch is a single visible character" {
  odd = each(" ", "\t", "\u{a0}", "\u{1b}", "\u{200b}", "e\u{301}", "=\u{338}", "🇳🇴")
  expect refusal("a{odd}") == "line 1: stitch 2 isn't a single visible character"
}

test "a row of spaces isn't silently dropped" {
  expect refusal("##\n  \n##") == "line 2: stitch 1 isn't a single visible character"
}

test "a key names every yarn once" {
  expect refusal("o = red\noo0") == "line 2: '0' isn't in the key"
  expect refusal("o = red\no = rust\no") == "line 2: 'o' is already in the key"
  expect refusal(each("oo = red", "o = ", " = red", "o = r\u{1b}d"))
    == "line 1: a line of the key should look like \"# = navy\""
}

test "with no key, a line that has = is refused for that, whatever else is wrong with it" {
  line = each("=", "a=b", "#=red", "# =red", "#= red", "#=dark red", "#\t=\tred", "=".repeat(201))
  expect parse("abc\n\n{line}\nab") fails BadLine { line_number: 3, mistake: :equals_without_key }
}

test "a mistake on an earlier line is reported before an =" {
  expect refusal("abc\nab\n#=red") == "line 2: the row is 2 wide, but those above are 3 wide"
  expect refusal("a c\n#=red") == "line 1: stitch 2 isn't a single visible character"
}

test "with a key, = has to be named like any other symbol" {
  expect refusal("# = red\n#=") == "line 2: '=' isn't in the key"
}

test "spaces of any kind are trimmed from a yarn's name" {
  expect parse("o = \u{a0}red\u{3000}\no").draw() == "o = red\n\no\n"
}

type NameChoice = Int where 0 <= it < 3
data KeyLine { name: NameChoice, is_padded: Bool, is_used: Bool }
type KeyLines = List<KeyLine> where it.size <= 10

test "a key is refused just when two used symbols share a name, at the first repeat" (
  lines: KeyLines,
) {
  names = ["red", "Red", "red 2"]
  var key = ". = cream\n", row = ".", clashes = List<Text>()

  // Each line's symbol is its position. The row has them in the opposite order.
  for at, line in lines {
    padding = if line.is_padded { "\u{a0} " } else { "" }
    key.add("{at} = {padding}{names[line.name]}{padding}\n")
    if not line.is_used { continue }
    row.insert(0, "{at}")
    first = lines[..at].find_where(other => other.is_used and other.name == line.name) else continue
    clashes.push("line {at + 4}: '{first}' and '{at}' are both named \"{names[line.name]}\"")
  }

  expect refusal("{row}\n\n{key}") == (clashes.first() else "accepted")
}

// Each list has the ways to spell one name, and starts with the one that's composed.
const spellings: List<List<Text>> = [
  ["red"],
  ["dark \u{200b} red"],
  ["\u{fb01}r"],
  ["fir"],
  ["\u{e9}cru", "e\u{301}cru", "e\u{341}cru"],
  ["\u{c9}cru", "E\u{301}cru"],
  ["ngh\u{1ec7}", "nghe\u{323}\u{302}", "nghe\u{302}\u{323}", "ngh\u{ea}\u{323}"],
  ["\u{c5}l", "A\u{30a}l", "\u{212b}l"],
  ["\u{d64d}", "\u{1112}\u{1169}\u{11bc}"],
]

const blanks =
  " \u{a0}\u{2000}\u{3000}\u{ad}\u{34f}\u{200b}\u{200d}\u{2060}\u{3164}\u{fe0f}\u{feff}"

fn any_padding(edit rng: random.Rng) -> Text {
  choices = blanks.char_list()
  List.filled_by(rng.below(4), _ => "{choices[rng.below(choices.size)]}").join("")
}

// Returns a name, and one of the ways that it could be typed.
fn any_name(edit rng: random.Rng) -> (Text, Text) {
  ways = spellings[rng.below(spellings.size)]
  (ways[0], any_padding(edit rng) + ways[rng.below(ways.size)] + any_padding(edit rng))
}

test "however a name is padded or its accents are encoded, it's the same name" (seed: u64) {
  var rng = random.new(seed)
  (first, first_typed) = any_name(edit rng)
  (second, second_typed) = any_name(edit rng)
  text = "a = {first_typed}\nb = {second_typed}\nab"
  if first == second {
    expect refusal(text) == "line 2: 'a' and 'b' are both named \"{first}\""
  } else {
    expect parse(text).draw() == "a = {first}\nb = {second}\n\nab\n"
  }

  expect parse("a = {any_padding(edit rng)}\na") fails BadLine { line_number: 1, mistake: :bad_key }
}

test "trimming doesn't let in a name that has a control character or a mark of direction" {
  name = each("red\u{200e}", "\u{202e} red", "red\t\u{200b}", "\u{2060}\u{2028}red")
  expect parse("a = {name}\na") fails BadLine { line_number: 1, mistake: :bad_key }
}

test "symbols aren't composed" {
  text = "\u{212b} = red\n\u{c5} = tan\n\n\u{212b}\u{c5}\n"
  expect parse(text).draw() == text
}

test "any other mistake is reported before a shared name, even on a later line" {
  line = each("a", "a b", "ac", "a=", "a".repeat(201), "cc = tan", "a = tan")
  reason = refusal("a = red\nb = red\nab\n{line}")
  expect reason.starts_with("line 4: ") and reason == refusal("a = red\nb = rust\nab\n{line}")
}

test "no symbol can control the terminal" {
  for code in 0..0x11_0000 {
    symbol = Char.of(u32(code)) else continue
    if symbol.is_unsafe_to_print() { expect not is_symbol(symbol) }
  }
}

fn characters(first: Int, last: Int) -> List<Char> {
  List.filled_by(last - first + 1, at => u32(first + at)).filter_map(code => Char.of(code))
}

fn characters_with(property: Str) -> List<Char> {
  ranges = unicode.property_ranges(property) else panic("Unicode has this property")
  ranges.chunks(2).map(range => characters(range[0], range[1])).flatten()
}

fn is_accepted(symbol: Char) -> Bool {
  key = if symbol == '=' { "= = navy\n" } else { "" }
  refusal("{key}{symbol}") == "accepted"
}

fn accepted_stitches() -> List<Char> { characters(0, 0x10_ffff).filter(is_accepted) }

test "of all the characters, none that Unicode calls invisible is a stitch" {
  stitches = Set.of(accepted_stitches())
  for property in ["Default_Ignorable_Code_Point", "White_Space", "Control", "Format"] {
    expect characters_with(property).first_where(symbol => stitches.has(symbol)) is none
  }
}

test "every space and invisible character that's safe to print is trimmed from a name" {
  for blank in characters_with(each("Default_Ignorable_Code_Point", "White_Space")) {
    if blank == '\n' { continue }  // It ends the line, so it can't be part of a name.
    text = "o = {blank} {blank}red{blank} {blank}\no"
    if blank.is_unsafe_to_print() and not blank.is_space() {
      expect parse(text) fails BadLine { line_number: 1, mistake: :bad_key }
    } else {
      expect parse(text).key['o'] == "red"
    }
  }
}

test "no stitch merges with its neighbor, whichever side it's on" {
  // There's one of each kind of character that Unicode joins others to.
  neighbors = "a👍가각🇳".char_list()
  for symbol in accepted_stitches() {
    for neighbor in neighbors {
      expect unicode.grapheme_count("{neighbor}{symbol}{neighbor}") == 3
    }
  }
}

test "the characters that charts are drawn with are stitches" {
  (first, last) = each(
    (0x21, 0x7e),        // ASCII
    (0xae, 0x17f),       // Latin letters
    (0x2500, 0x27bf),    // boxes, blocks, shapes and dingbats
    (0x2801, 0x28ff),    // Braille dots
    (0x4e00, 0x9fff),    // Han
    (0xac00, 0xd7a3),    // Hangul syllables
    (0xe000, 0xf8ff),    // private use, as in knitting fonts
    (0x1f7e0, 0x1f7eb),  // colored circles and squares
  )
  expect characters(first, last).first_where(symbol => not is_accepted(symbol)) is none
}

test "a drawing reads back as the same chart" (sample: Sample) {
  chart = sample.chart()
  expect parse(chart.draw()) == chart
}

test "a wide drawing reads back, with its key in order" (sample: WideSample) {
  chart = sample.readable_chart()
  read_back = parse(chart.draw())
  expect read_back == chart
  expect read_back.key.keys() == chart.key.keys()
}

test "any text is refused or can be drawn again" (text: Text) {
  chart = parse(text) catch _ { return }
  expect parse(chart.draw()) == chart
}
