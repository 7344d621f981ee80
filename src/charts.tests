import ./samples { Sample, WideSample }

fn refusal(text: Str) -> Text {
  _ = parse(text) catch e { return "{e}" }
  "accepted"
}

test "the bottom line is knitted first" {
  expect parse("ab\ncd\n").rows == ["cd".char_list(), "ab".char_list()]
}

test "a byte order mark, CR LF and empty lines are ignored" {
  expect parse("\u{feff}ab\r\n\r\ncd") == parse("ab\ncd\n")
}

test "the key may stand anywhere, and keeps only the yarns that are used" {
  expect parse("= = moss green \n=#\n# = navy\no = red").draw()
    == "= = moss green\n# = navy\n\n=#\n"
}

test "a chart is a rectangle that fits the needle bed" {
  expect refusal("") == "the chart has no rows"
  expect refusal("# = navy") == "the chart has no rows"
  expect refusal("abc\n\nab") == "line 3: the row is 2 wide, but those above are 3 wide"
  expect refusal("█".repeat(200)) == "accepted"
  expect refusal("a".repeat(201)) == "line 1: the row has 201 stitches, but there are 200 needles"
}

test "a stitch is a single visible character" {
  odd = each(" ", "\t", "\u{a0}", "\u{1b}", "\u{200b}", "e\u{301}", "🇳🇴")
  expect refusal("a{odd}") == "line 1: stitch 2 isn't a single visible character"
}

test "a row of spaces isn't silently dropped" {
  expect refusal("##\n  \n##") == "line 2: stitch 1 isn't a single visible character"
}

test "a key names every yarn once" {
  expect refusal("o = red\noo0") == "line 2: '0' isn't in the key"
  expect refusal("o = red\no = rust\no") == "line 2: 'o' is already in the key"
  expect refusal(each("oo = red", "o = ", " = red", "o = r\u{1b}d"))
    == "line 1: a line of the key should look like \"# = navy\""
}

test "spaces of any kind are trimmed from a yarn's name" {
  expect parse("o = \u{a0}red\u{3000}\no").draw() == "o = red\n\no\n"
}

test "no symbol can control the terminal" {
  for code in 0..0x11_0000 {
    symbol = Char.of(u32(code)) else continue
    if symbol.is_unsafe_to_print() { expect not is_symbol(symbol) }
  }
}

test "a drawing reads back as the same chart" (sample: Sample) {
  chart = sample.chart()
  expect parse(chart.draw()) == chart
}

test "a wide drawing reads back, with its key in order" (sample: WideSample) {
  chart = sample.chart()
  read_back = parse(chart.draw())
  expect read_back == chart
  expect read_back.key.keys() == chart.key.keys()
}

test "any text is refused or can be drawn again" (text: Text) {
  chart = parse(text) catch _ { return }
  expect parse(chart.draw()) == chart
}
