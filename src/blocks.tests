import codec
import ./samples { Sample, WideSample }

fn ridge() -> List<u8> {
  encode(charts.parse(". = tan\n# = red\n...#.....#\n..###.....\n"))
}

test "a block has its counts, yarns, notes and needle bits" {
  expect codec.hex(ridge())
    == [
      "0a0200030004",
      "042e74616e0423726564",
      "000001000100000301",
      "3800c7c0ef801040",
    ].join("")
}

test "a block reads back as the same chart" (sample: Sample) {
  expect decode(encode(sample.chart())).chart == sample.chart()
}

test "a wide chart with many yarns is drawn the same after it's stored" (sample: WideSample) {
  chart = sample.chart()
  expect decode(encode(chart)).chart.draw() == chart.draw()
}

test "the key keeps its order and its names" {
  text = "█ = {"écru".repeat(40)}\n🟥 = brick red\n\n🟥█\n"
  expect decode(encode(charts.parse(text))).chart.draw() == text
}

fn stripes(rows: Int, yarns: Int) -> Chart {
  symbols = List.filled_by(yarns, at => Char.of(u32(0x100 + at)) else panic("these are letters"))
  Chart { width: 1, rows: List.filled_by(rows, at => List.filled(1, symbols[at % yarns])) }
}

test "the counts hold their largest values, and refuse more" {
  expect decode(encode(stripes(65_535, 255))).chart == stripes(65_535, 255)
  expect encode(stripes(256, 256)) fails :too_many_yarns(256)
  expect encode(stripes(65_536, 1)) fails :too_many_passes(65_536)
}

test "a block of the wrong size is malformed" {
  expect decode(ridge()[..each(0..ridge().size)]) fails Malformed {}
  expect decode(ridge() + [0]) fails Malformed {}
}

fn ridge_with(at: Int, byte: u8) -> Chart {
  var block = ridge()
  block[at] = byte
  decode(block).chart
}

test "a block that the machine couldn't knit is malformed" {
  expect ridge_with(0, 0) fails Malformed {}      // It has no needles.
  expect ridge_with(7, '#') fails Malformed {}    // Two yarns have one symbol.
  expect ridge_with(8, 0x1b) fails Malformed {}   // A name would control the terminal.
  expect ridge_with(17, 1) fails Malformed {}     // The first pass has no yarn.
  expect ridge_with(18, 2) fails Malformed {}     // A note names a yarn that isn't listed.
  expect ridge_with(23, 4) fails Malformed {}     // A note comes after the last pass.
  expect ridge_with(25, 0x30) fails Malformed {}  // A stitch is dropped.
  expect ridge_with(25, 0x3c) fails Malformed {}  // A stitch is knitted twice.
}

fn from_parts(hex_parts: [Text]) -> Chart {
  decode(codec.from_hex(hex_parts.join("")) else panic("the block is in hex")).chart
}

test "a block from elsewhere may repeat a note, or set the bits past its last needle" {
  expect from_parts(["020100020002", "0161", "000000000100", "8040"]).draw() == "aa\n"
  expect from_parts(["020100010001", "0161", "000000", "ff"]).draw() == "aa\n"
}

test "a block from elsewhere may write a yarn's size in more bytes than it needs" {
  expect from_parts(["020100010001", "810061", "000000", "c0"]).draw() == "aa\n"
}

test "a block with no needles, or too many, is malformed even if its size adds up" {
  width = each(0, 201, 255)
  expect from_parts([
    width.hex(2),
    "0100010001",
    "0161",
    "000000",
    "ff".repeat(width.ceil_div(8)),
  ]) fails Malformed {}
}

test "a block from elsewhere is malformed if its passes or yarns make no sense" {
  no_passes: List<Text> = ["020100000000", "0161"]
  ends_with_empty_pass: List<Text> = ["020100010002", "0161", "000000", "c000"]
  two_notes_for_a_pass: List<Text> = ["020200020001", "01610162", "000000000001", "c0"]
  notes_out_of_order: List<Text> = ["020200030003", "01610162", "000000000201000100", "c0c0c0"]
  no_symbol: List<Text> = ["020100010001", "00", "000000", "c0"]
  space_as_symbol: List<Text> = ["020100010001", "0120", "000000", "c0"]
  expect from_parts(
    each(
      no_passes, ends_with_empty_pass, two_notes_for_a_pass, notes_out_of_order, no_symbol,
      space_as_symbol,
    )
  ) fails Malformed {}
}

test "with any byte changed, a block is malformed or is a chart that can be stored" {
  for at in 0..ridge().size {
    for byte in 0..256 {
      chart = ridge_with(at, u8(byte)) catch _ { continue }
      expect decode(encode(chart)).chart == chart
    }
  }
}
