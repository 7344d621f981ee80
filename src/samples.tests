// Charts and plans for the other tests, both fixed and generated.
import random
import ./charts { Chart, Width, Yarn }

pub const checks = "ab\nba\n"
pub const hill = ". = cream\n# = red\n\n...#....\n..###...\n"
pub const sprig = ". = cream\no = moss\n\n..o...\noo..oo\n"
pub const peak = ". = cream\n# = navy\n\n..#.\n.###\n"
const bud = "g = green\no = red\n. = cream\n\n...g...\nooooooo\n.o...o.\n...o...\n"

// Each plain row takes one more byte.
pub fn taller_hill(plain_rows: Int) -> Text { hill + "########\n".repeat(plain_rows) }

// Most of the tests' pieces are made of these.
pub const shop_charts: List<(Text, Text)> = [("peak", peak), ("bud", bud)]

pub const cuff = "needles 11\n\npeak 1 at 2\nbud 3 on .\npeak 3\n"
pub const hem = "needles 5\nchecks 3\n"

type Shade = Int where 0 <= it < 4
type SmallWidth = Int where 1 <= it <= 18

// This has few yarns, so that rows often share them.
pub data Sample { width: SmallWidth, rows: List<List<Shade>> } where rows.size > 0

// Rows are cut to the width, or filled out with the background.
pub fn Sample.chart(self) -> Chart {
  symbols = ".#o█".char_list()
  rows = @rows.map(shades => List.filled_by(@width, at => symbols[shades.get(at) else 0]))
  Chart { width: @width, rows }
}

type YarnCount = Int where 1 <= it <= 255
type RowCount = Int where 1 <= it <= 6

// This has any width and any number of yarns that can be stored, and may have a key.
pub data WideSample {
  width: Width,
  row_count: RowCount,
  yarn_count: YarnCount,
  has_key: Bool,
  seed: u64,
}

// These take from one to four bytes, and include the key's own "=".
fn many_symbols() -> List<Yarn> {
  [0x21, 0x100, 0x2580, 0x1f330].flat_map(first => {
    List.filled_by(64, at => Char.of(u32(first + at)) else panic("these are characters"))
  })
}

// About half of the names are too long for their size to be stored in one byte.
fn yarn_name(edit rng: random.Rng) -> Text {
  words = ["red", "écru", "=", "2", "藍", "🧶"]
  List.filled_by(1 + rng.below(64), _ => words[rng.below(words.size)]).join(" ")
}

pub fn WideSample.chart(self) -> Chart {
  var rng = random.new(@seed), yarns = many_symbols()
  rng.shuffle(edit yarns)
  yarns.truncate(min(@yarn_count, @width * @row_count))

  // Every yarn is used, and the key's order has nothing to do with where.
  var stitches = copy yarns
  while stitches.size < @width * @row_count { stitches.push(yarns[rng.below(yarns.size)]) }
  rng.shuffle(edit stitches)

  var key = Map<Yarn, Text>()
  if @has_key {
    for yarn in yarns { key[yarn] = yarn_name(edit rng) }
  }

  Chart { width: @width, rows: stitches.chunks(@width).map(row => copy row), key }
}

// An image can hold any `chart()`. This mends its key where a chart's text has to meet more rules.
pub fn WideSample.readable_chart(self) -> Chart {
  needs_key = @chart().rows.any(row => row.has('='))
  chart = WideSample { ..self, has_key: @has_key or needs_key }.chart()
  Chart { ..chart, key: Map.of_pairs(chart.key.map((yarn, name) => (yarn, "{name} {yarn}"))) }
}
