import codec
import ./blocks
import ./piece_blocks
import ./samples { shop_charts }

const one_row_charts: List<(Text, Text)> = [
  ("plain", "xg\n"),
  ("gold", "g = gold\n\ng\n"),
  ("leaf", "v = green\n\nv\n"),
]

fn shop() -> Catalog {
  var memory = memories.Memory(2048)
  for (name, text) in shop_charts + one_row_charts {
    memory.add(name, blocks.encode(charts.parse(text)))
  }

  // An earlier version of `add` accepted this.
  twins = Chart { ..charts.parse("ab"), key: Map.of_pairs([('a', "tan"), ('b', "tan")]) }
  memory.add("twins", blocks.encode(twins))

  // Its one row is abca, with an empty pass of b, and then a on needle 4, c, b, and a on needle 1.
  odd = "040300050005" + "016101620163" + "000001000100000202000301000400" + "0010204080"
  memory.add("odd", codec.from_hex(odd) else panic("the block is in hex"))
  memory.add("cuff", piece_blocks.encode(plans.parse("needles 9\npeak 2").plan))
  catalogs.decode(memory)
}

fn plan_of(width: Int, bands: Str) -> Plan { plans.parse("needles {width}\n{bands}").plan }

fn checked(width: Int, bands: Str) -> List<Yarn> { check(plan_of(width, bands), shop()).keys() }

test "a band needs a stored pattern, and the top one that lacks it is reported" {
  expect checked(9, "peak 1\nPeak 1\ncuff 1") fails :bad_band(1, "Peak", :not_stored)
  expect checked(9, "peak 1\ncuff 1") fails :bad_band(0, "cuff", :is_piece)
}

test "a pattern may touch the edges of its ground, but not overhang them" {
  expect checked(7, "bud 1 on .\nbud 1 at 1 on .").size == 3
  expect checked(9, "bud 1 at 3 on .").size == 3
  expect checked(9, "bud 1 at 4 on .") fails :bad_band(0, "bud", :overhangs)
  expect checked(6, "bud 1 on .") fails :bad_band(0, "bud", :overhangs)
  expect checked(6, "bud 1\nbud 1 at 6").size == 3
}

test "a ground is any stitch of its own pattern, even from a row that isn't knitted" {
  expect checked(9, "bud 1 on g").size == 3
  expect checked(9, "bud 4 on #\npeak 1") fails :bad_band(1, "bud", :lacks_ground('#'))
}

test "keys are joined from the bottom band up" {
  expect checked(9, "bud 1\nplain 1\npeak 1") == ['.', '#', 'g', 'o']
  expect checked(9, "peak 1\nbud 1") == ['g', 'o', '.', '#']
}

test "keys clash even over a yarn that isn't knitted, and even within one pattern" {
  expect checked(9, "gold 1\nbud 1") fails :two_names('g', "green", "gold")
  expect checked(9, "leaf 1\npeak 1\nbud 1") fails :shared_name('g', 'v', "green")
  expect checked(1, "twins 1") fails :shared_name('a', 'b', "tan")
}

fn broken_if_peak_were(chart: Str) -> List<BrokenPiece> {
  var catalog = shop()
  catalog.pieces["yoke"] = plan_of(6, "peak 1 at 2 on #")
  catalog.pieces["hem"] = plan_of(9, "peak 1 on .\nbud 1")
  find_broken(catalog.with_pattern("peak", passes.split(charts.parse(chart))))
}

test "a new pattern breaks just the pieces that it doesn't suit, in their order" {
  expect broken_if_peak_were(". = cream\n# = teal\n\n.#.#.") == []
  expect broken_if_peak_were(".#.#.#")
    == [BrokenPiece { name: "yoke", flaw: :bad_band(0, "peak", :overhangs) }]
  expect broken_if_peak_were("o = gold\n. = cream\n\no.") == [
    BrokenPiece { name: "yoke", flaw: :bad_band(0, "peak", :lacks_ground('#')) },
    BrokenPiece { name: "hem", flaw: :two_names('o', "red", "gold") },
  ]
}

fn drawing(width: Int, bands: Str) -> Text { knit(plan_of(width, bands), shop()).chart.draw() }

fn top_row(width: Int, band: Str) -> Text {
  drawing(width, band).lines().first_where(line => not line.is_empty() and not line.has(' '))
    else panic("a piece has a row")
}

test "each band starts from its pattern's row 1, and starts over as needed" {
  expect drawing(4, "peak 1\npeak 3") == ". = cream\n# = navy\n\n.###\n.###\n..#.\n.###\n"
}

test "a pattern repeats both ways from its needle" {
  expect top_row(9, "peak 1 at 1") == ".###.###."
  expect top_row(9, "peak 1 at 8") == "###.###.#"
}

test "centering rounds down, even below needle 1" {
  expect [7, 5, 4, 3, 2, 1].map(width => top_row(width, "peak 2"))
    == ["...#...", "..#..", "..#.", ".#.", ".#", "#"]
}

test "a pattern appears once on a ground" {
  expect top_row(11, "peak 1 on .") == "....###...."
  expect top_row(11, "peak 2 at 8 on #") == "#######..#."
}

test "the key has just the symbols that are knitted, named by whichever pattern names them" {
  expect drawing(2, "plain 1") == "xg\n"
  expect drawing(2, "plain 1\nbud 1 at 1") == "g = green\n. = cream\n\nxg\n..\n"
}

fn pass_yarns(width: Int, bands: Str) -> Text {
  by_row = knit(plan_of(width, bands), shop()).passes
  by_row.map(row => row.map(pass => "{pass.yarn}").join("")).join(" ")
}

test "a row's passes keep the pattern's order, and a ground that the row lacks comes last" {
  expect pass_yarns(7, "bud 5 on g") == "o. .o o .g o."
  expect pass_yarns(9, "bud 5 on g") == "o.g .og og .g o.g"
  expect pass_yarns(1, "bud 4 at 1") == ". . o ."
}

test "an empty pass doesn't count toward the order, but one that's cut off does" {
  expect pass_yarns(each(3, 4, 9), "odd 1 at 1") == "acb"
}
