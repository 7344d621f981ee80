import ./blocks
import ./piece_blocks

const stored_charts: List<(Text, Text)> = [
  ("peak", ". = cream\n# = navy\n\n..#.\n.###\n"),
  ("bud", "g = green\no = red\n. = cream\n\n...g...\nooooooo\n.o...o.\n...o...\n"),
  ("plain", "xg\n"),
  ("gold", "g = gold\n\ng\n"),
  ("leaf", "v = green\n\nv\n"),
]

fn shop() -> Catalog {
  var memory = memories.Memory(2048)
  for (name, text) in stored_charts { memory.add(name, blocks.encode(charts.parse(text))) }

  // An earlier version of `add` accepted this.
  twins = Chart { ..charts.parse("ab"), key: Map.of_pairs([('a', "tan"), ('b', "tan")]) }
  memory.add("twins", blocks.encode(twins))
  memory.add("cuff", piece_blocks.encode(plans.parse("needles 9\npeak 2").plan))
  catalogs.decode(memory)
}

fn plan_of(width: Int, bands: Str) -> Plan { plans.parse("needles {width}\n{bands}").plan }

fn checked(width: Int, bands: Str) -> List<Yarn> { check(plan_of(width, bands), shop()).keys() }

test "a band needs a stored pattern, and the top one that lacks it is reported" {
  expect checked(9, "peak 1\nPeak 1\ncuff 1") fails :bad_band(1, "Peak", :not_stored)
  expect checked(9, "peak 1\ncuff 1") fails :bad_band(0, "cuff", :is_piece)
}

test "a pattern may touch the edges of its ground, but not overhang them" {
  expect checked(7, "bud 1 on .\nbud 1 at 1 on .").size == 3
  expect checked(9, "bud 1 at 3 on .").size == 3
  expect checked(9, "bud 1 at 4 on .") fails :bad_band(0, "bud", :overhangs)
  expect checked(6, "bud 1 on .") fails :bad_band(0, "bud", :overhangs)
  expect checked(6, "bud 1\nbud 1 at 6").size == 3
}

test "a ground is any stitch of its own pattern, even from a row that isn't knitted" {
  expect checked(9, "bud 1 on g").size == 3
  expect checked(9, "bud 4 on #\npeak 1") fails :bad_band(1, "bud", :lacks_ground('#'))
}

test "keys are joined from the bottom band up" {
  expect checked(9, "bud 1\nplain 1\npeak 1") == ['.', '#', 'g', 'o']
  expect checked(9, "peak 1\nbud 1") == ['g', 'o', '.', '#']
}

test "keys clash even over a yarn that isn't knitted, and even within one pattern" {
  expect checked(9, "gold 1\nbud 1") fails :two_names('g', "green", "gold")
  expect checked(9, "leaf 1\npeak 1\nbud 1") fails :shared_name('g', 'v', "green")
  expect checked(1, "twins 1") fails :shared_name('a', 'b', "tan")
}
