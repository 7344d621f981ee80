import ./samples { Sample }

test "a row takes one pass for each of its colors" {
  expect split(charts.parse("aba")).passes.flatten() == [
    Pass { yarn: 'a', needles: [true, false, true] },
    Pass { yarn: 'b', needles: [false, true, false] },
  ]
}

test "each needle gets its charted yarn once, and no pass is wasted" (sample: Sample) {
  chart = sample.chart()
  for at, passes in split(chart).passes {
    expect passes.all(pass => pass.needles.has(true))
    for needle, yarn in chart.rows[at] {
      expect passes.filter(pass => pass.needles[needle]).map(pass => pass.yarn) == [yarn]
    }
  }
}

fn yarn_sequence(text: Str) -> Text {
  split(charts.parse(text)).passes.flatten().map(pass => "{pass.yarn}").join("")
}

test "the order of a row's yarns looks several rows ahead" {
  expect yarn_sequence("aa\nab\nab") == "abbaa"
  expect yarn_sequence("bb\nab\nab") == "baabb"
}

// Tries every first and last yarn for each row, and keeps the cheapest way to end on each yarn.
fn fewest_changes(chart: Chart) -> Int? {
  var costs = Map.of(chart.rows[0], yarn => (yarn, 0))
  for row in chart.rows {
    yarns = Set.of(row)
    var next = Map<Yarn, Int>()
    for first in yarns {
      for last in yarns {
        if first == last and yarns.size > 1 { continue }
        for threaded, cost in costs {
          total = cost + yarns.size - (if threaded == first { 1 } else { 0 })
          next[last] = min(total, next.get(last) else total)
        }
      }
    }

    costs = next
  }

  costs.values().min()
}

fn changes_taken(chart: Chart) -> Int {
  split(chart).passes.flatten().chunks_by(pass => pass.yarn).size - 1
}

test "no order takes fewer yarn changes" (sample: Sample) {
  expect changes_taken(sample.chart()) == fewest_changes(sample.chart())
}

test "no order takes fewer yarn changes, for every mix of three yarns in five rows" {
  mixes = ["aaa", "bbb", "ccc", "aab", "cca", "bbc", "abc"]
  for number in 0..mixes.size.pow(5) {
    rows = List.filled_by(5, at => mixes[number / mixes.size.pow(at) % mixes.size].char_list())
    chart = Chart { width: 3, rows }
    expect changes_taken(chart) == fewest_changes(chart)
  }
}

test "knitting the passes makes the chart" (sample: Sample) {
  chart = sample.chart()
  expect knit(split(chart).passes.flatten(), chart.width, chart.key) == split(chart)
}

test "passes that drop a stitch or knit one twice make nothing" {
  left = Pass { yarn: 'a', needles: [true, false] }
  both = Pass { yarn: 'b', needles: [true, true] }
  expect knit([], 2, Map()) is none
  expect knit([both, left], 2, Map()) is none
  expect knit([left, left], 2, Map()) is none
  expect knit([left, both], 2, Map()) is none
}
