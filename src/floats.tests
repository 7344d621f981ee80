import ./samples { Sample, WideSample }

fn spans(line: Str) -> List<(Int, Int)> {
  find(charts.parse(line)).map(float => (float.after, float.length))
}

test "a row of one color has no floats" { expect spans(each("a", "aaaaaaaa")).is_empty() }

test "the two ends of a row make one float" { expect spans("...##....") == [(2, 2), (4, 7)] }

test "a lone stitch floats to itself in the next repeat" {
  expect spans("#...") == [(0, 3), (3, 1)]
}

test "a float passes behind any number of other colors" {
  expect spans("abbcca") == [(0, 4), (2, 4), (4, 4)]
}

test "a float at the limit isn't too long" {
  chart = charts.parse("..#...")
  expect longer_than(chart, 5).is_empty()
  expect longer_than(chart, 4) == [Float { row: 0, after: 2, length: 5 }]
}

test "where the repeat is cut makes no difference" (sample: Sample, shift: Size) {
  chart = sample.chart()
  cut = shift % chart.width
  shifted = Chart { ..chart, rows: chart.rows.map(row => row[cut..] + row[..cut]) }
  expect find(shifted).map(float => (float.row, float.length)).sorted()
    == find(chart).map(float => (float.row, float.length)).sorted()
}

test "a wide chart's floats are those seen in two repeats side by side" (sample: WideSample) {
  chart = sample.chart()
  var seen = List<(Float, Bool)>()
  for row, stitches in chart.rows {
    fabric = stitches + stitches
    for after, yarn in stitches {
      length = fabric[after + 1..].find(yarn) else panic("the second repeat has every yarn")
      is_last_in_repeat = not stitches[after + 1..].has(yarn)
      if length > 0 { seen.push((Float { row, after, length }, is_last_in_repeat)) }
    }
  }

  expect find(chart).map(float => (float, float.crosses_join(chart.width))) == seen
}

fn crossings(line: Str) -> List<Bool> {
  chart = charts.parse(line)
  find(chart).map(float => float.crosses_join(chart.width))
}

test "a float crosses the join if it ends on the first needle, and not if it ends on the last" {
  expect crossings("#..") == [true, true]
  expect crossings("#.#") == [false, true]
}

fn flat_spans(line: Str) -> List<(Int, Int)> {
  find(Chart { ..charts.parse(line), is_flat: true }).map(float => (float.after, float.length))
}

test "in flat fabric, a float lies only between two stitches of its yarn" {
  expect flat_spans(each("a", "#...", "...#", "aabbcc")).is_empty()
  expect flat_spans("...##....") == [(2, 2)]
  expect flat_spans("#..#") == [(0, 2)]
}

test "a wide flat chart's floats are those seen in the chart alone" (sample: WideSample) {
  chart = Chart { ..sample.chart(), is_flat: true }
  var seen = List<Float>()
  for row, stitches in chart.rows {
    for after, yarn in stitches {
      length = stitches[after + 1..].find(yarn) else continue
      if length > 0 { seen.push(Float { row, after, length }) }
    }
  }

  expect find(chart) == seen
}
