import ./samples { Sample }

test "a row takes one pass for each of its colors" {
  expect plan(charts.parse("aba")).flatten() == [
    Pass { yarn: 'a', needles: [true, false, true] },
    Pass { yarn: 'b', needles: [false, true, false] },
  ]
}

test "each needle gets its charted yarn once, and no pass is wasted" (sample: Sample) {
  chart = sample.chart()
  for at, passes in plan(chart) {
    expect passes.all(pass => pass.needles.has(true))
    for needle, yarn in chart.rows[at] {
      expect passes.filter(pass => pass.needles[needle]).map(pass => pass.yarn) == [yarn]
    }
  }
}
