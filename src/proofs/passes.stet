// Why counting stitches, as `knit` does, finds just where each row ends.
part of passes

// Counting the stitches pass by pass gives the same as counting them needle by needle.
proof fn stitches_up_to(passes: [Pass], row: [Yarn], end: Int) {
  require knits(passes, row), 0 <= end <= row.size
  claim passes.sum(pass => pass.needles[..end].count(is_on => is_on)) == end
  decreases end

  if end > 0 {
    stitches_up_to(passes, row, end - 1)
    one_more_needle(passes, end - 1)
  }
}

proof fn one_more_needle(passes: [Pass], needle: Int) {
  require needle >= 0, every pass in passes { needle < pass.needles.size }
  claim passes.sum(pass => pass.needles[..needle + 1].count(is_on => is_on))
    == passes.sum(pass => pass.needles[..needle].count(is_on => is_on))
      + passes.count(pass => selects(pass, needle))
}

proof fn row_fills_at_its_end(passes: [Pass], row: [Yarn], done: Int) {
  require knits(passes, row), ends_with_stitch(passes), 0 <= done <= passes.size
  claim (stitch_count(passes[..done]) >= row.size) == (done == passes.size)

  stitches_up_to(passes, row, row.size)

  // Together, the passes make one stitch on each needle.
  prove stitch_count(passes) == row.size

  // Until the last pass is done, at least its own stitch is still to come.
  prove if done < passes.size { stitch_count(passes[done..]) > 0 }
}

// From the start of a row, the count first reaches the width with that row's last pass.
proof fn count_finds_row(fabric: Fabric, row: Int, start: Int, end: Int) {
  spec sequence = joined(fabric.passes)

  require 0 <= row < fabric.passes.size, start == joined(fabric.passes[..row]).size
  require start <= end <= sequence.size

  spec row_end = start + fabric.passes[row].size
  claim row_end <= sequence.size and sequence[start..row_end] == fabric.passes[row]
  claim (stitch_count(sequence[start..end]) >= fabric.chart.width) == (end >= row_end)

  row_passes = fabric.passes[row]
  prove sequence == joined(fabric.passes[..row]) + row_passes + joined(fabric.passes[row + 1..])
  done = min(end, row_end) - start
  row_fills_at_its_end(row_passes, fabric.chart.rows[row], done)
  prove sequence[start..end] == row_passes[..done] + sequence[start + done..end]
}
