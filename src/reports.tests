test "a float that leaves the last needle starts behind the first" {
  expect float_table(charts.parse("..#"), 0) == """
    row  yarn  length  behind needles
      1  .          1  3, across the join
      1  #          2  1-2, across the join
    2 floats longer than 0 stitches (the longest is 2)

    """
}

type SmallSize = Int where 12 <= it <= 300
type BlockSize = Int where 1 <= it <= 40

test "the map shows a share of memory as free only if all of it is" (
  size: SmallSize,
  sizes: List<(BlockSize, Bool)>,
) {
  var memory = Memory(size)
  for number, (block_size, _) in sizes {
    memory.add("{number}", List.filled(block_size, u8(1))) catch memories.NoRoom(_) { continue }
  }

  for number, (_, is_removed) in sizes {
    if is_removed and memory.has("{number}") { memory.remove("{number}") }
  }

  var owners: List<Text> = List.filled(size, ".")
  for at in 0..12 + 20 * memory.entries.size { owners[at] = "D" }
  for entry in memory.entries {
    for at in entry.address..entry.end() { owners[at] = "#" }
  }

  // With each byte cut into 64 slivers, each of the 64 shares is a whole number of them.
  slivers = owners.flat_map(owner => List.filled(64, owner))
  shares = slivers.chunks(size).map(share => share.first_where(owner => owner != ".") else ".")
  expect memory_map(memory) == "[{shares.join("")}]"
}
