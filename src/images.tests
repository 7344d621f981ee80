import codec

fn two_blocks() -> Memory {
  var memory = Memory(60)
  memory.add("a", [1, 2, 3])
  memory.add("b", [4, 5])
  memory
}

// Changes one byte, and mends the checksum so that the other checks are reached.
fn tampered(at: Int, byte: u8) -> List<u8> {
  var image = encode(two_blocks())
  image[at] = byte
  image.store_be32(checksum_at, checksum(image))
  image
}

test "the directory grows from one end, and the blocks from the other" {
  expect codec.hex(encode(two_blocks()))
    == [
      "4b4e5431eeea4aa2003c0002",
      "6100000000000000000000000000000000390003",
      "6200000000000000000000000000000000370002",
      "0000000405010203",
    ].join("")
}

test "an image reads back as the same memory, holes and all" (blocks: List<(Block, Bool)>) {
  var memory = Memory(400)
  for number, (block, leaves_hole) in blocks {
    memory.add(number.zero_pad(number % 17), block) catch memories.NoRoom(_) { continue }
    if leaves_hole { memory.remove(memory.entries[0].name) }
    expect decode(encode(memory)) == memory
  }
}

test "the longest name and the highest address read back" {
  var memory = Memory(65_535)
  memory.add("Sixteen_letters.", [7])
  expect decode(encode(memory)) == memory
}

test "any flipped bit is noticed" {
  var image = encode(two_blocks())
  image[each(0..60)] ^= u8(1) << each(0..8)
  expect decode(image) fails _
}

test "an image that's cut short or padded is refused" {
  image = encode(two_blocks())
  expect decode([]) fails :not_an_image
  expect decode(image + [0]) fails :wrong_size
  expect decode(image[..each(4..60)]) fails :wrong_size
}

test "a directory that breaks the rules is refused" {
  expect decode(tampered(10, 1)) fails :bad_directory    // It has more entries than would fit.
  expect decode(tampered(12, 0)) fails :bad_directory    // A name is empty.
  expect decode(tampered(32, 'a')) fails :bad_directory  // A name is used twice.
  expect decode(tampered(31, 4)) fails :bad_directory    // A block runs off the end.
  expect decode(tampered(51, 3)) fails :bad_directory    // Two blocks overlap.
  expect decode(tampered(49, 51)) fails :bad_directory   // A block overlaps the directory.
}
