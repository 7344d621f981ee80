import codec

fn cuff() -> List<u8> {
  encode(plans.parse("needles 11\nbud 300 at 2 on 🟥\npeak 3").plan)
}

test "a block has its marker, its width, and its bands from the bottom up" {
  expect codec.hex(cuff())
    == [
      "000b0002",
      "7065616b000000000000000000000000" + "0003" + "00" + "00000000",
      "62756400000000000000000000000000" + "012c" + "02" + "0001f7e5",
    ].join("")
}

test "a block reads back as the same plan, up to the limits" {
  bands = each("a 1", "Sixteen_letters. 2000 at 200 on 🟥", "a 1 at 1\nb 1 on .\n".repeat(1000))
  plan = plans.parse("needles 200\n{bands}").plan
  expect decode(encode(plan)) == plan
  expect 20 + encode(plan).size == 24 + 23 * plan.bands.size
}

test "a block of the wrong size, or with no bands, is malformed" {
  expect decode(cuff()[..each(0..cuff().size)]) fails MalformedPiece {}
  expect decode(cuff() + [0]) fails MalformedPiece {}
  expect decode([0, 11, 0, 0]) fails MalformedPiece {}
}

fn cuff_with(at: Int, byte: u8) -> Plan {
  var block = cuff()
  block[at] = byte
  decode(block)
}

test "a block that no plan could give is malformed" {
  expect cuff_with(0, 1) fails MalformedPiece {}      // It isn't marked as a piece.
  expect cuff_with(1, 0) fails MalformedPiece {}      // It has no needles.
  expect cuff_with(1, 201) fails MalformedPiece {}    // It has too many.
  expect cuff_with(4, 0) fails MalformedPiece {}      // A name is empty.
  expect cuff_with(21, 0) fails MalformedPiece {}     // A band has no rows.
  expect cuff_with(20, 7) fails MalformedPiece {}     // The bands have 2,095 rows between them.
  expect cuff_with(22, 12) fails MalformedPiece {}    // A pattern starts past the edge.
  expect cuff_with(26, ' ') fails MalformedPiece {}   // A ground isn't a symbol.
  expect cuff_with(25, 0xd8) fails MalformedPiece {}  // A ground isn't a character.
}

test "the bytes after a name's first zero are ignored, as in the directory" {
  expect cuff_with(19, 0xff) == decode(cuff())
}
