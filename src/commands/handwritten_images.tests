// Images that follow FORMAT.md, but hold what `add` wouldn't store today.
import codec
import server/scenarios { CommandResult, run_command, write_file }
import ../blocks
import ../charts
import ../main { with_tool }
import ./expectations {
  expect_listed, expect_passes_shown, expect_unchanged, failed, knit_image, printed,
}
import ./scenes { store_any_pattern, store_by_hand }

fn unmeasured(name: Str, row: Int) -> CommandResult {
  reason = "row {row} has an empty pass, or two passes of one yarn"
  failed(2, "{name}: the floats can't be measured, since {reason}")
}

test "passes shows the stored order, and not the one that add would choose" with scenarios {
  with_tool(() => {
    store_by_hand(["020200020002", "01610162", "000001000100", "4080"])
    expect run_command("draw m hand") == printed("ab\n")
    expect run_command("passes m hand") == printed("""
      row  pass  yarn  needles  note
        1     1  b     01       start with b
        1     2  a     10       change to a
      1 row, 2 passes, 1 yarn change

      """)
  })
}

test "passes and list show every stored pass, even an empty one" with scenarios {
  with_tool(() => {
    store_by_hand(["020100010003", "0161", "000000", "800040"])
    expect run_command("draw m hand") == printed("aa\n")
    expect run_command("list m").stdout.lines()[1].words().list()
      == ["hand", "2", "1", "1", "3", "34", "50"]
    expect run_command("passes m hand") == printed("""
      row  pass  yarn  needles  note
        1     1  a     10       start with a
        1     2  a     00
        1     3  a     01
      1 row, 3 passes, 0 yarn changes

      """)
  })
}

test "floats doesn't clear a pattern that splits a yarn between two passes" with scenarios {
  // Row 2 is abababab, with its a knitted as 10000000 and then 00101010.
  hex_parts = [
    "4b4e54314a27453c00470001",
    "73706c69740000000000000000000000002c001b",
    "000000000000000000000000",
    "0802000400050161016200000000010100020000040133cc802a55",
  ]
  with_tool(() => {
    write_file("m", codec.from_hex(hex_parts.join("")) else panic("the image is in hex"))
    expect_unchanged("floats m split", unmeasured("split", 2))
    expect run_command("draw m split") == printed("abababab\nbbaabbaa\n")
    expect run_command("remove m split") == printed("")
  })
}

test "an empty pass between two rows is the upper one's, whatever the limit" with scenarios {
  with_tool(() => {
    store_by_hand(["020200030003", "01610162", "000000000101000200", "c000c0"])
    expect run_command("floats m hand --max-float {each(0, 5, 1000)}") == unmeasured("hand", 2)
  })
}

test "whatever passes are stored, floats gives their strands or says that it can't" (seed: u64)
    with scenarios {
  with_tool(() => {
    store_any_pattern(seed)
    knitted = knit_image()[0]
    for limit in 0..=8 {
      result = run_command("floats m hand --max-float {limit}")
      if knitted.first_unmeasurable_row() is some(row) {
        expect result == unmeasured("hand", row)
      } else {
        long = knitted.strands().filter(length => length > limit)
        listed = result.stdout.lines().filter_map(line => line.words().get(2)?.to_int())
        expect listed.sorted() == long.sorted()
        expect result.exit_code == if long.is_empty() { 0 } else { 1 }
      }
    }

    // Either way, the image isn't damaged.
    expect run_command("add m hill hill.txt --max-float 7") == printed("")
    expect run_command("floats m hill") == run_command("floats hill.txt")
    expect run_command("draw m hand") == printed(knitted.drawing())
    expect_passes_shown(knitted)
  })
}

test "a stored symbol that a chart may not use doesn't spoil the image" with scenarios {
  with_tool(() => {
    store_by_hand(["010100010001", "02c2ad", "000000", "80"])
    expect run_command("draw m hand") == printed("\u{ad}\n")
    expect run_command("remove m hand") == printed("")
  })
}

test "a stored pattern may have = as a stitch with no key" with scenarios {
  with_tool(() => {
    store_by_hand(["080200020002", "013d012e", "000000000101", "807f"])
    expect run_command("draw m hand") == printed("=.......\n")
    expect run_command("floats m hand --max-float 7")
      == printed("0 floats longer than 7 stitches (the longest is 7)\n")
    expect_passes_shown(knit_image()[0])
    expect_listed(knit_image())
  })
}

test "a stored pattern may give two yarns one name, and they're measured apart" with scenarios {
  with_tool(() => {
    store_by_hand(["080200020002", "04617265640462726564", "000000000101", "807f"])
    expect run_command("draw m hand") == printed("a = red\nb = red\n\nabbbbbbb\n")
    listing = """
      row  yarn     length  behind needles
        1  a (red)       7  2-8, across the join
      1 float longer than 5 stitches (the longest is 7)

      """
    expect run_command("floats m hand") == CommandResult { exit_code: 1, stdout: listing }
    expect_passes_shown(knit_image()[0])
    expect_listed(knit_image())
  })
}

test "names that are already in an image are drawn and compared as they're stored" with scenarios {
  stored = each("e\u{301}cru", "\u{e9}cru\u{200b}", "\u{200b}")
  var chart = charts.parse("a = \u{e9}cru\nb = other\nab")
  chart.key['b'] = stored
  drawing = "a = \u{e9}cru\nb = {stored}\n\nab\n"
  with_tool(() => {
    store_by_hand([codec.hex(blocks.encode(chart))], size: 400)
    write_file("p.txt", "needles 2\nhand 1\n")
    expect run_command("piece m p p.txt") == printed("")
    for name in ["hand", "p"] { expect run_command("draw m {name}") == printed(drawing) }

    write_file("c.txt", "b = e\u{301}cru\nb\n")
    write_file("q.txt", "needles 2\nc 1\nhand 1\n")
    expect run_command("add m c c.txt") == printed("")
    expect_unchanged(
      "piece m q q.txt",
      failed(1, "'b' is named both \"{stored}\" and \"\u{e9}cru\""),
    )
  })
}
