// Storing a piece's plan, and showing the piece.
import server/scenarios { CommandResult, read_file_bytes, run_command, write_file }
import ../main { with_tool }
import ../samples { cuff, shop_charts }
import ./expectations { expect_unchanged, failed, printed, warned }
import ./scenes { store_pieces, with_shop }

fn expect_cuff_shown() {
  expect run_command("draw m cuff") == printed("""
    . = cream
    # = navy
    o = red

    #.###.###.#
    ..ooooooo..
    ...o...o...
    .....o.....
    ###.###.###
    .#...#...#.
    ###.###.###

    """)
  expect run_command("passes m cuff") == printed("""
    row  pass  yarn  needles      note
      1     1  #     11101110111  start with # (navy)
      1     2  .     00010001000  change to . (cream)
      2     3  .     10111011101
      2     4  #     01000100010  change to # (navy)
      3     5  #     11101110111
      3     6  .     00010001000  change to . (cream)
      4     7  o     00000100000  change to o (red)
      4     8  .     11111011111  change to . (cream)
      5     9  .     11101110111
      5    10  o     00010001000  change to o (red)
      6    11  o     00111111100
      6    12  .     11000000011  change to . (cream)
      7    13  #     10111011101  change to # (navy)
      7    14  .     01000100010  change to . (cream)
    7 rows, 14 passes, 9 yarn changes

    """)
  listing = """
    row  yarn       length  behind needles
      1  . (cream)       3  5-7
      2  # (navy)        3  3-5
      2  # (navy)        3  7-9
      3  . (cream)       3  5-7
      5  o (red)         3  5-7
      6  . (cream)       7  3-9
      7  . (cream)       3  3-5
      7  . (cream)       3  7-9
    8 floats longer than 2 stitches (the longest is 7)

    """
  expect run_command("floats m cuff --max-float 2")
    == CommandResult { exit_code: 1, stdout: listing }
}

fn expect_bad_plan(text: Str, exit_code: u8, message: Str) {
  write_file("p.txt", text)
  expect_unchanged("piece m p p.txt", failed(exit_code, "p.txt: {message}"))
}

test "a stored piece is drawn, split into passes and measured at its full width" with scenarios {
  with_tool(() => {
    store_pieces(shop_charts, [("cuff", cuff)])
    expect_cuff_shown()
    expect run_command("draw m cuff --across 2").stdout.ends_with("\n###.###.######.###.###\n")
  })
}

test "list gives a piece's own totals, and counts pieces apart" with scenarios {
  with_tool(() => {
    store_pieces(shop_charts, [("cuff", cuff)])
    expect run_command("list m") == printed("""
      name  width  rows  yarns  passes  bytes  address
      cuff     11     7      3      14     93      927  piece
      peak      4     2      2       4     52      895
      bud       7     4      3       7     67      848
      [DDDDD.................................................##########]
      2 patterns, 1 piece, 776 of 1,000 bytes free

      """)
  })
}

test "a pattern can't be removed until every piece that uses it has been" with scenarios {
  with_tool(() => {
    store_pieces(shop_charts, [("cuff", cuff), ("hem", "needles 5\npeak 2")])
    expect_unchanged("remove m bud", failed(1, "bud can't be removed, since it's used by cuff"))
    expect_unchanged(
      "remove m peak",
      failed(1, "peak can't be removed, since it's used by cuff, hem"),
    )

    for name in ["cuff", "bud", "hem", "peak"] {
      expect run_command("remove m {name}") == printed("")
    }
  })
}

test "piece stores a plan, and warns of long floats" with scenarios {
  with_shop(2048, () => {
    before = read_file_bytes("m")
    warning = "cuff is stored, but has 1 float longer than 5 stitches (the longest is 7)"
    expect run_command("piece m cuff cuff.txt") == warned([warning])
    expect_unchanged("remove m bud", failed(1, "bud can't be removed, since it's used by cuff"))
    expect_cuff_shown()

    expect run_command("remove m cuff") == printed("")
    expect read_file_bytes("m") == before
  })
}

test "pieces and patterns share one set of names" with scenarios {
  with_shop(2048, () => {
    expect run_command("piece m cuff cuff.txt --max-float 7") == printed("")
    expect_unchanged("piece m bud cuff.txt", failed(1, "there's already a pattern named bud"))
    for command in ["piece m cuff cuff.txt", "add m cuff checks.txt"] {
      expect_unchanged(command, failed(1, "there's already a piece named cuff"))
    }

    expect run_command("piece m seventeen_letters cuff.txt").exit_code == 2
  })
}

test "a malformed plan exits with 2, even below a band that would be refused" with scenarios {
  with_shop(2048, () => {
    expect_bad_plan("needles 9\n", 2, "the plan has no bands")
    expect_bad_plan(
      "needles 9\ngone 1\n\npeak 2000",
      2,
      "line 4: the piece has more than 2,000 rows",
    )
    expect_unchanged("piece m p m", failed(2, "m: it's an image, and not a plan (see --help)"))
    expect_unchanged("piece m p gone.txt", failed(2, "gone.txt: no such file or folder"))
  })
}

test "a band that doesn't suit its pattern is refused, with its line" with scenarios {
  (band, reason) = each(
    ("p 1", "there's no pattern named p"),
    ("cuff 1", "cuff is a piece, and not a pattern"),
    ("bud 1 at 4 on .", "bud overhangs an edge of the piece"),
    ("bud 1 on #", "bud has no stitch of '#'"),
  )
  with_shop(2048, () => {
    expect run_command("piece m cuff cuff.txt --max-float 7") == printed("")
    expect_bad_plan("needles 9\n\n{band}\npeak 1\n", 1, "line 3: {reason}")
  })
}

test "keys that clash are refused, with their symbols and names" with scenarios {
  (text, reason) = each(
    ("g = gold\ng\n", "'g' is named both \"green\" and \"gold\""),
    ("v = green\nv\n", "'g' and 'v' are both named \"green\""),
  )
  with_shop(2048, () => {
    write_file("c.txt", text)
    expect run_command("add m c c.txt") == printed("")
    write_file("p.txt", "needles 9\nc 1\nbud 1\n")
    expect_unchanged("piece m p p.txt", failed(1, reason))
  })
}

test "two charts that encode an accent differently can share a piece" with scenarios {
  with_shop(2048, () => {
    write_file("a.txt", ". = \u{e9}cru\n.\n")
    write_file("b.txt", ". = e\u{301}cru\n.\n")
    write_file("p.txt", "needles 2\na 1\nb 1\n")
    for command in ["add m a a.txt", "add m b b.txt", "piece m p p.txt"] {
      expect run_command(command) == printed("")
    }

    expect run_command("draw m p") == printed(". = \u{e9}cru\n\n..\n..\n")
  })
}

test "free space is gathered for a piece, down to the last byte" with scenarios {
  free = each(69, 70)
  with_shop(12 + 67 + free, () => {
    expect run_command("remove m peak") == printed("")
    write_file("p.txt", "needles 3\nbud 1\nbud 1 at 1\n")
    if free == 70 {
      expect run_command("piece m p p.txt") == printed("")
      expect run_command("draw m p") == printed("o = red\n. = cream\n\n.o.\n...\n")
    } else {
      expect_unchanged(
        "piece m p p.txt",
        failed(1, "p won't fit: it needs 70 bytes, with 69 free in all"),
      )
    }
  })
}
