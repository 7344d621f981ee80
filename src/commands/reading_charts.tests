// What the commands make of a chart's file.
import server/scenarios { CommandResult, run_command, write_file }
import ../main { with_tool }
import ../samples { hill, sprig }
import ./expectations { expect_unchanged, failed, knit_image, printed }
import ./scenes { with_image }

fn expect_bad_chart(text: Str, message: Str) {
  write_file("c.txt", text)
  for command in ["passes", "draw", "floats", "add m c", "add --replace m hill"] {
    expect_unchanged("{command} c.txt", failed(2, "c.txt: {message}"))
  }
}

test "draw shows a chart, and its repeats" with scenarios {
  with_tool(() => {
    expect run_command("draw hill.txt") == printed(hill)
    expect run_command("draw checks.txt --across 3") == printed("ababab\nbababa\n")
    expect run_command("draw checks.txt --across 200")
      == printed("{"ab".repeat(200)}\n{"ba".repeat(200)}\n")
    expect run_command("draw checks.txt --across 0").exit_code == 2
    expect run_command("draw checks.txt --across 201").exit_code == 2
  })
}

test "two stitches aren't drawn as one where the repeats join" with scenarios {
  with_tool(() => {
    write_file("ends.txt", each("🇴.🇳\n", "🏽.👍\n"))
    expect run_command("draw ends.txt --across 2")
      == failed(2, "ends.txt: line 1: stitch 1 isn't a single visible character")
  })
}

test "a chart that can't be read is named" with scenarios {
  with_tool(() => {
    write_file("bad.txt", "ab\nabc\n")
    expect run_command("draw bad.txt")
      == failed(2, "bad.txt: line 2: the row is 3 wide, but those above are 2 wide")
    expect run_command("draw gone.txt") == failed(2, "gone.txt: no such file or folder")
  })
}

test "passes lists the needles and yarn changes, row by row" with scenarios {
  with_tool(() => {
    expect run_command("passes hill.txt") == printed("""
      row  pass  yarn  needles   note
        1     1  #     00111000  start with # (red)
        1     2  .     11000111  change to . (cream)
        2     3  .     11101111
        2     4  #     00010000  change to # (red)
      2 rows, 4 passes, 2 yarn changes

      """)
  })
}

test "floats lists the long ones, and exits with 1 if there are any" with scenarios {
  with_tool(() => {
    listing = """
      row  yarn       length  behind needles
        1  . (cream)       3  3-5
        1  # (red)         5  6-2, across the join
        2  . (cream)       1  4
        2  # (red)         7  5-3, across the join
      4 floats longer than 0 stitches (the longest is 7)

      """
    expect run_command("floats hill.txt --max-float 0")
      == CommandResult { exit_code: 1, stdout: listing }
    expect run_command("floats hill.txt").stdout
      .ends_with("1 float longer than 5 stitches (the longest is 7)\n")
    expect run_command("floats hill.txt --max-float 7")
      == printed("0 floats longer than 7 stitches (the longest is 7)\n")

    write_file("stripes.txt", "aaaaaaaa\nbbbbbbbb\n")
    expect run_command("floats stripes.txt") == printed("no floats\n")
  })
}

test "a float that ends just past the join is marked as crossing it" with scenarios {
  with_tool(() => {
    write_file("edge.txt", "#..#\n#...\n")
    expect run_command("floats edge.txt --max-float 1").stdout == """
      row  yarn  length  behind needles
        1  #          3  2-4, across the join
        2  #          2  2-3
        2  .          2  4-1, across the join
      3 floats longer than 1 stitch (the longest is 3)

      """
  })
}

test "a float's length counts its stitches on both sides of the join" with scenarios {
  with_tool(() => {
    write_file("sprig.txt", sprig)
    listing = """
      row  yarn       length  behind needles
        1  . (cream)       4  5-2, across the join
        2  o (moss)        5  4-2, across the join
      2 floats longer than 3 stitches (the longest is 5)

      """
    expect run_command("floats sprig.txt --max-float 3")
      == CommandResult { exit_code: 1, stdout: listing }
  })
}

test "an invisible character isn't knitted as a stitch" with scenarios {
  with_image(200, () => {
    write_file("pasted.txt", "ab{each("\u{ad}", "\u{3164}", "\u{2800}")}\naba\n")
    expect_unchanged(
      "add m pasted pasted.txt",
      failed(2, "pasted.txt: line 1: stitch 3 isn't a single visible character"),
    )
  })
}

test "a key that's typed without spaces isn't knitted" with scenarios {
  reason = "'=' has to be in the key to be a stitch, and a line of the key looks like \"# = navy\""
  with_image(200, () => {
    expect_bad_chart("#=black\n.=white\n\n#..#..#\n.##.##.\n", "line 1: {reason}")
    expect_bad_chart("#..#..#.\n.##.##..\n\n#=red\n.=cream\n", "line 4: {reason}")
  })
}

test "= is a stitch where the key names it" with scenarios {
  text = "= = navy\n. = white\n\n.=.=\n=.=.\n"
  with_tool(() => {
    write_file("c.txt", text)
    expect run_command("draw c.txt") == printed(text)
  })
}

test "one color isn't knitted as two yarns" with scenarios {
  text = "a = red\nb = red\n. = cream\n\na.b.b.b.\n"
  with_image(200, () => expect_bad_chart(text, "line 2: 'a' and 'b' are both named \"red\""))
}

test "names that look the same aren't knitted as two yarns" with scenarios {
  (name, lookalike) = each(("red", "red\u{200b}"), ("\u{e9}cru", "e\u{301}cru"))
  text = "a = {name}\nb = {lookalike}\n. = cream\n\na.b.b.b.\n"
  with_image(200, () => expect_bad_chart(text, "line 2: 'a' and 'b' are both named \"{name}\""))
}

test "a name is drawn trimmed and composed, in its own case" with scenarios {
  drawing = ". = \u{e9}cru\no = \u{c9}cru\n# = dark red\n\n.o#.\n"
  with_image(200, () => {
    write_file(
      "c.txt",
      ". = e\u{301}cru\no = \u{c9}cru\n# = \u{200b} dark red \u{200b} \u{2060}\n\n.o#.\n",
    )
    expect run_command("draw c.txt") == printed(drawing)
    expect run_command("add m c c.txt") == printed("")
    expect run_command("draw m c") == printed(drawing)
    expect knit_image()[1].drawing() == drawing
  })
}

test "a name doesn't clash with an unused symbol's, or with one in another case" with scenarios {
  with_tool(() => {
    write_file("c.txt", "a = red\nb = red\nc = Red\n. = cream\n\na.c.\n")
    expect run_command("draw c.txt") == printed("a = red\nc = Red\n. = cream\n\na.c.\n")
  })
}
