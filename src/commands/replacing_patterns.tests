// `add --replace`, and what it does to the pieces that use the pattern.
import server/scenarios { read_file_bytes, run_command, write_file }
import ../main { with_tool }
import ../samples { checks, cuff, hill, peak, shop_charts, taller_hill }
import ./expectations { expect_unchanged, failed, printed, warned }
import ./scenes { store_pieces, with_image }

const revised_peak = ". = cream\n# = teal\no = gold\n\n...#..\n..#o#.\n.#####\n"

test "a piece knits the chart that replaces its pattern, and not one that's refused"
    with scenarios {
  with_tool(() => {
    write_file("peak.txt", peak)
    write_file("cuff.txt", "needles 10\n\npeak 4\n")
    write_file("peak2.txt", revised_peak)
    write_file(
      "big.txt",
      ". = cream\n# = navy\n\n" + "{"#.".repeat(24)}\n{".#".repeat(24)}\n".repeat(6),
    )
    expect run_command("new m --size 256") == printed("")
    expect run_command("add m peak peak.txt --replace")
      == warned(["peak is new, so nothing was replaced"])
    expect run_command("piece m cuff cuff.txt") == printed("")
    expect run_command("add m peak peak2.txt --replace") == printed("")
    expect_unchanged(
      "add m peak big.txt --replace",
      failed(1, "peak won't fit: it needs 222 bytes, with 197 free in all"),
    )
    expect_unchanged(
      "add m cuff peak2.txt --replace",
      failed(1, "cuff can't be replaced, since it's a piece"),
    )

    expect run_command("draw m peak") == printed(revised_peak)
    expect run_command("draw m cuff") == printed("""
      . = cream
      # = teal
      o = gold

      ##.#####.#
      .....#....
      #...#o#...
      ##.#####.#

      """)
    expect run_command("list m") == printed("""
      name  width  rows  yarns  passes  bytes  address
      cuff     10     4      3       9     47      197  piece
      peak      6     3      3       7     67      150
      [DDDDDDDDDDDDD........................###################........]
      1 pattern, 1 piece, 130 of 256 bytes free

      """)
  })
}

test "a replacement is counted and placed as if the old pattern had been removed" with scenarios {
  // This fits the old hole, fills it, needs gathering, takes the last byte or is one too many.
  text = each(checks, hill, taller_hill(1), taller_hill(2), taller_hill(3))
  with_image(108, () => {
    write_file("c.txt", text)
    expect run_command("add m checks checks.txt") == printed("")
    before = read_file_bytes("m")
    write_file("other", before else panic("the image was made"))
    expect run_command("remove other hill") == printed("")

    result = run_command("add other hill c.txt")
    expect run_command("add m hill c.txt --replace") == result
    expect read_file_bytes("m")
      == if result.exit_code == 0 { read_file_bytes("other") } else { before }
  })
}

test "a replacement that would break a piece is refused, with each piece and why" with scenarios {
  overhang = "peak overhangs an edge of the piece"
  (text, harm) = each(
    (".#.#.#\n", "yoke ({overhang})"),
    ("..\n", "yoke (peak has no stitch of '#')"),
    ("# = navy\ng = gold\n#g\n", "cuff ('g' is named both \"gold\" and \"green\")"),
    ("# = red\n#\n", "cuff ('#' and 'o' are both named \"red\")"),
    ("# = red\n######\n", "cuff ('#' and 'o' are both named \"red\"), yoke ({overhang})"),
  )
  with_tool(() => {
    store_pieces(shop_charts, [
      ("cuff", cuff),
      ("hem", "needles 3\npeak 2"),
      ("yoke", "needles 6\npeak 2 at 2 on #"),
    ])
    write_file("c.txt", text)
    expect_unchanged(
      "add m peak c.txt --replace",
      failed(1, "peak can't be replaced, since that would break {harm}"),
    )
  })
}

test "lack of room is reported after a piece's name, and before a broken piece" with scenarios {
  with_tool(() => {
    store_pieces(shop_charts, [("cuff", cuff)])
    write_file("c.txt", "x\n".repeat(1000))
    expect_unchanged(
      "add m cuff c.txt --replace",
      failed(1, "cuff can't be replaced, since it's a piece"),
    )
    expect_unchanged(
      "add m bud c.txt --replace",
      failed(1, "bud won't fit: it needs 1,031 bytes, with 843 free in all"),
    )
  })
}

test "a replacement warns of its own long floats, and then of its pieces', old or new"
    with scenarios {
  one = "is stored, but has 1 float longer than 5 stitches (the longest is 7)"
  with_tool(() => {
    store_pieces(shop_charts, [
      ("yoke", "needles 12\npeak 1 at 1"),
      ("hem", "needles 9\nbud 3 on ."),
      ("cuff", cuff),
    ])
    expect run_command("add m peak checks.txt --replace") == warned(["cuff {one}"])
    for piece in ["hem", "cuff"] { expect run_command("floats m {piece}").exit_code == 1 }

    write_file("c.txt", "...#....\n")
    expect run_command("add m peak c.txt --replace")
      == warned(["peak {one}", "yoke {one}", "cuff {one}"])
    expect run_command("add m peak c.txt --replace --max-float 7") == printed("")
  })
}

test "a replacement warns of a long float that it gives a piece" with scenarios {
  with_tool(() => {
    store_pieces([("p", ".#.#.#.\n#.#.#.#\n")], [("cuff", "needles 11\n\np 2 on .\n")])
    write_file("p2.txt", "#######\n#.#.#.#\n")
    expect run_command("add m p p2.txt --replace")
      == warned(["cuff is stored, but has 1 float longer than 5 stitches (the longest is 7)"])
  })
}

test "a mistyped name is added, with a warning that nothing was replaced" with scenarios {
  with_image(200, () => {
    expect run_command("add m Hill checks.txt --replace")
      == warned(["Hill is new, so nothing was replaced"])
    expect run_command("draw m Hill") == printed(checks)
    expect run_command("draw m hill") == printed(hill)
    expect run_command("add m hull hill.txt --replace") == warned([
      "hull is new, so nothing was replaced",
      "hull is stored, but has 1 float longer than 5 stitches (the longest is 7)",
    ])
  })
}
