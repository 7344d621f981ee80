// Adding, listing and removing patterns.
import server/scenarios { read_file_bytes, run_command, write_file }
import ../main { with_tool }
import ../samples { WideSample, checks, hill, sprig, taller_hill }
import ./expectations {
  expect_listed, expect_passes_shown, expect_unchanged, failed, knit_image, printed, warned,
}
import ./scenes { with_hole, with_image }

test "a stored pattern is shown just as its chart is" with scenarios {
  with_image(200, () => {
    for command in ["draw", "passes", "floats"] {
      expect run_command("{command} m hill") == run_command("{command} hill.txt")
    }
  })
}

test "add warns of long floats, and stores the pattern" with scenarios {
  with_image(200, () => {
    warning = "again is stored, but has 1 float longer than 5 stitches (the longest is 7)"
    expect run_command("add m again hill.txt") == warned([warning])
    expect run_command("draw m again") == printed(hill)
  })
}

test "removing a pattern leaves nothing of it" with scenarios {
  with_image(200, () => {
    expect run_command("remove m hill") == printed("")
    expect run_command("draw m hill") == failed(1, "there's no pattern or piece named hill")
    expect run_command("new fresh --size 200") == printed("")
    expect read_file_bytes("m") == read_file_bytes("fresh")
  })
}

test "a refusal leaves the image unchanged" with scenarios {
  with_image(105, () => {
    expect_unchanged(
      "add m checks checks.txt",
      failed(1, "checks won't fit: it needs 43 bytes, with 42 free in all"),
    )
    expect_unchanged("add m hill checks.txt", failed(1, "there's already a pattern named hill"))
    expect_unchanged("remove m Hill", failed(1, "there's no pattern or piece named Hill"))
    expect_unchanged("new m", failed(2, "m: it already exists"))
  })
}

test "a chart with more yarns than a block can count is refused" with scenarios {
  with_image(65_535, () => {
    symbols = List.filled_by(256, at => Char.of(u32(0x100 + at)) else panic("these are letters"))
    write_file("rainbow.txt", symbols.map(symbol => "{symbol}\n").join(""))
    expect_unchanged(
      "add m rainbow rainbow.txt",
      failed(1, "rainbow won't fit: it has 256 yarns, and a pattern can have 255"),
    )
  })
}

test "free space is gathered for a pattern that fits, and not for one that's refused"
    with scenarios {
  with_hole(() => {
    write_file("too_tall.txt", taller_hill(3))
    expect_unchanged(
      "add m tall too_tall.txt",
      failed(1, "tall won't fit: it needs 54 bytes, with 53 free in all"),
    )

    expect run_command("add m tall tall.txt --max-float 7") == printed("")
    expect run_command("draw m tall") == printed(taller_hill(2))
    expect run_command("draw m checks") == printed(checks)
  })
}

test "a pattern that's moved by gathering is listed at its new address, and drawn as before"
    with scenarios {
  with_tool(() => {
    write_file("sprig.txt", sprig)
    write_file("dots.txt", ".#\n#.\n")
    write_file("seed.txt", ".#\n#.\n.#\n#.\n")
    expect run_command("new m --size 117") == printed("")
    expect run_command("add m dots dots.txt") == printed("")
    expect run_command("add m sprig sprig.txt") == printed("")
    expect run_command("remove m dots") == printed("")
    expect run_command("add m seed seed.txt") == printed("")
    expect run_command("list m") == printed("""
      name   width  rows  yarns  passes  bytes  address
      sprig      6     2      2       4     52       85
      seed       2     4      2       8     53       52
      [DDDDDDDDDDDDDDDDDDDDDDDDDDDDD###################################]
      2 patterns, 0 of 117 bytes free

      """)
    expect run_command("draw m sprig --across 3")
      == printed(". = cream\no = moss\n\n..o.....o.....o...\noo..oooo..oooo..oo\n")
  })
}

test "list shows the directory, the holes and the free space" with scenarios {
  with_hole(size: 128, () => {
    expect run_command("list m") == printed("""
      name    width  rows  yarns  passes  bytes  address
      checks      2     2      2       4     43       74
      [DDDDDDDDDDDDDDDD.....................############...............]
      1 pattern, 73 of 128 bytes free

      """)

    expect run_command("new empty") == printed("")
    expect run_command("list empty")
      == printed("[D{".".repeat(63)}]\n0 patterns, 2,036 of 2,048 bytes free\n")
  })
}

test "list puts each number in its own column" with scenarios {
  with_image(128, () => {
    write_file("steps.txt", "aaaaa\naaaab\naaabc\naabbc\n")
    expect run_command("add m steps steps.txt") == printed("")
    expect run_command("list m") == printed("""
      name   width  rows  yarns  passes  bytes  address
      hill       8     2      2       4     51       97
      steps      5     4      3       9     59       58
      [DDDDDDDDDDDDDDDDDDDDDDDDDD...###################################]
      2 patterns, 6 of 128 bytes free

      """)
  })
}

test "the machine knits what was charted, and the commands show what it does" (sample: WideSample)
    with scenarios {
  text = sample.readable_chart().draw()
  with_image(65_535, () => {
    write_file("wide.txt", text)
    expect run_command("add m wide wide.txt --max-float 199") == printed("")
    patterns = knit_image()
    expect patterns.map(knitted => knitted.drawing()) == [hill, text]
    expect run_command("draw m wide") == printed(text)
    for at, pass in patterns[1].passes { expect pass.has_note == patterns[1].changes_yarn(at) }
    expect_passes_shown(patterns[1])
    expect_listed(patterns)
  })
}

type Label = a | b | c | d
type PlainRows = Int where 0 <= it <= 40
type Step = add(Label, PlainRows) | remove(Label)
type Steps = List<Step> where it.size <= 20

test "after any additions and removals, the machine knits just the charts that were kept" (
  steps: Steps,
) with scenarios {
  with_image(250, () => {
    // This has each chart's text, and the bytes that it takes.
    var kept = Map<Text, (Text, Int)>()
    kept["hill"] = (hill, 51)
    for step in steps {
      match step {
        :add(label, plain_rows) => {
          write_file("next.txt", taller_hill(plain_rows))
          command = "add m {label} next.txt"
          needed = 51 + plain_rows
          free = 250 - 12 - kept.values().sum(((_, bytes)) => bytes)
          if kept.has(label.name) {
            expect_unchanged(command, failed(1, "there's already a pattern named {label}"))
          } else if needed > free {
            reason = "it needs {needed} bytes, with {free} free in all"
            expect_unchanged(command, failed(1, "{label} won't fit: {reason}"))
          } else {
            expect run_command(command).exit_code == 0
            kept[label.name] = (taller_hill(plain_rows), needed)
          }
        }
        :remove(label) => {
          command = "remove m {label}"
          if kept.swap_remove(label.name) is none {
            expect_unchanged(command, failed(1, "there's no pattern or piece named {label}"))
          } else {
            expect run_command(command) == printed("")
          }
        }
      }

      expect Map.of(knit_image(), knitted => (knitted.name, (knitted.drawing(), 20 + knitted.size)))
        == kept
    }
  })
}
