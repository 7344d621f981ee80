test "the bottom band comes first, and each keeps its line number" {
  expect parse("needles 11\n\npeak 1 at 2\nbud 3 on .\nbud 2 at 11 on 🟥\npeak 3\n")
    == WrittenPlan {
      plan: Plan {
        width: 11,
        bands: [
          Band { pattern: "peak", rows: 3 },
          Band { pattern: "bud", rows: 2, at: 11, ground: '🟥' },
          Band { pattern: "bud", rows: 3, ground: '.' },
          Band { pattern: "peak", rows: 1, at: 2 },
        ],
      },
      line_numbers: [6, 5, 4, 3],
    }
}

test "extra spaces, blank lines and the kind of line ending make no difference" {
  expect parse("\u{feff} \r\n  needles   7 \r\n\t\r\n a\t2  on  = ").plan
    == parse("needles 7\na 2 on =\n").plan
}

test "a pattern may be named like one of a plan's own words" {
  name = each("needles", "at", "on", "7")
  expect parse("needles 3\n{name} 2").plan.bands == [Band { pattern: name, rows: 2 }]
}

test "a plan needs a width and a band" {
  expect parse(each("", " \n\n")) fails BadPlan { line_number: none, mistake: :bad_first_line }
  expect parse("needles 3\n\n") fails BadPlan { line_number: none, mistake: :no_bands }
  expect parse("\n{each("a 1", "needles", "Needles 3", "needles 3 4")}\na 1") fails BadPlan {
    line_number: 2,
    mistake: :bad_first_line,
  }
}

const not_counts: List<Text> = ["0", "-1", "+1", "1.0", "1,000", "x", "18446744073709551617"]

test "the width is from 1 to 200" {
  for width in [1, 200] {
    expect parse("needles {width}\na 1 at {width}").plan.width == width
  }

  expect parse("needles {each(not_counts + ["201"])}\na 1") fails BadPlan {
    line_number: 1,
    mistake: :bad_width,
  }
}

fn mistake_in(band: Str) -> Mistake? {
  _ = parse("needles 9\n\n{band}\n") catch e {
    expect e.line_number == 3
    return e.mistake
  }

  none
}

test "a band's numbers have to be in range" {
  expect mistake_in("a 2000 at 9") is none
  for rows in not_counts + ["2001"] { expect mistake_in("a {rows}") == :bad_rows }
  for needle in not_counts + ["10"] { expect mistake_in("a 1 at {needle}") == :bad_needle }
}

test "a band's words have to be all there, and in order" {
  band = each("a", "a 1 2", "a 1 at", "a 1 on", "a 1 on . at 2", "a 1 at 2 at 2", "a 1 on . x")
  expect mistake_in(band) == :bad_band
}

test "a band's name and ground have to be ones that an image could hold" {
  expect mistake_in("Sixteen_letters. 1 on \u{ad}") is none
  expect mistake_in("{each("seventeen_letters", "é")} 1") == :bad_name
  expect mistake_in("a 1 on {each("..", "e\u{301}", "\u{301}", "\u{0}", "\u{a0}")}") == :bad_ground
}

test "a piece has at most 2,000 rows in all" {
  expect parse("needles 1\n" + "a 1\n".repeat(2000)).plan.bands.size == 2000
  expect parse("needles 1\na 1999\nb 2\nc 1") fails BadPlan {
    line_number: 3,
    mistake: :too_many_rows,
  }
}
