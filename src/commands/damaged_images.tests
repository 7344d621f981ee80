// No command draws a damaged image, or saves over one.
import server/scenarios { write_file }
import ../blocks
import ../charts
import ../images
import ../main { with_tool }
import ../memories
import ../samples { cuff, hill, shop_charts }
import ./expectations { expect_unchanged, failed }
import ./scenes { store_by_hand, store_pieces }

// Returns each command that loads the image m, where `pattern` is a name in its directory.
fn image_commands(pattern: Str) -> List<Text> {
  [
    "list m",
    "draw m {pattern}",
    "passes m {pattern}",
    "floats m {pattern}",
    "add m checks checks.txt",
    "add m {pattern} checks.txt --replace",
    "remove m {pattern}",
    "piece m hem hem.txt",
  ]
}

test "a missing or damaged image is neither drawn nor saved over" with scenarios {
  command = each(image_commands("hill"))
  with_tool(() => {
    expect_unchanged(command, failed(2, "m: no such file or folder"))

    write_file("m", hill)
    expect_unchanged(command, failed(2, "that file isn't a pattern memory image"))

    var memory = memories.Memory(200)
    memory.add("hill", [1, 2, 3])
    var image = images.encode(memory)
    write_file("m", image)
    expect_unchanged(
      command,
      failed(2, "the image is damaged: it has a pattern that can't be knitted"),
    )

    image[199] = 4
    write_file("m", image)
    expect_unchanged(command, failed(2, "the image is damaged: its checksum is wrong"))
  })
}

test "one malformed pattern spoils the image, wherever it is among good ones" with scenarios {
  malformed = each("first", "middle", "last")
  var memory = memories.Memory(400)
  for name in ["first", "hill", "middle", "last"] {
    memory.add(name, if name == malformed { [1, 2, 3] } else { blocks.encode(charts.parse(hill)) })
  }

  with_tool(() => {
    write_file("m", images.encode(memory))
    for command in image_commands("hill") {
      expect_unchanged(
        command,
        failed(2, "the image is damaged: it has a pattern that can't be knitted"),
      )
    }
  })
}

test "a block that's marked as a piece, but can't be read, is called a pattern" with scenarios {
  with_tool(() => {
    store_by_hand(["000b0000"])
    for command in image_commands("hand") {
      expect_unchanged(
        command,
        failed(2, "the image is damaged: it has a pattern that can't be knitted"),
      )
    }
  })
}

test "one piece that breaks a rule spoils the image" with scenarios {
  band = each("gone 1", "cuff 1", "bad 1", "bud 1 on .", "peak 1 on o", "tan 1", "snow 1")
  clashing: List<(Text, Text)> = [("tan", ". = tan\n.\n"), ("snow", "s = cream\ns\n")]
  with_tool(() => {
    store_pieces(shop_charts + clashing, [("cuff", cuff), ("bad", "needles 6\n{band}\npeak 1")])
    for command in image_commands("peak") + ["draw m cuff", "remove m bad"] {
      expect_unchanged(
        command,
        failed(2, "the image is damaged: it has a piece that can't be knitted"),
      )
    }
  })
}
