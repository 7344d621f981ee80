// The images that the tests of commands start from.
import codec
import random
import server/scenarios { run_command, write_file }
import ../blocks
import ../charts
import ../images
import ../main { with_tool }
import ../memories
import ../piece_blocks
import ../plans
import ../samples { cuff, shop_charts, taller_hill }
import ./expectations { printed }

// Makes the image m, and stores hill, which takes 51 bytes. checks would take 43.
pub fn with_image(size: Int, scene: fn()) {
  with_tool(() => {
    expect run_command("new m --size {size}") == printed("")
    expect run_command("add m hill hill.txt --max-float 7") == printed("")
    scene()
  })
}

// Makes the image m, with checks below a hole that hill would just fill. At the usual size, there's
// room for just one more pattern, and if that's tall.txt, checks has to move.
pub fn with_hole(size: Int = 108, scene: fn()) {
  with_image(size, () => {
    write_file("tall.txt", taller_hill(2))
    expect run_command("add m checks checks.txt") == printed("")
    expect run_command("remove m hill") == printed("")
    scene()
  })
}

// Makes the image m, and stores the shop's charts, which take 119 bytes beside the header's 12.
pub fn with_shop(size: Int, scene: fn()) {
  with_tool(() => {
    expect run_command("new m --size {size}") == printed("")
    for (name, text) in shop_charts {
      write_file("c.txt", text)
      expect run_command("add m {name} c.txt --max-float 6") == printed("")
    }

    write_file("cuff.txt", cuff)
    scene()
  })
}

// Makes the image m without the commands, which would refuse a piece that breaks a rule.
pub fn store_pieces(named_charts: [(Text, Text)], named_plans: [(Text, Text)]) {
  var memory = memories.Memory(1000)
  for (name, text) in named_plans {
    memory.add(name, piece_blocks.encode(plans.parse(text).plan))
  }

  for (name, text) in named_charts { memory.add(name, blocks.encode(charts.parse(text))) }
  write_file("m", images.encode(memory))
}

// Makes the image m, with a block that was written by hand from FORMAT.md.
pub fn store_by_hand(hex_parts: [Text], size: memories.MemorySize = 64) {
  var memory = memories.Memory(size)
  memory.add("hand", codec.from_hex(hex_parts.join("")) else panic("the block is in hex"))
  write_file("m", images.encode(memory))
}

// Returns the yarn and needle bits of each pass in a row of 8. A pass may be empty or repeat a
// yarn.
fn any_row(edit rng: random.Rng) -> List<(Int, Int)> {
  var yarns: List<Int> = [0, 1, 2], row = List<(Int, Int)>(), needles_left = 0xff
  rng.shuffle(edit yarns)
  for at, yarn in yarns {
    if needles_left == 0 { break }
    wanted = if at == 2 { 0xff } else if rng.below(12) == 0 { 0 } else { rng.below(256) }
    row.push((if rng.below(12) == 0 { rng.below(3) } else { yarn }, wanted & needles_left))
    needles_left &= ~wanted
  }

  row
}

pub fn store_any_pattern(seed: u64, size: memories.MemorySize = 200) {
  var rng = random.new(seed), notes = List<Text>(), bits = List<Text>()
  for _ in 0..=rng.below(4) {
    for (yarn, needles) in any_row(edit rng) {
      notes.push(bits.size.hex(4) + yarn.hex(2))
      bits.push(needles.hex(2))
    }
  }

  start: List<Text> = ["0803", notes.size.hex(4), bits.size.hex(4), "016101620163"]
  store_by_hand(start + notes + bits, size)
}
