fn filler(size: Int) -> Block { List.filled(size, u8(size)) }

fn addresses(memory: Memory) -> Text {
  memory.entries.map(entry => "{entry.name}@{entry.address}").join(" ")
}

// The directory ends at 72, and the blocks take the last 90 bytes.
fn with_three(size: MemorySize) -> Memory {
  var memory = Memory(size)
  for name in ["a", "b", "c"] { memory.add(name, filler(30)) }
  memory
}

test "blocks grow down from the far end" {
  expect addresses(with_three(200)) == "a@170 b@140 c@110"
}

test "a hole is used again without moving anything" {
  var memory = with_three(200)
  memory.remove("b")
  memory.add("d", filler(25))
  expect addresses(memory) == "a@170 d@145 c@110"
}

test "free space is gathered, down to the last byte" {
  var memory = with_three(200)
  memory.remove("a")
  expect memory.add("d", filler(69)) fails NoRoom { needed: 89, free: 88 }
  expect addresses(memory) == "b@140 c@110"

  memory.add("d", filler(68))
  expect addresses(memory) == "b@170 c@140 d@72"
  expect memory.free() == 0
}

test "space is gathered when the block fits a hole but the directory can't grow" {
  var memory = with_three(162)
  memory.remove("a")
  memory.add("d", filler(5))
  memory.add("e", filler(5))
  expect addresses(memory) == "d@157 b@127 c@97 e@92"
}

type Label = a | b | c | d | e
type BlockSize = Int where 1 <= it <= 90
type Step = add(Label, BlockSize) | remove(Label)

test "it acts like a map with a budget of bytes" (steps: List<Step>) {
  var memory = Memory(200), model = Map<Text, List<u8>>()
  for step in steps {
    match step {
      :add(label, size) => {
        if model.has(label.name) { continue }
        used = 12 + model.values().sum(block => 20 + block.size)
        if used + 20 + size > 200 {
          expect memory.add(label.name, filler(size)) fails NoRoom { .. }
        } else {
          memory.add(label.name, filler(size))
          model[label.name] = filler(size)
        }
      }
      :remove(label) => {
        _ = model.swap_remove(label.name)
        memory.remove(label.name)
      }
    }

    expect memory.entries.size == model.size
    for entry in memory.entries { expect model.get(entry.name) == entry.block }
  }
}
