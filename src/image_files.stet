// Images on disk. Every change is saved whole or not at all, and runs take turns.
import io
import ./blocks
import ./images
import ./memories { Memory, MemorySize }

// One malformed block makes the whole image suspect, whichever pattern was asked for.
fn checked_decode(image: [u8]) -> Memory {
  claim if succeeds {
    result == images.decode(image)
      and every entry in result.entries { blocks.decode(entry.block) succeeds }
  }

  memory = images.decode(image)
  for entry in memory.entries { _ = blocks.decode(entry.block) }
  memory
}

fn checked_encode(memory: Memory) -> List<u8> {
  claim result == images.encode(memory) and checked_decode(result) == memory

  image = images.encode(memory)
  reads_back = (checked_decode(image) == memory) catch _ { false }
  if not reads_back { panic("the new image doesn't read back, so it wasn't saved") }
  image
}

pub fn create(path: Path, size: MemorySize) { io.save_new(path, checked_encode(Memory(size))) }

pub fn load(path: Path) -> Memory {
  claim if succeeds {
    any io.read(from, _) returned image { from == path and checked_decode(image) == result }
  }

  checked_decode(io.read(path, max_bytes: memories.max_size))
}

// If `apply` fails, the file is left as it was.
pub fn change<E>(path: Path, apply: readonly fn(edit Memory) fails E) {
  claim never uses files except [io.update, apply]

  io.update(path, max_bytes: memories.max_size, contents => {
    // A damaged image is never saved over.
    claim if succeeds { contents is some(found) and checked_decode(found) succeeds }

    image = contents else fail io.error(path, :missing)
    var memory = checked_decode(image)
    apply(edit memory)
    checked_encode(memory)
  })
}
