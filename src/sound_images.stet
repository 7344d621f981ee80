// What makes an image sound. No other kind is loaded or saved.
import ./blocks
import ./catalogs
import ./images
import ./memories { Memory }
import ./piece_blocks
import ./pieces

// One malformed block makes the whole image suspect, whichever pattern was asked for.
pub fn checked_decode(image: [u8]) -> Memory {
  claim if succeeds {
    result == images.decode(image) and every entry in result.entries {
      piece_blocks.is_piece(entry.block) or blocks.decode(entry.block) succeeds
    }
  }

  claim if succeeds {
    catalogs.decode(result) returns stored
      and every _, plan in stored.pieces { pieces.can_knit(plan, stored) }
  }

  memory = images.decode(image)
  catalog = catalogs.decode(memory)
  for _, plan in catalog.pieces {
    _ = pieces.check(plan, catalog) catch _ { fail images.Damage.bad_piece }
  }

  memory
}

pub fn checked_encode(memory: Memory) -> List<u8> {
  claim result == images.encode(memory) and checked_decode(result) == memory

  image = images.encode(memory)
  reads_back = (checked_decode(image) == memory) catch _ { false }
  if not reads_back { panic("the new image doesn't read back, so it wasn't saved") }
  image
}
