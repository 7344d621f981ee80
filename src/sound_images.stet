// What makes an image sound. No other kind is loaded or saved.
import ./blocks
import ./catalogs { Catalog }
import ./images
import ./memories { Memory }
import ./piece_blocks
import ./pieces

// An image that has been checked and unpacked. The memory says where each block is, and the catalog
// what it holds.
pub type SoundImage { pub readonly memory: Memory, pub readonly catalog: Catalog }
  claim catalogs.is_catalog_of(@catalog, @memory)
  claim pieces.can_knit_all(@catalog)

// One malformed block makes the whole image suspect, whichever name was asked for.
pub fn checked_decode(bytes: [u8]) -> SoundImage {
  claim if succeeds {
    result.memory == images.decode(bytes) and every entry in result.memory.entries {
      piece_blocks.is_piece(entry.block) or blocks.decode(entry.block) succeeds
    }
  }

  claim if succeeds { identical(result.catalog, catalogs.decode(result.memory)) }

  memory = images.decode(bytes)
  catalog = catalogs.decode(memory) catch _ { fail images.Damage.bad_block }
  for _, plan in catalog.pieces {
    _ = pieces.check(plan, catalog) catch _ { fail images.Damage.bad_piece }
  }

  SoundImage { memory, catalog }
}

// Returns the bytes to save, and the image that they read back as.
pub fn checked_encode(memory: Memory) -> (List<u8>, SoundImage) {
  claim result.0 == images.encode(memory) and result.1.memory == memory
  claim checked_decode(result.0) returns loaded and identical(loaded, result.1)

  bytes = images.encode(memory)
  read_back: SoundImage? = checked_decode(bytes) catch _ { none }
  match take read_back {
    some(image) if image.memory == memory => (bytes, image)
    else => panic("the new image doesn't read back, so it wasn't saved")
  }
}
