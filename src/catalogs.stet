// All that an image stores, unpacked and looked up by name.
import ./blocks
import ./memories { Memory, Name }
import ./passes { Pattern }
import ./piece_blocks
import ./plans { Plan }

// The pieces stay as plans, since a small image can hold hundreds of millions of their stitches.
pub data Catalog { patterns: Map<Name, Pattern>, pieces: Map<Name, Plan> }

pub fn decode(memory: Memory) -> Catalog {
  var patterns = Map<Name, Pattern>(), pieces = Map<Name, Plan>()
  for entry in memory.entries {
    if piece_blocks.is_piece(entry.block) {
      pieces[entry.name] = piece_blocks.decode(entry.block)
    } else {
      patterns[entry.name] = blocks.decode(entry.block)
    }
  }

  Catalog { patterns, pieces }
}

// Returns the pieces that use the pattern, in the directory's order.
pub fn Catalog.users_of(self, pattern: Name) -> List<Name> {
  @pieces.keys().filter(name => @pieces[name].bands.any(band => band.pattern == pattern))
}
