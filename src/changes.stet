// The rules for changing an image: what each change does to it, and when it's refused.
part proofs/changes

import ./blocks
import ./catalogs { Catalog }
import ./charts
import ./images
import ./memories { Block, Memory, Name }
import ./piece_blocks
import ./pieces { BrokenPiece }
import ./plans { Plan }
import ./sound_images { SoundImage, checked_decode, checked_encode }

pub type Change = add(Block) | replace(Block) | add_piece(Plan) | remove

// The bytes to save, the image that they hold, and whether the change's name was free before.
pub data Outcome { bytes: List<u8>, image: SoundImage, is_new_name: Bool }

pub type Irreplaceable = is_piece | would_break(List<BrokenPiece>)

// The block takes the place of the pattern with this name, if there is one.
fn replace_pattern(edit memory: Memory, catalog: Catalog, name: Name, block: Block) {
  if catalog.pieces.has(name) { fail Irreplaceable.is_piece }
  if memory.has(name) { memory.remove(name) }
  memory.add(name, block)

  // One piece that can't be knitted would spoil the whole image.
  pattern = blocks.decode(block) catch _ { panic("a new block is checked as it's packed") }
  broken = pieces.find_broken(catalog.with_pattern(name, pattern))
  if not broken.is_empty() { fail Irreplaceable.would_break(broken) }
}

// The bytes that would be free if nothing had this name.
spec fn free_without(memory: Memory, name: Name) -> Int {
  others = memory.entries.filter(entry => entry.name != name)
  memory.size - 12 - others.sum(entry => 20 + entry.block.size)
}

fn apply(image: SoundImage, name: Name, wanted: Change) -> Memory {
  spec was = image.memory
  claim if succeeds {
    (every entry in was.entries { entry.name == name or result.holds(entry.name, entry.block) })
      and every entry in result.entries { entry.name == name or was.holds(entry.name, entry.block) }
  }

  // A piece is refused for room only if it needs more than all the free bytes, holes included.
  claim if wanted is :add_piece(plan) and fails memories.Refusal(:no_room(needed, free)) {
    needed == 24 + 23 * plan.bands.size and free == was.free() and needed > free
  }

  // So is a replacement, and the old pattern's bytes count as free.
  claim if wanted is :replace(block) and fails memories.Refusal(:no_room(needed, free)) {
    needed == 20 + block.size and free == free_without(was, name) and needed > free
  }

  var memory = image.memory
  match wanted {
    :add(block) => memory.add(name, block)
    :replace(block) => replace_pattern(edit memory, image.catalog, name, block)
    :add_piece(plan) => {
      _ = pieces.check(plan, image.catalog)
      memory.add(name, piece_blocks.encode(plan))
    }
    :remove => {
      users = image.catalog.users_of(name)
      if not users.is_empty() { fail memories.Refusal.in_use(users) }
      memory.remove(name)
    }
  }

  memory
}

// Works out what the change would make of the image that has these bytes.
pub fn outcome_of(bytes: [u8], name: Name, wanted: Change) -> Outcome {
  // A damaged image is never saved over.
  claim if succeeds { checked_decode(bytes) succeeds }

  // Nor is one ever saved.
  claim if succeeds {
    checked_decode(result.bytes) returns now and identical(now, result.image)
  }

  claim if succeeds {
    result.is_new_name == not checked_decode(bytes).memory.has(name)
  }

  // A change to a sound image is refused only for its name, for lack of room, or for a piece's
  // sake.
  claim if checked_decode(bytes) returns was {
    fails == match wanted {
      :add(block) => was.memory.has(name) or 20 + block.size > was.memory.free()
      :replace(block) => was.catalog.pieces.has(name)
        or 20 + block.size > free_without(was.memory, name)
        or not (blocks.decode(block) returns pattern
          and pieces.can_knit_all(was.catalog.with_pattern(name, pattern)))
      :add_piece(plan) => was.memory.has(name)
        or 24 + 23 * plan.bands.size > was.memory.free()
        or not pieces.can_knit(plan, was.catalog)
      :remove => not was.memory.has(name) or not was.catalog.users_of(name).is_empty()
    }
  }

  // The named block is added, replaced or removed, and no other is lost, altered or made up.
  claim if succeeds and images.decode(bytes) returns was {
    images.decode(result.bytes) returns now
      and now.size == was.size
      and match wanted {
        :add(block) => now.holds(name, block) and not was.has(name)
        :replace(block) => now.holds(name, block)
        :add_piece(plan) => now.holds(name, piece_blocks.encode(plan)) and not was.has(name)
        :remove => not now.has(name)
      }
      and (every entry in was.entries { entry.name == name or now.holds(entry.name, entry.block) })
      and every entry in now.entries { entry.name == name or was.holds(entry.name, entry.block) }
  }

  loaded = checked_decode(bytes)
  is_new_name = not loaded.memory.has(name)
  (new_bytes, image) = checked_encode(apply(loaded, name, wanted))
  Outcome { bytes: new_bytes, image, is_new_name }
}
