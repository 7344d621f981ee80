// The rules for changing an image: what each change does to it, and when it's refused.
part proofs/changes

import ./blocks
import ./catalogs { Catalog }
import ./charts
import ./images
import ./memories { Block, Memory, Name }
import ./piece_blocks
import ./pieces { BrokenPiece }
import ./plans { Plan }
import ./sound_images { checked_decode, checked_encode }

pub type Change = add(Block) | replace(Block) | add_piece(Plan) | remove

// The image after a change, what it holds, and whether the change's name was free before.
pub type Outcome {
  pub readonly image: List<u8>,
  pub readonly memory: Memory,
  pub readonly is_new_name: Bool,
}
  claim catalogs.decode(@memory) succeeds

pub type Irreplaceable = is_piece | would_break(List<BrokenPiece>)

// The block takes the place of the pattern with this name, if there is one.
fn replace_pattern(edit memory: Memory, name: Name, block: Block) {
  catalog = catalogs.decode(memory)
  if catalog.pieces.has(name) { fail Irreplaceable.is_piece }
  if memory.has(name) { memory.remove(name) }
  memory.add(name, block)

  // One piece that can't be knitted would spoil the whole image.
  broken = pieces.find_broken(catalog.with_pattern(name, blocks.decode(block)))
  if not broken.is_empty() { fail Irreplaceable.would_break(broken) }
}

// The bytes that would be free if nothing had this name.
spec fn free_without(memory: Memory, name: Name) -> Int {
  others = memory.entries.filter(entry => entry.name != name)
  memory.size - 12 - others.sum(entry => 20 + entry.block.size)
}

fn apply(edit memory: Memory, name: Name, wanted: Change) {
  claim every entry in old memory.entries {
    entry.name == name or memory.holds(entry.name, entry.block)
  }

  claim every entry in memory.entries {
    entry.name == name or (old memory).holds(entry.name, entry.block)
  }

  // A piece is refused for room only if it needs more than all the free bytes, holes included.
  claim if wanted is :add_piece(plan) and fails memories.Refusal(:no_room(needed, free)) {
    needed == 24 + 23 * plan.bands.size and free == (old memory).free() and needed > free
  }

  // So is a replacement, and the old pattern's bytes count as free.
  claim if wanted is :replace(block) and fails memories.Refusal(:no_room(needed, free)) {
    needed == 20 + block.size and free == free_without(old memory, name) and needed > free
  }

  match wanted {
    :add(block) => memory.add(name, block)
    :replace(block) => replace_pattern(edit memory, name, block)
    :add_piece(plan) => {
      _ = pieces.check(plan, catalogs.decode(memory))
      memory.add(name, piece_blocks.encode(plan))
    }
    :remove => {
      users = catalogs.decode(memory).users_of(name)
      if not users.is_empty() { fail memories.Refusal.in_use(users) }
      memory.remove(name)
    }
  }
}

pub fn outcome_of(image: [u8], name: Name, wanted: Change) -> Outcome {
  // A damaged image is never saved over.
  claim if succeeds { checked_decode(image) succeeds }

  // Nor is one ever saved.
  claim if succeeds {
    checked_decode(result.image) returns now and now == result.memory
  }

  claim if succeeds { result.is_new_name == not checked_decode(image).has(name) }

  // A change to a sound image is refused only for its name, for lack of room, or for a piece's
  // sake.
  claim if checked_decode(image) returns was {
    fails == match wanted {
      :add(block) => was.has(name) or 20 + block.size > was.free()
      :replace(block) => catalogs.decode(was).pieces.has(name)
        or 20 + block.size > free_without(was, name)
        or not (blocks.decode(block) returns pattern
          and pieces.can_knit_all(catalogs.decode(was).with_pattern(name, pattern)))
      :add_piece(plan) => was.has(name)
        or 24 + 23 * plan.bands.size > was.free()
        or not pieces.can_knit(plan, catalogs.decode(was))
      :remove => not was.has(name) or not catalogs.decode(was).users_of(name).is_empty()
    }
  }

  // The named pattern is added, replaced or removed, and no other is lost, altered or made up.
  claim if succeeds and images.decode(image) returns was {
    images.decode(result.image) returns now
      and now.size == was.size
      and match wanted {
        :add(block) => now.holds(name, block) and not was.has(name)
        :replace(block) => now.holds(name, block)
        :add_piece(plan) => now.holds(name, piece_blocks.encode(plan)) and not was.has(name)
        :remove => not now.has(name)
      }
      and (every entry in was.entries { entry.name == name or now.holds(entry.name, entry.block) })
      and every entry in now.entries { entry.name == name or was.holds(entry.name, entry.block) }
  }

  var memory = checked_decode(image)
  is_new_name = not memory.has(name)
  apply(edit memory, name, wanted)
  Outcome { image: checked_encode(memory), memory, is_new_name }
}
