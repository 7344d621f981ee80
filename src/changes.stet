// The rules for changing an image: what each change does to it, and when it's refused.
part proofs/changes

import ./blocks
import ./catalogs { Catalog }
import ./charts
import ./images
import ./memories { Block, Memory, Name }
import ./piece_blocks
import ./pieces
import ./plans { Plan }
import ./refusals { PlanSource, Refusal }
import ./sound_images { SoundImage, checked_decode, checked_encode }

pub type Change = add(Block) | replace(Block) | add_piece(Plan, PlanSource) | remove

// The bytes to save, the image that they hold, and whether the change's name was free before.
pub data Outcome { bytes: List<u8>, image: SoundImage, is_new_name: Bool }

fn placed(take memory: Memory, name: Name, block: Block) -> Memory {
  proved require not memory.has(name)

  memory.add(name, block) catch lack { fail Refusal.no_room(name, lack.needed, lack.free) }
  memory
}

fn add_block(image: SoundImage, name: Name, block: Block) -> Memory {
  if image.catalog.kind_of(name) is some(kind) { fail Refusal.name_taken(name, kind) }
  placed(image.memory, name, block)
}

fn add_piece(image: SoundImage, name: Name, plan: Plan, source: PlanSource) -> Memory {
  _ = pieces.check(plan, image.catalog) catch flaw { fail Refusal.flawed_plan(flaw, source) }
  add_block(image, name, piece_blocks.encode(plan))
}

// The block takes the place of the pattern with this name, if there is one.
fn replace_pattern(image: SoundImage, name: Name, block: Block) -> Memory {
  if image.catalog.pieces.has(name) { fail Refusal.replaces_piece(name) }
  var memory = image.memory
  memory.remove(name)
  memory = placed(memory, name, block)

  // One piece that can't be knitted would spoil the whole image.
  pattern = blocks.decode(block) catch _ { panic("a new block is checked as it's packed") }
  broken = pieces.find_broken(image.catalog.with_pattern(name, pattern))
  if not broken.is_empty() { fail Refusal.would_break(name, broken) }
  memory
}

fn remove(image: SoundImage, name: Name) -> Memory {
  if not image.memory.has(name) { fail Refusal.not_stored(name) }
  users = image.catalog.users_of(name)
  if not users.is_empty() { fail Refusal.in_use(name, users) }

  var memory = image.memory
  memory.remove(name)
  memory
}

// The bytes that would be free if nothing had this name.
spec fn free_without(memory: Memory, name: Name) -> Int {
  others = memory.entries.filter(entry => entry.name != name)
  memory.size - 12 - others.sum(entry => 20 + entry.block.size)
}

// This takes the image so that its catalog is freed before the new one is built, which is faster.
fn apply(take image: SoundImage, name: Name, wanted: Change) -> Memory {
  spec was = (old image).memory
  claim if succeeds {
    (every entry in was.entries { entry.name == name or result.holds(entry.name, entry.block) })
      and every entry in result.entries { entry.name == name or was.holds(entry.name, entry.block) }
  }

  // A name is only called taken or unknown if it is.
  claim if fails Refusal(:name_taken(_, kind)) {
    was.has(name) and (kind is :piece) == (old image).catalog.pieces.has(name)
  }

  claim if fails Refusal(:not_stored(_)) { not was.has(name) }

  // A change is refused for room only if it needs more than all the free bytes, holes included. For
  // a replacement, the old pattern's bytes count as free.
  claim if fails Refusal(:no_room(_, needed, free)) {
    needed > free and match wanted {
      :add(block) => needed == 20 + block.size and free == was.free()
      :replace(block) => needed == 20 + block.size and free == free_without(was, name)
      :add_piece(plan, _) => needed == 24 + 23 * plan.bands.size and free == was.free()
      :remove => false
    }
  }

  claim if wanted is :add(_) and fails { fails Refusal(:name_taken(_, _) | :no_room(_, _, _)) }

  match wanted {
    :add(block) => add_block(image, name, block)
    :replace(block) => replace_pattern(image, name, block)
    :add_piece(plan, source) => add_piece(image, name, plan, source)
    :remove => remove(image, name)
  }
}

// Works out what the change would make of the image that has these bytes.
pub fn outcome_of(bytes: [u8], name: Name, wanted: Change) -> Outcome {
  // A damaged image is never saved over.
  claim if succeeds { checked_decode(bytes) succeeds }

  // Nor is one ever saved.
  claim if succeeds {
    checked_decode(result.bytes) returns now and identical(now, result.image)
  }

  claim if succeeds {
    result.is_new_name == not checked_decode(bytes).memory.has(name)
  }

  // A change to a sound image is refused only for its name, for lack of room, or for a piece's
  // sake.
  claim if checked_decode(bytes) returns was {
    fails == match wanted {
      :add(block) => was.memory.has(name) or 20 + block.size > was.memory.free()
      :replace(block) => was.catalog.pieces.has(name)
        or 20 + block.size > free_without(was.memory, name)
        or not (blocks.decode(block) returns pattern
          and pieces.can_knit_all(was.catalog.with_pattern(name, pattern)))
      :add_piece(plan, _) => was.memory.has(name)
        or 24 + 23 * plan.bands.size > was.memory.free()
        or not pieces.can_knit(plan, was.catalog)
      :remove => not was.memory.has(name) or not was.catalog.users_of(name).is_empty()
    }
  }

  // The named block is added, replaced or removed, and no other is lost, altered or made up.
  claim if succeeds and images.decode(bytes) returns was {
    images.decode(result.bytes) returns now
      and now.size == was.size
      and match wanted {
        :add(block) => now.holds(name, block) and not was.has(name)
        :replace(block) => now.holds(name, block)
        :add_piece(plan, _) => now.holds(name, piece_blocks.encode(plan)) and not was.has(name)
        :remove => not now.has(name)
      }
      and (every entry in was.entries { entry.name == name or now.holds(entry.name, entry.block) })
      and every entry in now.entries { entry.name == name or was.holds(entry.name, entry.block) }
  }

  loaded = checked_decode(bytes)
  is_new_name = not loaded.memory.has(name)
  (new_bytes, image) = checked_encode(apply(loaded, name, wanted))
  Outcome { bytes: new_bytes, image, is_new_name }
}
