// Images on disk. Every change is saved whole or not at all, and runs take turns.
part proofs/image_files

import io
import ./blocks
import ./catalogs { Catalog }
import ./charts
import ./images
import ./memories { Block, Memory, MemorySize, Name }
import ./piece_blocks
import ./pieces { BrokenPiece }
import ./plans { Plan }

// One malformed block makes the whole image suspect, whichever pattern was asked for.
pub fn checked_decode(image: [u8]) -> Memory {
  claim if succeeds {
    result == images.decode(image) and every entry in result.entries {
      piece_blocks.is_piece(entry.block) or blocks.decode(entry.block) succeeds
    }
  }

  claim if succeeds {
    catalogs.decode(result) returns stored
      and every _, plan in stored.pieces { pieces.can_knit(plan, stored) }
  }

  memory = images.decode(image)
  catalog = catalogs.decode(memory)
  for _, plan in catalog.pieces {
    _ = pieces.check(plan, catalog) catch _ { fail images.Damage.bad_piece }
  }

  memory
}

fn checked_encode(memory: Memory) -> List<u8> {
  claim result == images.encode(memory) and checked_decode(result) == memory

  image = images.encode(memory)
  reads_back = (checked_decode(image) == memory) catch _ { false }
  if not reads_back { panic("the new image doesn't read back, so it wasn't saved") }
  image
}

// A save failed, but perhaps not until the new image had taken its place.
pub data MaybeSaved { cause: io.Error }

// io promises that a save that fails for any other reason has done nothing.
fn may_have_saved(error: io.Error) -> Bool { error.reason is :other }

pub fn create(path: Path, size: MemorySize) {
  claim never uses files except [io.exists, io.save_new]

  // The save looks too, but an error there couldn't be told from one that came after the change.
  if io.exists(path) { fail io.error(path, :exists) }

  io.save_new(path, checked_encode(Memory(size))) catch cause {
    if may_have_saved(cause) { fail MaybeSaved { cause } }
    fail cause
  }
}

pub fn load(path: Path) -> Memory {
  claim if succeeds {
    any io.read(from, _) returned image { from == path and checked_decode(image) == result }
  }

  checked_decode(io.read(path, max_bytes: memories.max_size))
}

pub type Change = add(Block) | replace(Block) | add_piece(Plan) | remove

// The image after a change, what it holds, and whether the change's name was free before.
pub type Outcome { image: List<u8>, pub readonly memory: Memory, pub readonly is_new_name: Bool }
  claim catalogs.decode(@memory) succeeds

pub type Irreplaceable = is_piece | would_break(List<BrokenPiece>)

// The block takes the place of the pattern with this name, if there is one.
fn replace_pattern(edit memory: Memory, name: Name, block: Block) {
  catalog = catalogs.decode(memory)
  if catalog.pieces.has(name) { fail Irreplaceable.is_piece }
  if memory.has(name) { memory.remove(name) }
  memory.add(name, block)

  // One piece that can't be knitted would spoil the whole image.
  broken = pieces.find_broken(catalog.with_pattern(name, blocks.decode(block)))
  if not broken.is_empty() { fail Irreplaceable.would_break(broken) }
}

fn apply(edit memory: Memory, name: Name, wanted: Change) {
  claim every entry in old memory.entries {
    entry.name == name or memory.holds(entry.name, entry.block)
  }

  claim every entry in memory.entries {
    entry.name == name or (old memory).holds(entry.name, entry.block)
  }

  // A piece is refused for room only if it needs more than all the free bytes, holes included.
  claim if wanted is :add_piece(plan) and fails memories.Refusal(:no_room(needed, free)) {
    needed == 24 + 23 * plan.bands.size and free == (old memory).free() and needed > free
  }

  // So is a replacement, and the old pattern's bytes count as free.
  claim if wanted is :replace(block) and fails memories.Refusal(:no_room(needed, free)) {
    needed == 20 + block.size and free == free_without(old memory, name) and needed > free
  }

  match wanted {
    :add(block) => memory.add(name, block)
    :replace(block) => replace_pattern(edit memory, name, block)
    :add_piece(plan) => {
      _ = pieces.check(plan, catalogs.decode(memory))
      memory.add(name, piece_blocks.encode(plan))
    }
    :remove => {
      users = catalogs.decode(memory).users_of(name)
      if not users.is_empty() { fail memories.Refusal.in_use(users) }
      memory.remove(name)
    }
  }
}

// The bytes that would be free if nothing had this name.
spec fn free_without(memory: Memory, name: Name) -> Int {
  others = memory.entries.filter(entry => entry.name != name)
  memory.size - 12 - others.sum(entry => 20 + entry.block.size)
}

fn changed(image: [u8], name: Name, wanted: Change) -> Outcome {
  // A damaged image is never saved over.
  claim if succeeds { checked_decode(image) succeeds }

  // Nor is one ever saved.
  claim if succeeds {
    checked_decode(result.image) returns now and now == result.memory
  }

  claim if succeeds { result.is_new_name == not checked_decode(image).has(name) }

  // A change to a sound image is refused only for its name, for lack of room, or for a piece's
  // sake.
  claim if checked_decode(image) returns was {
    fails == match wanted {
      :add(block) => was.has(name) or 20 + block.size > was.free()
      :replace(block) => catalogs.decode(was).pieces.has(name)
        or 20 + block.size > free_without(was, name)
        or not (blocks.decode(block) returns pattern
          and pieces.can_knit_all(catalogs.decode(was).with_pattern(name, pattern)))
      :add_piece(plan) => was.has(name)
        or 24 + 23 * plan.bands.size > was.free()
        or not pieces.can_knit(plan, catalogs.decode(was))
      :remove => not was.has(name) or not catalogs.decode(was).users_of(name).is_empty()
    }
  }

  // The named pattern is added, replaced or removed, and no other is lost, altered or made up.
  claim if succeeds and images.decode(image) returns was {
    images.decode(result.image) returns now
      and now.size == was.size
      and match wanted {
        :add(block) => now.holds(name, block) and not was.has(name)
        :replace(block) => now.holds(name, block)
        :add_piece(plan) => now.holds(name, piece_blocks.encode(plan)) and not was.has(name)
        :remove => not now.has(name)
      }
      and (every entry in was.entries { entry.name == name or now.holds(entry.name, entry.block) })
      and every entry in now.entries { entry.name == name or was.holds(entry.name, entry.block) }
  }

  var memory = checked_decode(image)
  is_new_name = not memory.has(name)
  apply(edit memory, name, wanted)
  Outcome { image: checked_encode(memory), memory, is_new_name }
}

// The piece has the same plan, and each of its bands has the same pattern.
spec fn keeps_piece(before: Catalog, after: Catalog, piece: Name) -> Bool {
  plan = before.pieces.get(piece) else return true
  after.pieces.get(piece) == plan and every band in plan.bands {
    before.patterns.get(band.pattern) is some(was)
      and after.patterns.get(band.pattern) is some(now)
      and identical(was, now)
  }
}

spec fn is_user(catalog: Catalog, piece: Name, pattern: Name) -> Bool {
  catalog.pieces.get(piece) is some(plan) and any band in plan.bands { band.pattern == pattern }
}

// Whatever else is added, replaced, removed or gathered, a piece is knitted from just what it was
// before, unless one of its own patterns is replaced.
pub proof fn pieces_outlast_changes(image: [u8], name: Name, wanted: Change, piece: Name) {
  require piece != name
  claim if changed(image, name, wanted) returns saved
      and checked_decode(image) returns was
      and checked_decode(saved.image) returns now
      and catalogs.decode(was) returns before
      and catalogs.decode(now) returns after {
    keeps_piece(before, after, piece) or (wanted is :replace(_) and is_user(before, piece, name))
  }

  if changed(image, name, wanted) returns saved
      and checked_decode(image) returns was
      and checked_decode(saved.image) returns now
      and catalogs.decode(was) returns before
      and catalogs.decode(now) returns after {
    // Only a replacement swaps one block for another under the same name.
    prove wanted is :replace(_) or not (was.has(name) and now.has(name))
    prove every other: Name {
      if other != name { keeps_name(before, after, other) }
    } by {
      same_block_same_meaning(was, now, other)
    }

    if wanted is not :replace(_) { bands_avoid_changed_name(before, after, name, piece) }
  }
}

// After a replacement, the name has just the customer's chart. Every other pattern is as it was,
// and every piece has the same plan and can still be knitted.
pub proof fn replaces_just_one_pattern(image: [u8], name: Name, text: Str, other: Name) {
  claim if charts.parse(text) returns chart
      and blocks.encode(chart) returns block
      and changed(image, name, :replace(block)) returns saved
      and checked_decode(image) returns was
      and checked_decode(saved.image) returns now
      and catalogs.decode(was) returns before
      and catalogs.decode(now) returns after {
    after.patterns.get(name) is some(pattern)
      and identical(pattern.chart, chart)
      and (other == name or keeps_name(before, after, other))
      and after.pieces.get(other) == before.pieces.get(other)
      and pieces.can_knit_all(after)
  }

  if charts.parse(text) returns chart
      and blocks.encode(chart) returns block
      and changed(image, name, :replace(block)) returns saved
      and checked_decode(image) returns was
      and checked_decode(saved.image) returns now {
    blocks.reads_back(text)
    if other != name {
      same_block_same_meaning(was, now, other)
      same_block_same_meaning(now, was, other)
    }
  }
}

// If the change is refused, the file is left as it was.
pub fn change(path: Path, name: Name, wanted: Change) -> Outcome {
  claim never uses files except [io.update]

  var latest: Outcome? = none
  io.update(path, max_bytes: memories.max_size, contents => {
    claim if succeeds {
      contents is some(image)
        and changed(image, name, wanted) returns saved
        and result == saved.image
    }

    outcome = changed(contents else fail io.error(path, :missing), name, wanted)
    latest = outcome
    outcome.image
  }) catch io.Error(cause) {
    if latest is not none and may_have_saved(cause) { fail MaybeSaved { cause } }
    fail cause
  }

  latest else panic("an update only succeeds once it has something to save")
}
