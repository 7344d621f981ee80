// All that an image stores, unpacked and looked up by name.
import ./blocks
import ./memories { Entry, Memory, Name }
import ./passes { Fabric }
import ./piece_blocks
import ./plans { Plan }

// The pieces stay as plans, since a small image can hold hundreds of millions of their stitches.
pub data Catalog { patterns: Map<Name, Fabric>, pieces: Map<Name, Plan> }

// The name stands for just what its own block holds.
spec fn is_unpacked(entry: Entry, catalog: Catalog) -> Bool {
  if piece_blocks.is_piece(entry.block) {
    piece_blocks.decode(entry.block) returns plan
      and catalog.pieces.get(entry.name) == plan
      and not catalog.patterns.has(entry.name)
  } else {
    blocks.decode(entry.block) returns stored
      and catalog.patterns.get(entry.name) is some(pattern)
      and identical(pattern, stored)
      and not catalog.pieces.has(entry.name)
  }
}

pub spec fn is_catalog_of(catalog: Catalog, memory: Memory) -> Bool {
  (every entry in memory.entries { is_unpacked(entry, catalog) }) and every name: Name {
    memory.has(name) == (catalog.patterns.has(name) or catalog.pieces.has(name))
  }
}

pub fn decode(memory: Memory) -> Catalog {
  claim succeeds == every entry in memory.entries {
    if piece_blocks.is_piece(entry.block) {
      piece_blocks.decode(entry.block) succeeds
    } else {
      blocks.decode(entry.block) succeeds
    }
  }

  claim if succeeds { is_catalog_of(result, memory) }

  var patterns = Map<Name, Fabric>(), pieces = Map<Name, Plan>()
  for at, entry in memory.entries {
    invariant every name: Name {
      memory.entries[..at].any(done => done.name == name)
        == (patterns.has(name) or pieces.has(name))
    }

    invariant every done in memory.entries[..at] {
      if piece_blocks.is_piece(done.block) {
        pieces.get(done.name) == piece_blocks.decode(done.block) and not patterns.has(done.name)
      } else {
        patterns.get(done.name) is some(pattern)
          and identical(pattern, blocks.decode(done.block))
          and not pieces.has(done.name)
      }
    }

    if piece_blocks.is_piece(entry.block) {
      pieces[entry.name] = piece_blocks.decode(entry.block)
    } else {
      patterns[entry.name] = blocks.decode(entry.block)
    }
  }

  Catalog { patterns, pieces }
}

pub type Kind = pattern | piece

pub fn Catalog.kind_of(self, name: Name) -> Kind? {
  if @pieces.has(name) { :piece } else if @patterns.has(name) { :pattern } else { none }
}

// Returns the pieces that use the pattern, in the directory's order.
pub fn Catalog.users_of(self, pattern: Name) -> List<Name> {
  claim every name: Name {
    result.has(name)
      == (@pieces.get(name) is some(plan) and any band in plan.bands { band.pattern == pattern })
  }

  @pieces.keys().filter(name => @pieces[name].bands.any(band => band.pattern == pattern))
}

pub fn Catalog.with_pattern(take self, name: Name, take pattern: Fabric) -> Catalog {
  claim identical(result.pieces, old @pieces)
  claim identical(result.patterns.get(name), some(old pattern))
  claim every other: Name {
    other == name or identical(result.patterns.get(other), (old @patterns).get(other))
  }

  @patterns[name] = pattern
  self
}
