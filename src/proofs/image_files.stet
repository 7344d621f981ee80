// Why a change that keeps the other blocks, and leaves a sound image, keeps the other pieces.
part of image_files

proof fn same_block_same_meaning(was: Memory, now: Memory, name: Name) {
  require every entry in was.entries { entry.name != name or now.holds(entry.name, entry.block) }
  claim if catalogs.decode(was) returns before and catalogs.decode(now) returns after {
    keeps_name(before, after, name)
  }
}

spec fn keeps_name(before: Catalog, after: Catalog, name: Name) -> Bool {
  (if before.pieces.get(name) is some(plan) { after.pieces.get(name) == plan } else { true })
    and if before.patterns.get(name) is some(was) {
      after.patterns.get(name) is some(now) and identical(was, now)
    } else {
      true
    }
}

// A piece can be knitted both before and after, so none of its bands has the name that came or
// went.
proof fn bands_avoid_changed_name(before: Catalog, after: Catalog, name: Name, piece: Name) {
  require piece != name, not (before.patterns.has(name) and after.patterns.has(name))
  require every other: Name { other == name or keeps_name(before, after, other) }
  require every _, plan in before.pieces { pieces.can_knit(plan, before) }
  require every _, plan in after.pieces { pieces.can_knit(plan, after) }
  claim keeps_piece(before, after, piece)
}
