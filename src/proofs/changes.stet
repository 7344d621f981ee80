// What a change means for the image's other patterns and pieces, and then the lemmas that show why.
part of changes

spec fn keeps_name(before: Catalog, after: Catalog, name: Name) -> Bool {
  (if before.pieces.get(name) is some(plan) { after.pieces.get(name) == plan } else { true })
    and if before.patterns.get(name) is some(was) {
      after.patterns.get(name) is some(now) and identical(was, now)
    } else {
      true
    }
}

// The piece has the same plan, and each of its bands has the same pattern.
spec fn keeps_piece(before: Catalog, after: Catalog, piece: Name) -> Bool {
  plan = before.pieces.get(piece) else return true
  after.pieces.get(piece) == plan and every band in plan.bands {
    before.patterns.get(band.pattern) is some(was)
      and after.patterns.get(band.pattern) is some(now)
      and identical(was, now)
  }
}

spec fn is_user(catalog: Catalog, piece: Name, pattern: Name) -> Bool {
  catalog.pieces.get(piece) is some(plan) and any band in plan.bands { band.pattern == pattern }
}

// Whatever else is added, replaced, removed or gathered, a piece is knitted from just what it was
// before, unless one of its own patterns is replaced.
pub proof fn pieces_outlast_changes(bytes: [u8], name: Name, wanted: Change, piece: Name) {
  require piece != name
  claim if outcome_of(bytes, name, wanted) returns saved
      and checked_decode(bytes) returns was
      and checked_decode(saved.bytes) returns now {
    keeps_piece(was.catalog, now.catalog, piece)
      or (wanted is :replace(_) and is_user(was.catalog, piece, name))
  }

  if outcome_of(bytes, name, wanted) returns saved
      and checked_decode(bytes) returns was
      and checked_decode(saved.bytes) returns now {
    // Only a replacement swaps one block for another under the same name.
    prove wanted is :replace(_) or not (was.memory.has(name) and now.memory.has(name))
    prove every other: Name {
      if other != name { keeps_name(was.catalog, now.catalog, other) }
    } by {
      same_block_same_meaning(was, now, other)
    }

    if wanted is not :replace(_) {
      bands_avoid_changed_name(was.catalog, now.catalog, name, piece)
    }
  }
}

// After a replacement, the name has just the customer's chart. Every other pattern is as it was,
// and every piece has the same plan and can still be knitted.
pub proof fn replaces_just_one_pattern(bytes: [u8], name: Name, text: Str, other: Name) {
  claim if charts.parse(text) returns chart
      and blocks.encode(chart) returns block
      and outcome_of(bytes, name, :replace(block)) returns saved
      and checked_decode(bytes) returns was
      and checked_decode(saved.bytes) returns now {
    now.catalog.patterns.get(name) is some(pattern)
      and identical(pattern.chart, chart)
      and (other == name or keeps_name(was.catalog, now.catalog, other))
      and now.catalog.pieces.get(other) == was.catalog.pieces.get(other)
      and pieces.can_knit_all(now.catalog)
  }

  if charts.parse(text) returns chart
      and blocks.encode(chart) returns block
      and outcome_of(bytes, name, :replace(block)) returns saved
      and checked_decode(bytes) returns was
      and checked_decode(saved.bytes) returns now {
    blocks.reads_back(text)
    if other != name {
      same_block_same_meaning(was, now, other)
      same_block_same_meaning(now, was, other)
    }
  }
}

proof fn same_block_same_meaning(was: SoundImage, now: SoundImage, name: Name) {
  require every entry in was.memory.entries {
    entry.name != name or now.memory.holds(entry.name, entry.block)
  }

  claim keeps_name(was.catalog, now.catalog, name)
}

// A piece can be knitted both before and after, so none of its bands has the name that came or
// went.
proof fn bands_avoid_changed_name(before: Catalog, after: Catalog, name: Name, piece: Name) {
  require piece != name, not (before.patterns.has(name) and after.patterns.has(name))
  require every other: Name { other == name or keeps_name(before, after, other) }
  require every _, plan in before.pieces { pieces.can_knit(plan, before) }
  require every _, plan in after.pieces { pieces.can_knit(plan, after) }
  claim keeps_piece(before, after, piece)
}
