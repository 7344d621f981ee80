// Where things go in the machine's memory. Each pattern or piece is one block of bytes. The
// directory grows up from the header, and the blocks grow down from the far end. A removal leaves a
// hole, until an addition needs the space.

pub const header_size = 12
pub const name_size = 16
pub const entry_size = name_size + 4
pub const max_size = 65_535

pub type MemorySize = Int where header_size <= it <= max_size

const name_letters = ascii_set_where(c => c is 'a'..='z' | 'A'..='Z' | '0'..='9' | '-' | '_' | '.')

pub type Name = Text
  where 1 <= it.size <= name_size and it.bytes.all(c => name_letters.has(c)),
    "has to be 1 to 16 of A-Z, a-z, 0-9, '-', '_' and '.'"

pub type Block = List<u8> where it.size > 0

pub data Entry { name: Name, address: Size, block: Block }

pub fn Entry.end(self) -> Int { @address + @block.size }

pub fn directory_end(entry_count: Size) -> Int { header_size + entry_count * entry_size }

// The entries run from the highest address to the lowest.
pub type Memory { pub readonly size: MemorySize, pub readonly entries: List<Entry> }
  // No block shares a byte with the directory, or runs off the end.
  claim every entry in @entries {
    directory_end(@entries.size) <= entry.address and entry.end() <= @size
  }

  // No two blocks share a byte or a name.
  claim every lower in 0..@entries.size {
    every upper in 0..lower {
      @entries[lower].end() <= @entries[upper].address
        and @entries[lower].name != @entries[upper].name
    }
  }

pub data NoRoom { needed: Int, free: Int }

pub fn Memory.new(size: MemorySize) -> Memory { Memory { size, entries: [] } }

// Returns none unless the entries are laid out by the rules above.
pub fn Memory.of(size: MemorySize, take entries: List<Entry>) -> Memory? {
  is_inside =
    entries.all(entry => directory_end(entries.size) <= entry.address and entry.end() <= size)
  is_apart = every lower in 0..entries.size {
    every upper in 0..lower {
      entries[lower].end() <= entries[upper].address and entries[lower].name != entries[upper].name
    }
  }

  if is_inside and is_apart { Memory { size, entries } } else { none }
}

spec fn block_bytes(entries: [Entry]) -> Int { entries.sum(entry => entry.block.size) }

// This counts the holes too.
pub fn Memory.free(self) -> Int {
  claim result == @size - header_size - @entries.sum(entry => entry_size + entry.block.size)

  @size - directory_end(@entries.size) - @entries.sum(entry => entry.block.size)
}

pub spec fn Memory.holds(self, name: Name, block: [u8]) -> Bool {
  any entry in @entries { entry.name == name and entry.block == block }
}

pub fn Memory.has(self, name: Name) -> Bool { @entries.any(entry => entry.name == name) }

// The address at which a block would end if its entry went at this position in the directory.
fn Memory.ceiling(self, position: Size) -> Int {
  require position <= @entries.size

  if position == 0 { @size } else { @entries[position - 1].address }
}

// Finds the highest gap that a block fits as things are, and returns its position in the directory.
fn Memory.find_gap(self, block_size: Size) -> Size? {
  count = @entries.size
  middle = @ceiling(count) - directory_end(count + 1)

  // A hole is no use if the directory has no room to grow.
  if middle < 0 { return none }

  for position, entry in @entries {
    if @ceiling(position) - entry.end() >= block_size { return position }
  }

  if middle >= block_size { count } else { none }
}

// Slides every block to the far end, so that the free space is in one piece.
fn Memory.gather(edit self) {
  claim @size == old @size and @entries.size == (old @entries).size
  claim every at, entry in old @entries {
    @entries[at].name == entry.name and @entries[at].block == entry.block
  }

  claim @ceiling(@entries.size) == @size - block_bytes(old @entries)

  var moved = List<Entry>(), address: Int = @size
  for at, entry in @entries {
    invariant moved.size == at and address == @size - block_bytes(@entries[..at])
    invariant @ceiling(at) <= address <= @size
    invariant every done in moved { address <= done.address and done.end() <= @size }

    address -= entry.block.size
    moved.push(Entry { ..entry, address })
  }

  @entries = moved
}

pub fn Memory.add(edit self, name: Name, block: Block) {
  proved require not @has(name)
  claim fails == (entry_size + block.size > (old self).free())
  claim if fails NoRoom { needed, free } {
    needed == entry_size + block.size and free == (old self).free()
  }

  claim if fails { identical(self, old self) }
  claim if succeeds {
    @holds(name, block) and @entries.size == (old @entries).size + 1
  }

  claim every entry in old @entries { @holds(entry.name, entry.block) }
  claim @size == old @size

  needed = entry_size + block.size
  if needed > @free() { fail NoRoom { needed, free: @free() } }

  gap = @find_gap(block.size)
  if gap is none { @gather() }
  position = gap else @entries.size
  @entries.insert(position, Entry { name, address: @ceiling(position) - block.size, block })
}

pub fn Memory.remove(edit self, name: Name) {
  claim @entries == (old @entries).filter(entry => entry.name != name)
  claim @size == old @size

  @entries.retain(entry => entry.name != name)
}
