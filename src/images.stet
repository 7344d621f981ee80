// The memory as the bytes of an image file. FORMAT.md describes them.
import crc
import ./memories { Block, Entry, Memory, MemorySize, Name, directory_end, entry_size, name_size }

const magic: u32 = 0x4b4e5431  // "KNT1"
const checksum_at = 4
const size_at = 8
const count_at = 10

pub table Damage | message: Str {
  not_an_image   | "that file isn't a pattern memory image"
  wrong_size     | "the image is damaged: it isn't the size that its header gives"
  wrong_checksum | "the image is damaged: its checksum is wrong"
  bad_directory  | "the image is damaged: its directory is invalid"
  bad_block      | "the image is damaged: it has a pattern that can't be knitted"
  bad_piece      | "the image is damaged: it has a piece that can't be knitted"
}

fn checksum(image: [u8]) -> u32 { crc.crc32(0, image[size_at..]) }

fn encode_entry(entry: Entry) -> List<u8> {
  // This is the table under "Directory entry" in FORMAT.md.
  claim result
    == entry.name.bytes
      + repeated_byte(0, 16 - entry.name.size)
      + big_endian_bytes(entry.address, 2)
      + big_endian_bytes(entry.block.size, 2)

  var bytes = copy entry.name.bytes
  bytes.grow_to(name_size, 0)
  bytes.put_be16(u16(entry.address))
  bytes.put_be16(u16(entry.block.size))
  bytes
}

// The entry is at this position in the image's directory, and its block is whole at its address.
spec fn is_written(image: [u8], position: Size, entry: Entry) -> Bool {
  image.slice(directory_end(position), directory_end(position) + entry_size) == encode_entry(entry)
    and image.slice(entry.address, entry.end()) == entry.block
}

// This is the table under "Header" in FORMAT.md.
spec fn has_header(image: [u8], entry_count: Int) -> Bool {
  12 <= image.size <= 65_535
    and image[..4] == "KNT1".bytes
    and big_endian(image[4..8]) == crc.crc32(0, image[8..])
    and big_endian(image[8..10]) == image.size
    and big_endian(image[10..12]) == entry_count
}

spec fn is_image_of(image: [u8], memory: Memory) -> Bool {
  image.size == memory.size
    and has_header(image, memory.entries.size)
    and every position, entry in memory.entries { is_written(image, position, entry) }
}

spec fn is_in_block(entries: [Entry], at: Int) -> Bool {
  any entry in entries { entry.address <= at < entry.end() }
}

pub fn encode(memory: Memory) -> List<u8> {
  claim is_image_of(result, memory)

  // Free space is written as zeros, so nothing is left of a block that was removed.
  claim every at in directory_end(memory.entries.size)..memory.size {
    is_in_block(memory.entries, at) or result[at] == 0
  }

  var image = List.filled(memory.size, u8(0))
  for position, entry in memory.entries {
    invariant every done in 0..position { is_written(image, done, memory.entries[done]) }

    image[directory_end(position)..directory_end(position + 1)].copy_from(encode_entry(entry))
    image[entry.address..entry.end()].copy_from(entry.block)
  }

  image.store_be32(0, magic)
  image.store_be16(size_at, u16(memory.size))
  image.store_be16(count_at, u16(memory.entries.size))
  image.store_be32(checksum_at, checksum(image))
  image
}

// The directory lists the entry at this position. Unlike `is_written`, this allows any bytes after
// the zero that ends a name.
spec fn is_listed(image: [u8], position: Size, entry: Entry) -> Bool {
  image.slice(12 + 20 * position, 32 + 20 * position) is some(bytes)
    and bytes.starts_with(entry.name.bytes)
    and (entry.name.size == 16 or bytes[entry.name.size] == 0)
    and big_endian(bytes[16..18]) == entry.address
    and big_endian(bytes[18..20]) == entry.block.size
    and image.slice(entry.address, entry.end()) == entry.block
}

fn decode_entry(image: [u8], position: Size) -> Entry? {
  claim if result is some(entry) { is_listed(image, position, entry) }
  claim every entry: Entry {
    if entry.end() <= memories.max_size and is_written(image, position, entry) { result == entry }
  }

  bytes = try image.slice(directory_end(position), directory_end(position + 1))
  name = try bytes[..name_size].cut(0).0.utf8()
  address = Int(bytes.load_be16(name_size))
  block = try image.slice(address, address + bytes.load_be16(name_size + 2))
  Entry { name: try Name.of(name), address, block: try Block.of(block) }
}

pub fn decode(image: [u8]) -> Memory {
  claim never panics
  claim terminates
  claim if succeeds {
    result.size == image.size and has_header(image, result.entries.size)
  }

  // A bad directory is never patched up: each entry is just what the image says it is.
  claim if succeeds {
    every position, entry in result.entries { is_listed(image, position, entry) }
  }

  claim every memory: Memory {
    if is_image_of(image, memory) { succeeds and result == memory }
  }

  if image.be32(0) != magic { fail Damage.not_an_image }
  size = MemorySize.of(image.size) else fail Damage.wrong_size
  if image.load_be16(size_at) != size { fail Damage.wrong_size }
  if image.load_be32(checksum_at) != checksum(image) { fail Damage.wrong_checksum }

  var entries = List<Entry>()
  for position in 0..Int(image.load_be16(count_at)) {
    invariant every memory: Memory {
      if is_image_of(image, memory) { entries == memory.entries[..position] }
    }

    entries.push(decode_entry(image, position) else fail Damage.bad_directory)
  }

  Memory.of(size, entries) else fail Damage.bad_directory
}

pub proof fn reads_back(memory: Memory) { claim decode(encode(memory)) == memory }

// The first bytes alone don't settle this, since they could also begin a row of a chart.
pub fn is_image(contents: [u8]) -> Bool {
  _ = decode(contents) catch _ { return false }
  true
}
