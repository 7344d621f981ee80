// A piece as the machine stores it: just its plan. Its patterns are found by name, since their
// addresses and their places in the directory change.
import ./charts { Width }
import ./memories { Block, Name, name_size }
import ./plans { Band, Ground, Plan, RowCount }

// A pattern's block starts with its width, which is never 0.
const marker: u8 = 0

const header_size = 4
const rows_at = name_size
const needle_at = rows_at + 2
const ground_at = needle_at + 1
const band_size = ground_at + 4

pub data MalformedPiece {}

pub fn is_piece(block: [u8]) -> Bool { block.first() == marker }

// This is the table under "Band" in FORMAT.md.
spec fn is_band(bytes: [u8], band: Band) -> Bool {
  bytes.size == 23
    and bytes.starts_with(band.pattern.bytes)
    and (band.pattern.size == 16 or bytes[band.pattern.size] == 0)
    and big_endian(bytes[16..18]) == band.rows
    and Int(bytes[18]) == (if band.at is some(needle) { Int(needle) } else { 0 })
    and big_endian(bytes[19..23]) == if band.ground is some(symbol) { Int(symbol) } else { 0 }
}

// This is the table under "Piece block".
pub spec fn stores(block: [u8], plan: Plan) -> Bool {
  block.size == 4 + 23 * plan.bands.size
    and block[0] == 0
    and block[1] == plan.width
    and big_endian(block[2..4]) == plan.bands.size
    and every at, band in plan.bands { is_band(block[4 + 23 * at..27 + 23 * at], band) }
}

fn encode_band(band: Band) -> List<u8> {
  claim is_band(result, band)

  var bytes = copy band.pattern.bytes
  bytes.grow_to(name_size, 0)
  bytes.put_be16(u16(band.rows))
  bytes.push(if band.at is some(needle) { u8(needle) } else { 0 })
  bytes.put_be32(if band.ground is some(symbol) { u32(Int(symbol)) } else { 0 })
  bytes
}

pub fn encode(plan: Plan) -> Block {
  claim stores(result, plan)

  var block: List<u8> = [marker, u8(plan.width)]
  block.put_be16(u16(plan.bands.size))
  for position, band in plan.bands {
    invariant block.size == 4 + 23 * position

    block.append(encode_band(band))
  }

  block
}

fn decode_band(bytes: [u8]) -> Band? {
  require bytes.size == band_size
  claim if result is some(band) { is_band(bytes, band) }
  claim every band: Band {
    if is_band(bytes, band) { result == band }
  }

  name = try bytes[..name_size].cut(0).0.utf8()
  needle = bytes[needle_at]
  code_point = bytes.load_be32(ground_at)
  Band {
    pattern: try Name.of(name),
    rows: try RowCount.of(bytes.load_be16(rows_at)),
    at: if needle == 0 { none } else { try Width.of(needle) },
    ground: if code_point == 0 { none } else { try Ground.of(try Char.of(code_point)) },
  }
}

pub fn decode(block: [u8]) -> Plan {
  claim never panics
  claim terminates
  claim if succeeds { stores(block, result) }
  claim every plan: Plan {
    if stores(block, plan) { succeeds and result == plan }
  }

  count = Int(block.be16(2) else fail MalformedPiece {})
  if not is_piece(block) or block.size != header_size + count * band_size { fail MalformedPiece {} }
  width = Width.of(block[1]) else fail MalformedPiece {}

  var bands = List<Band>()
  for position in 0..count {
    invariant bands.size == position
    invariant every at, band in bands { is_band(block[4 + 23 * at..27 + 23 * at], band) }
    invariant every plan: Plan {
      if stores(block, plan) { bands == plan.bands[..position] }
    }

    start = header_size + position * band_size
    bands.push(decode_band(block[start..start + band_size]) else fail MalformedPiece {})
  }

  Plan.of(width, bands) else fail MalformedPiece {}
}

pub proof fn reads_back(plan: Plan) { claim decode(encode(plan)) == plan }
