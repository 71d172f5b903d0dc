// A small zlib compressor (RFC 1950 and 1951) for previews, which are mostly black. It writes one
// block with the fixed codes, and tries one earlier place for each match.
import cursor/low_bits { Writer }

const min_match = 4
const max_match = 258
const max_distance = 32_768
const end_of_block = 256
const hash_bits = 14

pub fn compress(bytes: [u8]) -> List<u8> {
  var bits = Writer.append_to([0x78, 0x01])
  bits.put(0b011, 3)  // This is the last block, and it has fixed codes.

  var last_seen = List.filled(1 << hash_bits, 0), at = 0
  while at + min_match <= bytes.size {
    slot = (bytes.load_le32(at) *% 0x9e37_79b1) >> (32 - hash_bits)
    earlier = replace(edit last_seen[slot], at)
    length = if 0 < at - earlier <= max_distance { match_length(bytes, earlier, at) } else { 0 }
    if length >= min_match {
      put_length(edit bits, length)
      put_distance(edit bits, at - earlier)
      at += length
    } else {
      put_symbol(edit bits, bytes[at])
      at += 1
    }
  }

  for byte in bytes[at..] { put_symbol(edit bits, byte) }
  put_symbol(edit bits, end_of_block)

  var compressed = bits.finish()
  compressed.put_be32(adler32(bytes))
  compressed
}

fn match_length(bytes: [u8], earlier: Int, at: Int) -> Int {
  limit = min(max_match, bytes.size - at)
  var length = 0
  while length + 8 <= limit and bytes.load_le64(earlier + length) == bytes.load_le64(at + length) {
    length += 8
  }

  while length < limit and bytes[earlier + length] == bytes[at + length] { length += 1 }
  length
}

// There are four symbols for each doubling of the length.
fn put_length(edit bits: Writer, length: Int) {
  if length == max_match { return put_symbol(edit bits, 285) }
  excess = length - 3
  extra_bits = max(u64(excess).bit_width() - 3, 0)
  put_symbol(edit bits, 257 + 4 * extra_bits + (excess >> extra_bits))
  bits.put(excess % (1 << extra_bits), extra_bits)
}

// There are two codes for each doubling of the distance.
fn put_distance(edit bits: Writer, distance: Int) {
  excess = distance - 1
  extra_bits = max(u64(excess).bit_width() - 2, 0)
  put_code(edit bits, 2 * extra_bits + (excess >> extra_bits), 5)
  bits.put(excess % (1 << extra_bits), extra_bits)
}

fn put_symbol(edit bits: Writer, symbol: Int) {
  match symbol {
    0..=143 => put_code(edit bits, 0x30 + symbol, 8)
    144..=255 => put_code(edit bits, 0x190 + symbol - 144, 9)
    256..=279 => put_code(edit bits, symbol - 256, 7)
    else => put_code(edit bits, 0xc0 + symbol - 280, 8)
  }
}

// Unlike a number, a code is written with its highest bit first.
inline fn put_code(edit bits: Writer, code: Int, width: Int) {
  var reversed = 0
  for bit in 0..width { reversed = 2 * reversed + ((code >> bit) & 1) }
  bits.put(reversed, width)
}

fn adler32(bytes: [u8]) -> u32 {
  var low = 1, high = 0
  for chunk in bytes.chunks(65_536) {
    for byte in chunk {
      low += byte
      high += low
    }

    (low, high) = (low % 65_521, high % 65_521)
  }

  u32((high << 16) + low)
}
