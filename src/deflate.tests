import random
import cursor/low_bits { Reader }

// From the tables in RFC 1951, section 3.2.5.
const length_bases = [
  3, 4, 5, 6, 7, 8, 9, 10, 11, 13, 15, 17, 19, 23, 27, 31, 35, 43, 51, 59, 67, 83, 99, 115, 131,
  163, 195, 227, 259,
]

const distance_bases = [
  1, 2, 3, 4, 5, 7, 9, 13, 17, 25, 33, 49, 65, 97, 129, 193, 257, 385, 513, 769, 1025, 1537, 2049,
  3073, 4097, 6145, 8193, 12_289, 16_385, 24_577, 32_769,
]

fn read_code(edit bits: Reader, width: Int) -> Int {
  var code = 0
  for _ in 0..width { code = 2 * code + bits.unsigned(1) }
  code
}

fn read_symbol(edit bits: Reader) -> Int {
  short = read_code(edit bits, 7)
  if short < 24 { return 256 + short }
  medium = 2 * short + bits.unsigned(1)
  if medium < 192 { return medium - 48 }
  if medium < 200 { return 280 + medium - 192 }
  144 + 2 * medium + bits.unsigned(1) - 400
}

fn read_amount(edit bits: Reader, bases: [Int], code: Int) -> Int {
  bases[code] + bits.unsigned(u64(bases[code + 1] - bases[code]).trailing_zeros())
}

fn decompress(compressed: [u8]) -> List<u8> {
  var bits = low_bits.reader(compressed[2..]), bytes = List<u8>()
  bits.skip(3)
  loop {
    symbol = read_symbol(edit bits)
    if symbol == 256 { return bytes }
    if symbol < 256 {
      bytes.push(u8(symbol))
      continue
    }

    length = if symbol == 285 { 258 } else { read_amount(edit bits, length_bases, symbol - 257) }
    code = read_code(edit bits, 5)
    distance = read_amount(edit bits, distance_bases, code)
    for _ in 0..length { bytes.push(bytes[bytes.size - distance]) }
  }
}

expect compress([]) == [0x78, 0x01, 0x03, 0x00, 0, 0, 0, 1]
expect adler32("Wikipedia") == 0x11e6_0398

test "a plain decompressor gets the bytes back" (runs: List<(u8, u8)>) {
  bytes = runs.flat_map(((byte, count)) => List.filled(count, byte))
  expect decompress(compress(bytes)) == bytes
}

test "so it does at the limits of length and distance" {
  var rng = random.new(1)
  word = rng.bytes(each(4, 11, 257, 258, 259))
  bytes = word + List.filled(each(300, 32_768, 32_769) - word.size, u8(0)) + word
  expect decompress(compress(bytes)) == bytes
  expect compress(bytes).size < 1000
}
