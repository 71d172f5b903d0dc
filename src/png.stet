// Writes square pictures as a PNG, which is animated if there's more than one. A viewer that can't
// animate it shows the first.
import crc
import ./deflate

// Each picture is shown for `delay_numerator / delay_denominator` seconds.
pub data Layout { size: u32, picture_count: u32, delay_numerator: u16, delay_denominator: u16 }

// `pixels` has three bytes for each, in rows from the top.
pub fn compress(pixels: [u8], size: Size) -> List<u8> {
  require size > 0, pixels.size == 3 * size * size

  var rows = List<u8>()
  rows.reserve(pixels.size + size)
  for row in pixels.chunks(3 * size) {
    rows.push(0)  // The row has no filter.
    rows.extend(row)
  }

  deflate.compress(rows)
}

pub fn Layout.opening(self) -> List<u8> {
  var bytes: List<u8> = [0x89, 'P', 'N', 'G', '\r', '\n', 0x1a, '\n']
  rgb_in_8_bits: [u8; 5] = [8, 2, 0, 0, 0]
  put_chunk(edit bytes, "IHDR", concat([@size.be_bytes(), @size.be_bytes(), rgb_in_8_bits]))
  if @picture_count > 1 {
    loops_forever = u32(0)
    put_chunk(edit bytes, "acTL", concat([@picture_count.be_bytes(), loops_forever.be_bytes()]))
  }

  bytes
}

// An animation's chunks are numbered in one sequence. The first picture has only one of them,
// because its pixels are in the ordinary IDAT.
pub fn Layout.picture(self, index: u32, compressed: [u8]) -> List<u8> {
  var bytes = List<u8>()
  if index == 0 {
    if @picture_count > 1 { put_chunk(edit bytes, "fcTL", @control(0)) }
    put_chunk(edit bytes, "IDAT", compressed)
  } else {
    put_chunk(edit bytes, "fcTL", @control(2 * index - 1))
    put_chunk(edit bytes, "fdAT", concat([(2 * index).be_bytes(), compressed]))
  }

  bytes
}

pub fn ending() -> List<u8> {
  var bytes = List<u8>()
  put_chunk(edit bytes, "IEND", [])
  bytes
}

fn Layout.control(self, sequence_number: u32) -> List<u8> {
  var body = List<u8>()
  for number in [sequence_number, @size, @size, 0, 0] { body.put_be32(number) }
  body.put_be16(@delay_numerator)
  body.put_be16(@delay_denominator)
  body.grow_by(2, 0)  // The picture replaces the one before it.
  body
}

fn put_chunk(edit bytes: List<u8>, kind: Str, body: [u8]) {
  bytes.put_be32(u32(body.size))
  bytes.extend(kind)
  bytes.extend(body)
  bytes.put_be32(crc.crc32(crc.crc32(0, kind), body))
}
