import codec

// Each chunk's kind, and the number that it begins with.
fn chunks_of_file(picture_count: u32) -> Text {
  layout = Layout { size: 1, picture_count, delay_numerator: 1, delay_denominator: 30 }
  var file = layout.opening(), at = 8, chunks = List<Text>()
  for index in 0..picture_count { file.append(layout.picture(index, [0, 0, 0, 9])) }
  while at < file.size {
    chunks.push("{file[at + 4..at + 8].utf8_lossy()} {file.load_be32(at + 8)}")
    at += 12 + file.load_be32(at)
  }

  chunks.join(", ")
}

expect chunks_of_file(1) == "IHDR 1, IDAT 9"
expect chunks_of_file(3) == "IHDR 1, acTL 3, fcTL 0, IDAT 9, fcTL 1, fdAT 2, fcTL 3, fdAT 4"
expect codec.hex(ending()) == "0000000049454e44ae426082"
expect compress([1, 2, 3], 1) == deflate.compress([0, 1, 2, 3])
