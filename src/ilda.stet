// Packs frames in the ILDA image data transfer format, which laser software reads. This is its
// format 5, for flat pictures in true color. Numbers are big-endian.
//
// Each frame has a header of 32 bytes, and then a record of 8 for each point. A header with no
// records ends the stream.
//
//   header   "ILDA", 3 zeros, the format, 8 bytes of name, 8 of company, 2 each for the count of
//            records, the frame's number and the count of frames, the projector, and a zero
//   record   2 bytes each for x and y, the status, blue, green and red
import ./interlock { Frame }
import ./samples { Sample, dark }

const header_size = 32
const record_size = 8
const true_color_2d: u8 = 5
const last_point_bit: u8 = 0x80
const blanking_bit: u8 = 0x40

pub fn pack(frame: Frame, number: u16, frame_count: u16) -> List<u8> {
  require 1 <= frame.samples.size <= 65_535

  // The stream has just the samples that the interlock passed.
  claim result.size == header_size + record_size * frame.samples.size
  claim every at in 0..frame.samples.size {
    has_record(result, header_size + record_size * at, frame.samples[at])
  }

  var bytes = header(u16(frame.samples.size), number, frame_count)
  for at, sample in frame.samples { bytes.extend(record(sample, at == frame.samples.size - 1)) }
  bytes
}

pub fn ending(frame_count: u16) -> List<u8> { header(0, 0, frame_count) }

// Whether a reader would find this sample at an offset.
pub spec fn has_record(bytes: [u8], at: Int, sample: Sample) -> Bool {
  0 <= at <= bytes.size - record_size
    and signed(bytes[at], bytes[at + 1]) == sample.aim.x
    and signed(bytes[at + 2], bytes[at + 3]) == sample.aim.y
    and (bytes[at + 4] / 64 % 2 == 1) == (sample.color == dark)
    and bytes[at + 5] == sample.color.blue
    and bytes[at + 6] == sample.color.green
    and bytes[at + 7] == sample.color.red
}

spec fn signed(high: Int, low: Int) -> Int {
  (if high < 128 { high } else { high - 256 }) * 256 + low
}

fn header(record_count: u16, number: u16, frame_count: u16) -> List<u8> {
  var bytes: List<u8> = ['I', 'L', 'D', 'A', 0, 0, 0, true_color_2d]
  bytes.grow_by(16, 0)
  bytes.put_be16(record_count)
  bytes.put_be16(number)
  bytes.put_be16(frame_count)
  bytes.grow_by(2, 0)
  bytes
}

fn record(sample: Sample, is_last: Bool) -> [u8; record_size] {
  claim has_record(result, 0, sample)

  x = u16.wrap(sample.aim.x).be_bytes()
  y = u16.wrap(sample.aim.y).be_bytes()
  var status: u8 = if is_last { last_point_bit } else { 0 }
  if not sample.is_lit() { status |= blanking_bit }
  [x[0], x[1], y[0], y[1], status, sample.color.blue, sample.color.green, sample.color.red]
}
