// Photographs a frame. It plays the samples on the mirrors and knows nothing of strokes, so the
// picture shows what the stream would really draw, and a slow beam leaves a brighter line.
import ./areas { Area }
import ./field { Bounds, Fine, Spot, max_fine, min_fine }
import ./interlock { Frame, Projector }
import ./mirrors { Mirrors, parked, ticks_per_point }
import ./samples { Color, dark }

pub type PictureSize = Int where 16 <= it <= 2048

// Places in a picture have this many steps to a pixel.
const subpixels = 256

// A color channel's value is multiplied by this for a beam that crosses a pixel at its usual speed.
const usual_exposure = 256

// The exposure at which a pixel is half as bright as it can be.
const half_bright = 48 * usual_exposure

// The haze around a line, in 1024ths for each pixel.
const glow_reach = 6
const glow_width = 2 * glow_reach + 1

const glow: List<Int> = List.filled_by(glow_width * glow_width, at => {
  squared = (at % glow_width - glow_reach).pow(2) + (at / glow_width - glow_reach).pow(2)
  if squared == 0 { 1024 } else { max(160 / (squared + 3) - 3, 0) }
})

const forbidden_tint = Color { red: 52, green: 14, blue: 22 }
const travel_tint = Color { red: 64, green: 72, blue: 88 }

pub type Camera {
  mirrors: Mirrors,
  size: PictureSize,
  exposure_per_tick: Int,
  shows_dark_beam: Bool,
  background: List<Color>,
}

// The red, green and blue light that a pixel has received. Like film, it saturates.
type Light = [u32; 3]
const no_light: Light = [0, 0, 0]

// `spacing` is the beam's usual speed. An overlay shows the forbidden areas and the dark beam.
pub fn Camera.new(
  projector: Projector,
  spacing: Int,
  size: PictureSize,
  has_overlay: Bool,
) -> Camera {
  Camera {
    mirrors: projector.mirrors,
    size,
    exposure_per_tick: (usual_exposure * spacing * size).ceil_div(65_536 * ticks_per_point),
    shows_dark_beam: has_overlay,
    background: tint_areas(if has_overlay { projector.forbidden[..] } else { [] }, size),
  }
}

// Returns three bytes for each pixel, in rows from the top.
pub fn Camera.photograph(self, frame: Frame) -> List<u8> {
  var film = List.filled(@size * @size, no_light), background = copy @background, beam = parked
  for sample in frame.samples {
    sweep = @mirrors.sweep(beam, sample.aim)
    beam = sweep.end
    for tick in 0..ticks_per_point {
      @each_step(sweep.path[tick], sweep.path[tick + 1], (x, y, steps) => {
        if sample.is_lit() {
          @expose(edit film, x, y, sample.color, steps)
        } else if @shows_dark_beam {
          background[y / subpixels * @size + x / subpixels] = travel_tint
        }
      })
    }
  }

  var pixels = List.filled(3 * film.size, u8(0))
  for at, light in @with_glow(film) {
    color = if light == no_light { background[at] } else { develop(light, background[at]) }
    pixels[3 * at..3 * at + 3].copy_from([color.red, color.green, color.blue])
  }

  pixels
}

// The column that holds an x, or the row from the bottom that holds a y.
spec fn pixel_of(fine: Int, size: Int) -> Int { (fine - min_fine) * size / (1 << 32) }

fn tint_areas(forbidden: [Area], size: PictureSize) -> List<Color> {
  // No part of any area is left out, however thin it is.
  claim every spot: Spot {
    if any area in forbidden { area.contains(spot) } {
      result.get((size - 1 - pixel_of(spot.y, size)) * size + pixel_of(spot.x, size))
        == forbidden_tint
    }
  } by {
    index_splits(size - 1 - pixel_of(spot.y, size), pixel_of(spot.x, size), size)
  }

  spans = List.filled_by(size, pixel => pixel_span(pixel, size))
  List.filled_by(size * size, at => {
    (left, right) = spans[at % size]
    (bottom, top) = spans[size - 1 - at / size]
    pixel = Bounds { low: Spot { x: left, y: bottom }, high: Spot { x: right, y: top } }
    if forbidden.all(area => area.is_clear_of(pixel)) { dark } else { forbidden_tint }
  })
}

proof fn index_splits(row: Int, column: Int, size: Int) {
  require 0 <= row < size, 0 <= column < size
  claim 0 <= row * size + column < size * size
  claim (row * size + column) / size == row and (row * size + column) % size == column
}

// The first and last places in a column or a row. The picture is 2^32 fine units across.
fn pixel_span(pixel: Int, size: PictureSize) -> (Fine, Fine) {
  require 0 <= pixel < size
  claim every fine: Fine {
    (pixel_of(fine, size) == pixel) == (result.0 <= fine <= result.1)
  }

  (start, end) = ((pixel << 32).ceil_div(size), ((pixel + 1) << 32).ceil_div(size))
  (min_fine + start, min(min_fine + end - 1, max_fine))
}

// Returns subpixels from the left and from the top.
fn Camera.place(self, spot: Spot) -> (Int, Int) {
  width = @size * subpixels
  (((spot.x - min_fine) * width) >> 32, width - 1 - (((spot.y - min_fine) * width) >> 32))
}

// Divides a tick's movement into steps of under half a pixel. `visit` gets the middle of each, and
// the number of steps.
inline fn Camera.each_step(self, from: Spot, to: Spot, visit: fn(Int, Int, Int)) {
  (x, y) = @place(from)
  (end_x, end_y) = @place(to)
  steps = 1 + 2 * max((end_x - x).abs(), (end_y - y).abs()) / subpixels
  for half in 1..2 * steps by 2 {
    visit(x + (end_x - x) * half / (2 * steps), y + (end_y - y) * half / (2 * steps), steps)
  }
}

// Shares one step's light among the four pixels whose centers are around it.
fn Camera.expose(self, edit film: [Light], x: Int, y: Int, color: Color, steps: Int) {
  light: Light = [
    u32(color.red * @exposure_per_tick / steps),
    u32(color.green * @exposure_per_tick / steps),
    u32(color.blue * @exposure_per_tick / steps),
  ]

  for (row, row_share) in neighbors(y) {
    for (column, column_share) in neighbors(x) {
      if 0 <= row < @size and 0 <= column < @size {
        add_share(edit film[row * @size + column], light, row_share * column_share / 64)
      }
    }
  }
}

// The pixels on either side of a place, each with its share in 256ths.
fn neighbors(place: Int) -> [(Int, Int); 2] {
  pixel = (place - subpixels / 2).floor_div(subpixels)
  past = (place - subpixels / 2).floor_mod(subpixels)
  [(pixel, subpixels - past), (pixel + 1, past)]
}

// `share` is in 1024ths.
fn add_share(edit total: Light, light: Light, share: Int) {
  for channel in 0..3 {
    total[channel] = total[channel].saturating_add(u32(light[channel] * share / 1024))
  }
}

// Most of the film is black, so spreading each lit pixel is quicker than blurring all of them.
fn Camera.with_glow(self, film: [Light]) -> List<Light> {
  var hazy = List.filled(film.size, no_light)
  for at, light in film {
    if light == no_light { continue }
    (top, left) = (at / @size - glow_reach, at % @size - glow_reach)
    for row in max(top, 0)..min(top + glow_width, @size) {
      for column in max(left, 0)..min(left + glow_width, @size) {
        add_share(
          edit hazy[row * @size + column],
          light,
          glow[(row - top) * glow_width + column - left],
        )
      }
    }
  }

  hazy
}

// The channels are scaled together, which keeps the hue. A little of each spills into the others,
// as it does in the eye.
fn develop(light: Light, background: Color) -> Color {
  spill = (Int(light[0]) + light[1] + light[2]) / 64
  full = max(max(light[0], light[1]), light[2]) + spill + half_bright
  Color {
    red: brighten(background.red, light[0] + spill, full),
    green: brighten(background.green, light[1] + spill, full),
    blue: brighten(background.blue, light[2] + spill, full),
  }
}

fn brighten(value: Int, exposure: Int, full: Int) -> u8 {
  u8(value + (255 - value) * exposure / full)
}
