// Makes a PNG of some of a show's frames, which plays at the show's own speed.
import ./camera { Camera, PictureSize }
import ./png
import ./shows { Drawing, Show }

pub fn write<E>(
  show: Show,
  frames: [Drawing],
  size: PictureSize,
  has_overlay: Bool,
  add: fn([u8]) fails E,
) {
  bench = show.planner
  lens = Camera(bench.projector, bench.tuning.spacing, size, has_overlay)
  layout = layout_for(show, size, frames.size)

  add(layout.opening())
  shows.map_frames(
    frames,
    drawing => png.compress(lens.photograph(bench.plan(drawing.strokes).frame), size),
    (index, compressed) => add(layout.picture(u32(index), compressed)),
  )
  add(png.ending())
}

fn layout_for(show: Show, size: PictureSize, picture_count: Size) -> png.Layout {
  // The delay is a fraction of two 16-bit numbers, so it's rounded at the highest rates.
  scale = show.points_per_second.ceil_div(65_535)
  png.Layout {
    size: u32(size),
    picture_count: u32(picture_count),
    delay_numerator: u16(show.planner.frame_size.ceil_div(scale)),
    delay_denominator: u16(show.points_per_second / scale),
  }
}
