// The artist's file, which README.md describes. Every number's range is checked as it's read.
import json { Json }
import parallel
import ./areas { Area }
import ./interlock { Projector, Speed }
import ./mirrors { Hertz, Mirror, Mirrors, Response }
import ./nearness { Tolerance }
import ./planner { FrameSize, Plan, Planner }
import ./strokes { Colors, Piece, Points, Stroke }
import ./tuning

const frames_per_batch = 64

pub data Responses { x: Response, y: Response }
pub data Drawing { strokes: List<Stroke> }

// The stream's format has 16 bits for the count.
pub type Drawings = List<Drawing> where 1 <= it.size <= 65_535

pub data Show { points_per_second: Hertz, planner: Planner, frames: Drawings }

// In the file, every stroke has one piece.
data WrittenStroke {
  name: Text? = none,
  importance: Int = 0,
  colors: Colors,
  closed: Bool = false,
  points: Points,
}

data WrittenFrame { strokes: List<WrittenStroke> }

// `forbidden` has no default, so that leaving it out can't pass for a safe room.
pub data ShowFile {
  points_per_second: Hertz,
  points_per_frame: FrameSize,
  mirrors: Responses,
  tolerance: Tolerance = 256,
  min_speed: Speed = 4,
  forbidden: List<Area>,
  frames: List<WrittenFrame>,
}
  where mirrors.x.can_run_at(points_per_second) and mirrors.y.can_run_at(points_per_second),
    "points_per_second must be 4 to 200 times each mirror's hertz"

ShowFile is Json

pub fn parse(source: [u8]) -> ShowFile { json.decode_strict<ShowFile>(source) }

// Adds the artwork's frames after the file's own. Returns none if that makes none, or too many.
pub fn ShowFile.into_show(take self, take artwork: List<Drawing>) -> Show? {
  claim (result is not none) == (1 <= old @frames.size + old artwork.size <= 65_535)
  claim if result is some(show) {
    show.planner == (old self).planner() and show.frames[old @frames.size..] == old artwork
  }

  bench = @planner()
  var frames = List<Drawing>()
  for frame in take @frames { frames.push(frame.into_drawing()) }
  frames.append(artwork)
  Show { points_per_second: @points_per_second, planner: bench, frames: try Drawings.of(frames) }
}

fn WrittenFrame.into_drawing(take self) -> Drawing {
  var drawing = Drawing { strokes: [] }
  drawing.strokes.reserve(@strokes.size)
  for written in take @strokes {
    WrittenStroke { name, importance, colors, closed, points } = take written
    drawing.strokes.push(Stroke { name, importance, pieces: [Piece { colors, closed, points }] })
  }

  drawing
}

fn ShowFile.planner(self) -> Planner {
  claim result.projector.forbidden == @forbidden and result.projector.min_speed == @min_speed
  claim result.frame_size == @points_per_frame and result.tuning.tolerance == @tolerance

  pair = Mirrors {
    x: Mirror(@mirrors.x, @points_per_second),
    y: Mirror(@mirrors.y, @points_per_second),
  }

  Planner {
    projector: Projector { mirrors: pair, forbidden: @forbidden, min_speed: @min_speed },
    tuning: tuning.tune(pair, @tolerance),
    frame_size: @points_per_frame,
  }
}

// Passes each frame's index, and what `make` makes of it, to `handle` in order. Frames don't depend
// on each other, so they're made on all cores, a batch at a time to bound the memory.
pub fn map_frames<T, E>(
  frames: [Drawing],
  make: pure fn(Drawing) -> T,
  handle: fn(Int, T) fails E,
) {
  for start in 0..frames.size by frames_per_batch {
    batch = frames[start..].first_items(frames_per_batch)
    for at, made in parallel.map(batch, make) { handle(start + at, made) }
  }
}
