// Tells the artist what became of each frame. Frames and strokes are numbered from 0, as they are
// in the stream and in messages about the show's file.
import json
import ./planner { Plan }
import ./strokes { Stroke }

pub fn describe(index: Int, drawing: [Stroke], plan: Plan) -> Text {
  frame = plan.frame
  var text = "frame {index}: {plan.kept.size} of {drawing.size} strokes"
  text.add(" in {plan.needed} of {frame.samples.size} points;")
  text.add(" darkened {frame.forbidden_count} as forbidden, {frame.stopped_count} as stopped")
  for lost in reverse plan.dropped {
    text.add("\n  dropped stroke {lost}")
    if drawing[lost].name is some(name) { text.add(" {json.quote(name)}") }
    text.add(" (importance {drawing[lost].importance})")
  }

  text
}
