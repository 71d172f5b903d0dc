// Tells the artist what became of each frame. Frames and strokes are numbered from 0, as they are
// in the stream and in messages about the show's file.
import json
import printf
import ./planner { Plan }
import ./strokes { Stroke }

pub fn describe(index: Int, drawing: [Stroke], plan: Plan) -> Text {
  frame = plan.frame
  var text = "frame {index}: {plan.kept.size} of {drawing.size} strokes"
  text.add(" in {plan.needed} of {frame.samples.size} points;")
  text.add(" darkened {frame.forbidden_count} as forbidden, {frame.stopped_count} as stopped")
  var start = 0
  for kept in plan.kept {
    end = start + drawing[kept].pieces.size
    if plan.legs[start..end].any(leg => leg.outcome is :broken) {
      text.add("\n  gaps in {label(drawing, kept)}, where the beam is too slow or strays")
    }

    start = end
  }

  for lost in reverse plan.dropped {
    text.add("\n  dropped {label(drawing, lost)} (importance {drawing[lost].importance})")
  }

  text
}

fn label(drawing: [Stroke], index: Int) -> Text {
  name = drawing[index].name else return "stroke {index}"
  "stroke {index} {printf.replace_control_chars(json.quote(name))}"
}
