// Tells the artist what became of each frame. Frames and strokes are numbered from 0, as they are
// in the stream and in messages about the show's file.
import json
import printf
import ./planner { Plan }
import ./strokes { Stroke }

pub fn describe(index: Int, drawing: [Stroke], plan: Plan) -> Text {
  frame = plan.frame
  var text = "frame {index}: {plan.kept.size} of {drawing.size} strokes"
  text.add(" in {plan.needed} of {frame.samples.size} points;")
  text.add(" darkened {frame.forbidden_count} as forbidden, {frame.stopped_count} as stopped")
  for at, leg in plan.legs {
    if leg.outcome is :broken {
      text.add("\n  gaps in {label(drawing, plan.kept[at])}, where the beam is too slow or strays")
    }
  }

  for lost in reverse plan.dropped {
    text.add("\n  dropped {label(drawing, lost)} (importance {drawing[lost].importance})")
  }

  text
}

fn label(drawing: [Stroke], index: Int) -> Text {
  name = drawing[index].name else return "stroke {index}"
  "stroke {index} {printf.replace_control_chars(json.quote(name))}"
}
