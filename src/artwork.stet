// Turns an SVG file into one frame's strokes, as README.md describes.
import ./nearness { Tolerance }
import ./samples { dark }
import ./strokes { Piece, Stroke }
import ./svg/effects { Effect }
import ./svg/elements { Element }
import ./svg/faults { Fault }
import ./svg/segments { Subpath }
import ./svg/shapes { Kind }
import ./svg/styles { Style }
import ./svg/transforms { Transform }
import ./svg/views { View }

const svg_namespace = "http://www.w3.org/2000/svg"

pub data Refusal { line: Int, message: Text }

// What an element passes on to its children. Only a group can hold shapes, but what's in any other
// element still has to be looked at, in case it's visible.
data Parent { style: Style = Style {}, is_group: Bool = true }

// `parents` has one for each element around the next, which is none if its contents are skipped.
type Reader { view: View, parents: List<Parent?> = [Parent {}], strokes: List<Stroke> = [] }

pub fn parse(source: [u8], tolerance: Tolerance) -> List<Stroke> fails Refusal {
  all = elements.parse(source) catch e { fail Refusal { line: e.line, message: e.message } }
  var reader = Reader {
    view: view_of(all[0], tolerance) catch fault { fail refusal(all[0], fault) },
  }

  for element in all {
    reader.visit(element) catch fault { fail refusal(element, fault) }
  }

  take reader.strokes
}

fn refusal(element: Element, fault: Fault) -> Refusal {
  Refusal { line: element.line, message: "<{element.name}>: {fault.message()}" }
}

// An element's name without SVG's prefix, or none if it has an editor's.
fn svg_name(element: Element) -> Str? {
  (_, some(local)) = element.name.cut(':') else return element.name
  if element.namespace == svg_namespace { local } else { none }
}

fn view_of(root: Element, tolerance: Tolerance) -> View {
  if svg_name(root) != "svg" { fail Fault.wrong_root }
  View(root.attributes.get("viewBox") else "", tolerance)
}

fn Reader.visit(edit self, element: Element) {
  // A style sheet could change any shape, wherever it is.
  if svg_name(element) == "style" { fail Fault.unsupported }
  @parents.truncate(element.depth + 1)
  parent = @enter(element)
  @parents.push(parent)
}

fn Reader.enter(edit self, element: Element) -> Parent? {
  (parent, name) = (try @parents[element.depth], try svg_name(element))
  if name is "defs" | "title" | "desc" | "metadata" { return none }
  style = try parent.style.of_child(element)
  if name == "g" or element.depth == 0 { return Parent { style, is_group: parent.is_group } }
  if style.is_visible {
    kind = Kind.from_name(name) else fail Fault.unsupported
    if not parent.is_group { fail Fault.misplaced }
    if stroke_of(kind, element, style, @view) is some(stroke) { @strokes.push(stroke) }
  }

  Parent { style, is_group: false }
}

// Returns none for a shape that gives no light, since it's black or none of it shows. That can only
// be refused for its geometry. Any other shape is refused for the first fault that it has in its
// geometry, its effect and its color, in that order.
fn stroke_of(kind: Kind, element: Element, style: Style, view: View) -> Stroke? {
  paint = style.paint()
  if paint == :color(dark) {
    // A black backdrop often has a width of 100%, which isn't a mistake.
    _ = shapes.outline(kind, element) catch :unknown_unit(_, _) { [] }
    return none
  }

  outline = shapes.outline(kind, element)
  if style.effect is some(effect) {
    if could_show(outline, effect, style.transform, view) { fail Fault.unsupported_effect(effect) }
    return none
  }

  runs = view.place(outline, style.transform)
  if runs.is_empty() { return none }
  color = match paint {
    :color(known) => known
    :unknown(fault) => fail fault
  }

  Stroke {
    name: element.attributes.get("id"),
    importance: style.importance,
    pieces: runs.map(run => Piece { colors: [color], closed: run.closed, points: run.points }),
  }
}

// Whether any of an outline might be in view if its effect were drawn. There's no telling where an
// effect that moves it would put it.
fn could_show(outline: [Subpath], effect: Effect, transform: Transform, view: View) -> Bool {
  (effect.moves_shape and outline.any(subpath => subpath.has_length()))
    or not view.place(outline, transform).is_empty()
}
