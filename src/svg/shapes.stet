// The outline of each kind of shape. Each begins where SVG says, and goes the same way round.
import scan
import vectors { vec2 }
import ./elements { Element }
import ./faults { Fault }
import ./numbers
import ./paths
import ./segments { ArcOptions, Segment, Subpath }
import ./transforms { Vector }

pub type Kind = path | line | polyline | polygon | rect | circle | ellipse

pub fn outline(kind: Kind, element: Element) -> List<Subpath> fails Fault {
  match kind {
    :path => paths.parse(element.attributes.get("d") else "")
    :line => through([place(element, "x1", "y1"), place(element, "x2", "y2")], closed: false)
    :polyline => through(points(element), closed: false)
    :polygon => through(points(element), closed: true)
    :rect => {
      extent = vec2(size(element, "width") else 0.0, size(element, "height") else 0.0)
      rectangle(place(element, "x", "y"), extent, radii_of(element).min(extent / 2.0))
    }
    :circle => {
      radius = size(element, "r") else 0.0
      ellipse(place(element, "cx", "cy"), vec2(radius, radius))
    }
    :ellipse => ellipse(place(element, "cx", "cy"), radii_of(element))
  }
}

fn through(corners: [Vector], closed: Bool) -> List<Subpath> {
  if corners.size < 2 { return [] }
  lines = List.filled_by(if closed { corners.size } else { corners.size - 1 }, at => {
    Segment { from: corners[at], to: corners[(at + 1) % corners.size] }
  })

  [Subpath { segments: lines, closed }]
}

fn rectangle(low: Vector, extent: Vector, radii: Vector) -> List<Subpath> {
  if extent.x == 0.0 or extent.y == 0.0 { return [] }
  high = low + extent
  if radii.x == 0.0 or radii.y == 0.0 {
    return through([low, vec2(high.x, low.y), high, vec2(low.x, high.y)], closed: true)
  }

  // The straight sides and the corners take turns.
  (near, far) = (low + radii, high - radii)
  joints = [
    vec2(near.x, low.y),
    vec2(far.x, low.y),
    vec2(high.x, near.y),
    vec2(high.x, far.y),
    vec2(far.x, high.y),
    vec2(near.x, high.y),
    vec2(low.x, far.y),
    vec2(low.x, near.y),
  ]

  parts = List.filled_by(joints.size, at => {
    (from, to) = (joints[at], joints[(at + 1) % joints.size])
    if at % 2 == 0 { Segment { from, to } } else { segments.arc(from, to, ArcOptions { radii }) }
  })

  [Subpath { segments: parts, closed: true }]
}

fn ellipse(center: Vector, radii: Vector) -> List<Subpath> {
  if radii.x == 0.0 or radii.y == 0.0 { return [] }
  (across, down) = (vec2(radii.x, 0.0), vec2(0.0, radii.y))
  joints = [center + across, center + down, center - across, center - down, center + across]
  quarters = List.filled_by(4, at => segments.arc(joints[at], joints[at + 1], ArcOptions { radii }))
  [Subpath { segments: quarters, closed: true }]
}

fn points(element: Element) -> List<Vector> {
  text = element.attributes.get("points") else return []
  list = numbers.parse_list(text) else fail Fault.malformed("points", text)
  if list.size % 2 != 0 { fail Fault.malformed("points", text) }
  list.chunks(2).map(pair => vec2(pair[0], pair[1]))
}

fn place(element: Element, x: Str, y: Str) -> Vector {
  vec2(length(element, x) else 0.0, length(element, y) else 0.0)
}

// A radius that's missing or `auto` is the same as the other.
fn radii_of(element: Element) -> Vector {
  given = ["rx", "ry"].filter_map(name => {
    if element.attributes.get(name) == "auto" { none } else { size(element, name) }
  })

  vec2(given.first() else 0.0, given.last() else 0.0)
}

fn size(element: Element, name: Str) -> F64? {
  number = try length(element, name)
  if number < 0.0 { fail Fault.negative(name, "{number}") }
  number
}

fn length(element: Element, name: Str) -> F64? {
  text = try element.attributes.get(name)
  var input = scan.new(text.trim())
  number = numbers.read(edit input) else fail Fault.malformed(name, text)
  match input.rest.lower_ascii() {
    "" | "px" => number
    "%" | "cm" | "em" | "ex" | "in" | "mm" | "pc" | "pt" => fail Fault.unknown_unit(name, text)
    else => fail Fault.malformed(name, text)
  }
}
