// An element's properties, and what it inherits from the groups around it.
import html/css_syntax
import ../samples { dark }
import ./elements { Element }
import ./faults { Fault }
import ./paints { Paint }
import ./transforms { Transform }

// `effect` names something on the element, or on a group around it, that would change how a shape
// looks and can't be drawn. `has_origin` says that the element has a `transform-origin`, and
// `needs_origin` that `transform` is wrong without one, which may be a group's.
pub data Style {
  stroke: Paint = :color(dark),
  fill: Paint = :color(dark),
  is_stroke_transparent: Bool = false,
  is_fill_transparent: Bool = false,
  is_visible: Bool = true,
  importance: Int = 0,
  transform: Transform = transforms.identity,
  has_origin: Bool = false,
  needs_origin: Bool = false,
  effect: Text? = none,
}

// `declared` is what the element's `style` attribute has.
type Properties { element: read Element, declared: Map<Text, Text> }

// Returns none if the child is hidden in a way that nothing inside it can undo.
pub fn Style.of_child(self, child: Element) -> Style? fails Fault {
  own = Properties { element: child, declared: declarations(child.attributes.get("style") else "") }
  if own.keyword("display") == "none" or own.is_transparent("opacity") == true { return none }
  transform = @transform.after(own.transform())
  if transform.is_flat { return none }

  is_visible = match own.keyword("visibility") else "" {
    "visible" => true
    "hidden" | "collapse" => false
    else => @is_visible
  }

  has_origin = own.has("transform-origin") or (@has_origin and own.inherits("transform-origin"))
  Style {
    stroke: own.paint("stroke") else @stroke,
    fill: own.paint("fill") else @fill,
    is_stroke_transparent: own.is_transparent("stroke-opacity") else @is_stroke_transparent,
    is_fill_transparent: own.is_transparent("fill-opacity") else @is_fill_transparent,
    is_visible,
    importance: own.importance() else @importance,
    transform,
    has_origin,
    needs_origin: @needs_origin or (has_origin and own.has("transform")),
    effect: own.effect() else @effect,
  }
}

// The paint that the beam takes. A transparent one counts as `none`.
pub fn Style.paint(self) -> Paint {
  paints.choose(
    if @is_stroke_transparent { :color(dark) } else { @stroke },
    if @is_fill_transparent { :color(dark) } else { @fill },
  )
}

// As in CSS, the last one of a name wins, unless an earlier one is more important.
fn declarations(style: Str) -> Map<Text, Text> {
  var plain = Map<Text, Text>(), important = Map<Text, Text>()
  for declaration in css_syntax.split_outside(css_syntax.strip_comments(style), ";") {
    (name, some(rest)) = declaration.cut(':') else continue
    (value, priority) = css_syntax.cut_outside(rest, "!")
    edit rank = if priority is none { plain } else { important }
    if not value.is_blank() { rank[name.trim().lower_ascii()] = value }
  }

  for name, value in important { plain[name] = value }
  plain
}

fn Properties.written(self, name: Str) -> Text? {
  (try (@declared.get(name) else @element.attributes.get(name))).trim()
}

fn Properties.inherits(self, name: Str) -> Bool { @written(name)?.lower_ascii() == "inherit" }

fn Properties.get(self, name: Str) -> Text? {
  value = try @written(name)
  if value.equals_no_case_ascii("inherit") { none } else { value }
}

fn Properties.keyword(self, name: Str) -> Text? { @get(name)?.lower_ascii() }

fn Properties.has(self, name: Str) -> Bool { (@keyword(name) else "none") != "none" }

fn Properties.paint(self, name: Str) -> Paint? { Paint(name, try @get(name)) }

// Whether one of the three opacities is 0, or none if the element doesn't set it.
fn Properties.is_transparent(self, name: Str) -> Bool? {
  text = try @get(name)
  opacity = text.trim_suffix("%").to_float() else fail Fault.malformed(name, text)
  opacity <= 0.0
}

fn Properties.transform(self) -> Transform {
  text = @get("transform") else return transforms.identity
  transforms.parse(text, is_css: @declared.has("transform"))
    else fail Fault.malformed("transform", text)
}

fn Properties.importance(self) -> Int? {
  text = try @element.attributes.get("data-importance")
  text.trim().to_int() else fail Fault.malformed("data-importance", text)
}

fn Properties.effect(self) -> Text? { ["clip-path", "mask"].first_where(name => @has(name)) }
