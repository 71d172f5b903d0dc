// An element's properties, and what it inherits from the groups around it.
import html/css_syntax
import ../samples { dark }
import ./effects { Effect }
import ./elements { Element }
import ./faults { Fault }
import ./paints { Paint }
import ./transforms { Transform }

// `effect` is on the element, or on a group around it. `has_origin` is only the element's own
// `transform-origin`, which does nothing by itself, and is kept for a child that says `inherit`.
pub data Style {
  stroke: Paint = :color(dark),
  fill: Paint = :color(dark),
  is_stroke_transparent: Bool = false,
  is_fill_transparent: Bool = false,
  is_visible: Bool = true,
  importance: Int = 0,
  transform: Transform = transforms.identity,
  has_origin: Bool = false,
  effect: Effect? = none,
}

// `declared` is what the element's `style` attribute has.
type Properties { element: read Element, declared: Map<Text, Text> }

// Returns none if the child is hidden in a way that nothing inside it can undo.
pub fn Style.of_child(self, child: Element) -> Style? fails Fault {
  own = Properties { element: child, declared: declarations(child.attributes.get("style") else "") }
  if own.value("display")?.lower_ascii() == "none" { return none }
  if own.is_transparent("opacity") == true { return none }
  transform = @transform.after(own.transform())
  if transform.is_flat { return none }

  is_visible = match own.value("visibility")?.lower_ascii() else "" {
    "visible" => true
    "hidden" | "collapse" => false
    else => @is_visible
  }

  has_origin = own.has("transform-origin", if_inherited: @has_origin)
  Style {
    stroke: own.paint("stroke") else @stroke,
    fill: own.paint("fill") else @fill,
    is_stroke_transparent: own.is_transparent("stroke-opacity") else @is_stroke_transparent,
    is_fill_transparent: own.is_transparent("fill-opacity") else @is_fill_transparent,
    is_visible,
    importance: own.importance() else @importance,
    transform,
    has_origin,
    effect: effects.choose(own.effect(has_origin), @effect),
  }
}

// The paint that the beam takes. A transparent one counts as `none`.
pub fn Style.paint(self) -> Paint {
  paints.choose(
    if @is_stroke_transparent { :color(dark) } else { @stroke },
    if @is_fill_transparent { :color(dark) } else { @fill },
  )
}

// As in CSS, the last one of a name wins, unless an earlier one is more important.
fn declarations(style: Str) -> Map<Text, Text> {
  var plain = Map<Text, Text>(), important = Map<Text, Text>()
  for declaration in css_syntax.split_outside(css_syntax.strip_comments(style), ";") {
    (name, some(rest)) = declaration.cut(':') else continue
    (value, priority) = css_syntax.cut_outside(rest, "!")
    edit rank = if priority is none { plain } else { important }
    if not value.is_blank() { rank[name.trim().lower_ascii()] = value }
  }

  for name, value in important { plain[name] = value }
  plain
}

// What's written for a property in `style`, or else as an attribute. That may be `inherit`.
fn Properties.written(self, name: Str) -> Text? {
  (try (@declared.get(name) else @element.attributes.get(name))).trim()
}

// The element's own value for a property. It has none if nothing is written, or `inherit` is.
fn Properties.value(self, name: Str) -> Text? {
  text = try @written(name)
  if text.equals_no_case_ascii("inherit") { none } else { text }
}

// Whether a property that's off unless it's written, such as a `mask`, is on. For `inherit`, the
// answer is `if_inherited`.
fn Properties.has(self, name: Str, if_inherited: Bool = false) -> Bool {
  text = @written(name) else return false
  if text.equals_no_case_ascii("inherit") { return if_inherited }
  not text.equals_no_case_ascii("none")
}

fn Properties.paint(self, name: Str) -> Paint? { Paint(name, try @value(name)) }

// Whether one of the three opacities is 0, or none if the element doesn't set it.
fn Properties.is_transparent(self, name: Str) -> Bool? {
  text = try @value(name)
  opacity = text.trim_suffix("%").to_float() else fail Fault.malformed(name, text)
  opacity <= 0.0
}

fn Properties.transform(self) -> Transform {
  text = @value("transform") else return transforms.identity
  transforms.parse(text, is_css: @declared.has("transform"))
    else fail Fault.malformed("transform", text)
}

fn Properties.importance(self) -> Int? {
  text = try @element.attributes.get("data-importance")
  text.trim().to_int() else fail Fault.malformed("data-importance", text)
}

// If the element has several effects, the first of these is the one that's named.
fn Properties.effect(self, has_origin: Bool) -> Effect? {
  if has_origin and @has("transform") { return :origin }
  if @has("clip-path") { return :clip_path }
  if @has("mask") { :mask } else { none }
}
