// Reads an XML document's elements, and refuses one that's malformed. Text is checked and dropped.
import scan { LineIndex, ParseError, Scanner }

// `name` includes any prefix. The root's depth is 0.
pub data Element {
  name: Text,
  namespace: Text?,
  attributes: Map<Text, Text>,
  depth: Size,
  line: Int,
}

pub const spaces = ascii_set(" \t\r\n")

const predefined: List<(Text, Text)> = [
  ("lt", "<"),
  ("gt", ">"),
  ("amp", "&"),
  ("quot", `"`),
  ("apos", "'"),
]

// `open` has the indexes of the elements that haven't ended. `bindings` has the values that those
// give to each `xmlns` attribute, with the innermost last.
type Reader {
  input: Scanner,
  lines: LineIndex,
  entities: Map<Text, Text> = Map.of_pairs(predefined),
  bindings: Map<Text, List<Text>> = Map(),
  elements: List<Element> = [],
  open: List<Size> = [],
}

// The elements are in the order that they begin. It's a flat list, so any depth of nesting is safe.
pub fn parse(source: [u8]) -> List<Element> fails ParseError {
  text = decode(source) else fail scan.new("").error("the file isn't UTF-8, UTF-16 or ISO-8859-1")
  var reader = Reader { input: scan.new(text), lines: LineIndex(text) }
  if text.bytes.find_where(byte => byte < ' ' and not spaces.has(byte)) is some(at) {
    fail reader.input.error_at(at, "malformed XML: a control character")
  }

  while not reader.input.is_at_end() { reader.read_next() }
  if reader.open.last() is some(at) {
    fail reader.malformed("<{reader.elements[at].name}> isn't closed")
  }

  if reader.elements.is_empty() { fail reader.malformed("there's no root element") }
  take reader.elements
}

fn decode(source: [u8]) -> Text? {
  if source is [0xff, 0xfe, ..] | [0xfe, 0xff, ..] {
    if source.size % 2 != 0 { return none }
    units = source[2..].chunks(2)
      .filter_map(pair => if source[0] == 0xff { pair.le16(0) } else { pair.be16(0) })
    return Text.from_utf16(units)
  }

  if source.starts_with("<?xml") {
    declaration = source.cut('>').0.lower_ascii()
    if declaration.contains(`"iso-8859-1"`) or declaration.contains("'iso-8859-1'") {
      return Text.from_latin1(source)
    }
  }

  (try source.utf8()).trim_prefix("\u{feff}")
}

fn Reader.malformed(self, what: Str) -> ParseError { @input.error("malformed XML: {what}") }

fn Reader.read_next(edit self) {
  if @input.eat("<!--") {
    @skip_comment()
  } else if @input.eat("<?") {
    @skip_instruction()
  } else if @elements.is_empty() and @input.eat("<!DOCTYPE") {
    @read_doctype()
  } else if not @open.is_empty() and @input.eat("<![CDATA[") {
    _ = @read_through("]]>")
  } else if @input.eat("</") {
    @read_end_tag()
  } else if @input.eat("<") {
    @read_start_tag()
  } else {
    @skip_text()
  }
}

// Returns what comes before `end`, and moves past that too.
fn Reader.read_through(edit self, end: Str) -> Text {
  text: Text = @input.eat_until_text(end)
  @expect_text(end)
  text
}

fn Reader.expect_text(edit self, text: Str) {
  if not @input.eat(text) { fail @malformed("expected {text}") }
}

fn Reader.read_name(edit self) -> Text {
  if not (@input.peek() is some(first) and can_begin_name(first)) {
    fail @malformed("expected a name")
  }

  @input.eat_chars_while(c => can_begin_name(c) or c is '0'..='9' | '-' | '.')
}

fn can_begin_name(c: Char) -> Bool { Int(c) > 127 or c is 'a'..='z' | 'A'..='Z' | '_' | ':' }

fn Reader.skip_text(edit self) {
  text: Text = @input.eat_until('<')
  if text.is_blank() { return }
  if @open.is_empty() { fail @malformed("text outside the root element") }
  if text.contains("]]>") { fail @malformed("]]> in text") }
  _ = @expand(text)
}

fn Reader.skip_comment(edit self) {
  _ = @read_through("--")
  if not @input.eat(">") { fail @malformed("-- in a comment") }
}

fn Reader.skip_instruction(edit self) {
  is_first = @input.offset() == "<?".size
  target = @read_name()
  if target == "xml" and not is_first { fail @malformed("the declaration must come first") }
  if target == "xml-stylesheet" { fail @input.error("an xml-stylesheet isn't supported") }
  _ = @read_through("?>")
}

// Only its entities matter. Some editors use those for namespaces and styles.
fn Reader.read_doctype(edit self) {
  @skip_declaration()
  if @input.eat("[") {
    while not @input.eat_token("]") {
      if @input.eat("<!--") {
        @skip_comment()
      } else if @input.eat("<?") {
        @skip_instruction()
      } else if @input.eat("%") {
        _ = @read_through(";")
      } else {
        @expect_text("<!")
        if @input.eat("ENTITY") and not @input.eat_token("%") { @read_entity() }
        @skip_declaration()
        @expect_text(">")
      }
    }
  }

  @input.skip_while(spaces)
  @expect_text(">")
}

// Moves to the next [ or > that isn't in quotes.
fn Reader.skip_declaration(edit self) {
  loop {
    _ = @input.eat_chars_while(c => c is not '[' | '>' | '"' | '\'')
    if @read_quoted() is none { return }
  }
}

// An entity that's a file, or holds markup or other entities, stays unknown.
fn Reader.read_entity(edit self) {
  name = @read_name()
  value = @read_quoted() else return
  if not value.has('<') and not value.has('&') { _ = @entities.get_or_insert(name, value) }
}

fn Reader.read_quoted(edit self) -> Text? {
  for quote in [`"`, "'"] {
    if @input.eat_token(quote) { return @read_through(quote) }
  }

  none
}

fn Reader.read_start_tag(edit self) {
  line = @lines.line_at(@input.offset())
  name = @read_name()
  if @open.is_empty() and not @elements.is_empty() { fail @malformed("a second root element") }
  attributes = @read_attributes()
  for key, value in attributes {
    if key.starts_with("xmlns") { @bindings.get_or_insert(key, []).push(value) }
  }

  binding = if name.has(':') { "xmlns:{name.cut(':').0}" } else { "xmlns" }
  namespace: Text? = @bindings.get(binding)?.last()
  @elements.push(Element { name, namespace, attributes, depth: @open.size, line })
  @open.push(@elements.size - 1)
  if @input.eat("/") { @close(@elements.size - 1) }
  @expect_text(">")
}

fn Reader.read_attributes(edit self) -> Map<Text, Text> {
  var attributes = Map<Text, Text>()
  while not @input.eat_while(spaces).is_empty() and @input.peek() is not some('/' | '>') {
    name = @read_name()
    if attributes.has(name) { fail @malformed("{name} is given twice") }
    if not @input.eat_token("=") { fail @malformed("{name} has no value") }
    value = @read_quoted() else fail @malformed("the value of {name} isn't in quotes")
    if value.has('<') { fail @malformed("< in the value of {name}") }
    attributes[name] = @expand(value.replace("\r\n", " ").split_in(spaces).list().join(" "))
  }

  attributes
}

fn Reader.read_end_tag(edit self) {
  name = @read_name()
  at = @open.last() else fail @malformed("</{name}> closes nothing")
  if name != @elements[at].name {
    fail @malformed("</{name}> can't close <{@elements[at].name}>")
  }

  @close(at)
  @input.skip_while(spaces)
  @expect_text(">")
}

fn Reader.close(edit self, at: Size) {
  @open.truncate(@elements[at].depth)
  for key, _ in @elements[at].attributes {
    if edit @bindings.get(key) is some(values) { _ = values.pop() }
  }
}

// Replaces references such as &amp; and &#38;.
fn Reader.expand(self, text: Str) -> Text {
  parts = text.split('&').list()
  var plain: Text = parts[0]
  for part in parts[1..] {
    (name, some(rest)) = part.cut(';') else fail @malformed("& must be written as &amp;")
    if @entities.get(name) is some(value) {
      plain.add(value)
    } else {
      plain.push_char(numbered_char(name) else fail @malformed("can't read &{name};"))
    }

    plain.add(rest)
  }

  plain
}

fn numbered_char(name: Str) -> Char? {
  digits = try name.strip_prefix("#")
  code = try if digits.strip_prefix("x") is some(hex) {
    hex.parse_digits(16)
  } else {
    digits.parse_digits(10)
  }

  if code < 32 and code is not 9 | 10 | 13 { return none }
  Char.of(try u32.of(code))
}
