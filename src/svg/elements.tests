const document = """
  <?xml version="1.0"?>
  <!DOCTYPE a PUBLIC "-//x>" 'y[' [
    <!-- it's ]> -->
    <!ENTITY space "urn:one">
    <!ENTITY % other SYSTEM "other.dtd"> %other;
    <!ELEMENT a ANY>
  ]>
  <a xmlns:p="&space;" note = 'x &lt;&#x79;&#122;> "q"
  r'>
    <!-- <no/> --><![CDATA[ <no/> & ]]> text &amp; more<?editor <no/> ?>
    <p:b xmlns:p="urn:two"><p:c/></p:b >
    <p:é />
  </a>

  """

test "a document's elements are listed with their depths, lines and namespaces" {
  all = parse(document)
  expect all.map(each => "{each.name} {each.depth} {each.line} {each.namespace else "-"}")
    == ["a 0 8 -", "p:b 1 11 urn:two", "p:c 2 11 urn:two", "p:é 1 12 urn:one"]
  expect all[0].attributes.get("note") == `x <yz> "q" r`
}

test "the encodings that editors write" {
  text = "\u{feff}<a id='é'/>"
  source: List<u8> = each(
    copy text.bytes,
    text.to_utf16().flat_map(unit => copy unit.le_bytes()[..]),
    text.to_utf16().flat_map(unit => copy unit.be_bytes()[..]),
    concat([`<?xml version="1.0" encoding="ISO-8859-1"?><a id='`, [0xe9], "'/>"]),
  )

  expect parse(source)[0].attributes.get("id") == "é"
}

expect parse(concat(["<a id='", [0xe9], "'/>"])) fails ParseError { .. }

fn fault(text: Str) -> Text {
  _ = parse(text) catch e { return e.message.trim_prefix("malformed XML: ") }
  "accepted"
}

test fault {
  ""                                    => "there's no root element"
  "<a><b/>"                             => "<a> isn't closed"
  "<a><b></a>"                          => "</a> can't close <b>"
  "<a/></a>"                            => "</a> closes nothing"
  "<a/><a/>"                            => "a second root element"
  "<a/>x"                               => "text outside the root element"
  "<a"                                  => "expected >"
  "<1/>"                                => "expected a name"
  "<a x='1'y='2'/>"                     => "expected >"
  "<a x='1' x='2'/>"                    => "x is given twice"
  "<a x/>"                              => "x has no value"
  "<a x=1/>"                            => "the value of x isn't in quotes"
  "<a x='1/>"                           => "expected '"
  "<a x='<'/>"                          => "< in the value of x"
  "<a>x & y</a>"                        => "& must be written as &amp;"
  "<a>&nbsp;</a>"                       => "can't read &nbsp;"
  "<a>&#0;</a>"                         => "can't read &#0;"
  "<a>&#xd800;</a>"                     => "can't read &#xd800;"
  "<a>]]></a>"                          => "]]> in text"
  "<a>\u{1b}</a>"                       => "a control character"
  "<a><!-- -- --></a>"                  => "-- in a comment"
  "<a/><?xml version='1.0'?>"           => "the declaration must come first"
  "<?xml-stylesheet href='a.css'?><a/>" => "an xml-stylesheet isn't supported"
}

test "an entity can't bring in a file, markup or other entities" {
  value = each("SYSTEM 'secret'", "'<b/>'", "'&e;&e;'")
  expect fault("<!DOCTYPE a [<!ENTITY e {value}>]><a/>") == "accepted"
  expect fault("<!DOCTYPE a [<!ENTITY e {value}>]><a>&e;</a>") == "can't read &e;"
}
