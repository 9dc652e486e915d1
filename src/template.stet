// The notice: a subject and a body, with fields such as {{name}} to fill in.
import unicode

type Part = literal(Text) | field(name: Text)

pub type Template { subject: List<Part>, body: List<Part> }
  claim has_no_stray_braces(@subject) and has_no_stray_braces(@body)

// A customer's values, by field name.
pub type Values = Map<Text, Text>

// Only `Template.fill` makes one, so a Notice has no unfilled field.
pub type Notice { pub readonly subject: Text, pub readonly body: Text }

pub data Unfilled { fields: List<Text> }

pub table Problem | message: LogLine {
  no_subject      | "it has to begin with \"Subject: …\" and then an empty line"
  no_body         | "it has no text after the subject"
  broken_field    | "a field has to be written as \{\{name}}, on one line"
}

// Fields and columns are matched whatever their case.
pub fn field_name(written: Str) -> Text { unicode.name_key(written) }

// Says whether a reader would see nothing. Copying and pasting can leave a cell with only invisible
// characters.
pub fn is_blank(value: Str) -> Bool {
  claim result == not shows_something(value)

  // Whatever Stet's own library calls blank is blank here too.
  claim if value.is_blank() { result }

  for c in value.chars {
    invariant shows_something(value) == shows_something(_rest)
    invariant if value.is_blank() { _rest.is_blank() }

    is_control = c is '\u{0}'..='\u{1f}' | '\u{7f}'..='\u{9f}'
    if not (c.is_space() or is_control or unicode.is_default_ignorable(c)) { return false }
  }

  true
}

pub fn Template.read(text: Str) -> Template {
  lines = text.trim_prefix("\u{feff}").lines()
  [first, "", ..] = lines else fail Problem.no_subject
  subject = first.strip_prefix("Subject:") else fail Problem.no_subject
  if is_blank(subject) { fail Problem.no_subject }

  body = lines[2..].join("\n")
  if is_blank(body) { fail Problem.no_body }
  Template { subject: read_parts(subject.trim()), body: read_parts("{body}\n") }
}

// No field, or half of one, is left in the text that's sent as it is.
spec fn has_no_stray_braces(parts: [Part]) -> Bool {
  every part in parts {
    if part is :literal(text) { not text.contains("\{\{") and not text.contains("}}") }
  }
}

// A stray pair of braces is refused, because it's most likely half of a mistyped field.
fn read_parts(text: Str) -> List<Part> {
  claim if succeeds { has_no_stray_braces(result) }

  var parts = List<Part>(), rest = text
  loop {
    (literal, after_opening) = rest.cut_text("\{\{")
    if literal.contains("}}") { fail Problem.broken_field }
    parts.push(:literal(literal))

    (name, after_closing) = (after_opening else return parts).cut_text("}}")
    if is_blank(name) or name.has('{') or name.has('\n') { fail Problem.broken_field }
    parts.push(:field(field_name(name)))
    rest = after_closing else fail Problem.broken_field
  }
}

spec fn shows_something(value: Str) -> Bool {
  any c in value.chars {
    (0x20 < Int(c) < 0x7f or Int(c) > 0x9f)
      and not c.is_space()
      and not unicode.is_default_ignorable(c)
  }
}

spec fn are_filled(parts: [Part], values: Values) -> Bool {
  every part in parts {
    if part is :field(name) { values.get(name) is some(value) and shows_something(value) }
  }
}

// The parts in order, with each field replaced by its value.
spec fn filled_in(parts: [Part], values: Values) -> [u8] {
  parts.flat_map(part => match part {
    :literal(text) => text.bytes
    :field(name) => if values.get(name) is some(value) { value.bytes } else { [] }
  })
}

spec fn with_controls_as_spaces(text: [u8]) -> List<Int> {
  utf8_chars(text).map(code => if code < 0x20 or code == 0x7f { 0x20 } else { code })
}

pub spec fn Template.has_values_in(self, values: Values) -> Bool {
  are_filled(@subject, values) and are_filled(@body, values)
}

pub fn Template.fill(self, values: Values) -> Notice {
  claim succeeds == @has_values_in(values)
  claim if succeeds {
    result.body == filled_in(@body, values)
      and utf8_chars(result.subject) == with_controls_as_spaces(filled_in(@subject, values))
  }

  var unfilled = List<Text>()
  subject = fill_parts(@subject, values, edit unfilled)
  body = fill_parts(@body, values, edit unfilled)
  if not unfilled.is_empty() { fail Unfilled { fields: unfilled } }

  Notice { subject: on_one_line(subject), body }
}

fn fill_parts(parts: [Part], values: Values, edit unfilled: List<Text>) -> Text {
  claim unfilled.is_empty() == ((old unfilled).is_empty() and are_filled(parts, values))
  claim if are_filled(parts, values) { result == filled_in(parts, values) }

  var text = ""
  for part in parts {
    match part {
      :literal(literal) => text.add(literal)
      :field(name) => if values.get(name) is some(value) and not is_blank(value) {
        text.add(value)
      } else {
        unfilled.push_unique(name)
      }
    }
  }

  text
}

// A cell may have several lines, but a header can't.
fn on_one_line(text: Str) -> Text {
  claim utf8_chars(result) == with_controls_as_spaces(text)

  var line = ""
  for c in text.chars {
    line.push_char(if c < ' ' or c == '\u{7f}' { ' ' } else { c })
  }

  line
}
