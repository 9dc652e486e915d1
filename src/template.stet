// The notice: a subject and a body, with fields such as {{name}} to fill in.
import unicode

pub const address_column = "email"

type Part = literal(Text) | field(name: Text)

pub type Template {
  subject: List<Part>,
  body: List<Part>,
  fields: List<Text>,
  first_wins: List<Text>,  // the columns on which rows may differ, besides the address
}
  claim has_no_stray_braces(@subject) and has_no_stray_braces(@body)
  claim every name: Text {
    @fields.has(name) == (has_field(@subject, name) or has_field(@body, name))
  }

// One row of the list: where it is in the file, and its values by field name.
pub data ListRow { line: Int, values: Map<Text, Text> }

// Only `Template.fill` makes one, so a Notice has no unfilled field.
pub type Notice { pub readonly subject: Text, pub readonly body: Text }

// Why a customer's rows don't make a notice.
pub type Hold = unfilled(fields: List<Text>) | disputed(fields: List<Text>)

pub table Problem | message: LogLine {
  no_subject      | "it has to begin with \"Subject: …\" and then an empty line"
  no_body         | "it has no text after the subject"
  broken_field    | "a field has to be written as \{\{name}}, on one line"
}

// Fields and columns are matched whatever their case.
pub fn field_name(written: Str) -> Text { unicode.name_key(written) }

// Says whether a reader would see nothing. Copying and pasting can leave a cell with only invisible
// characters.
pub fn is_blank(value: Str) -> Bool {
  claim result == not shows_something(value)

  // Whatever Stet's own library calls blank is blank here too.
  claim if value.is_blank() { result }

  for c in value.chars {
    invariant shows_something(value) == shows_something(_rest)
    invariant if value.is_blank() { _rest.is_blank() }

    is_control = c is '\u{0}'..='\u{1f}' | '\u{7f}'..='\u{9f}'
    if not (c.is_space() or is_control or unicode.is_default_ignorable(c)) { return false }
  }

  true
}

pub fn Template.read(text: Str, first_wins: [Text] = []) -> Template {
  lines = text.trim_prefix("\u{feff}").lines()
  [first, "", ..] = lines else fail Problem.no_subject
  subject = first.strip_prefix("Subject:") else fail Problem.no_subject
  if is_blank(subject) { fail Problem.no_subject }

  body = lines[2..].join("\n")
  if is_blank(body) { fail Problem.no_body }
  Template.new(read_parts(subject.trim()), read_parts("{body}\n"), first_wins)
}

fn Template.new(take subject: List<Part>, take body: List<Part>, first_wins: [Text]) -> Template {
  proved require has_no_stray_braces(subject) and has_no_stray_braces(body)

  var fields = List<Text>()
  add_fields(subject, edit fields)
  add_fields(body, edit fields)
  Template { subject, body, fields, first_wins: first_wins.map(name => field_name(name)) }
}

spec fn has_field(parts: [Part], name: Text) -> Bool {
  any part in parts { part is :field(found) and found == name }
}

fn add_fields(parts: [Part], edit fields: List<Text>) {
  claim every name: Text {
    fields.has(name) == ((old fields).has(name) or has_field(parts, name))
  }

  for part in parts {
    if part is :field(name) { fields.push_unique(name) }
  }
}

// No field, or half of one, is left in the text that's sent as it is.
spec fn has_no_stray_braces(parts: [Part]) -> Bool {
  every part in parts {
    if part is :literal(text) { not text.contains("\{\{") and not text.contains("}}") }
  }
}

// A stray pair of braces is refused, because it's most likely half of a mistyped field.
fn read_parts(text: Str) -> List<Part> {
  claim if succeeds { has_no_stray_braces(result) }

  var parts = List<Part>(), rest = text
  loop {
    (literal, after_opening) = rest.cut_text("\{\{")
    if literal.contains("}}") { fail Problem.broken_field }
    parts.push(:literal(literal))

    (name, after_closing) = (after_opening else return parts).cut_text("}}")
    if is_blank(name) or name.has('{') or name.has('\n') { fail Problem.broken_field }
    parts.push(:field(field_name(name)))
    rest = after_closing else fail Problem.broken_field
  }
}

spec fn shows_something(value: Str) -> Bool {
  any c in value.chars {
    (0x20 < Int(c) < 0x7f or Int(c) > 0x9f)
      and not c.is_space()
      and not unicode.is_default_ignorable(c)
  }
}

spec fn has_value(row: ListRow, name: Text) -> Bool {
  row.values.get(name) is some(value) and shows_something(value)
}

spec fn are_filled(parts: [Part], rows: [ListRow]) -> Bool {
  every part in parts {
    if part is :field(name) {
      any row in rows { has_value(row, name) }
    }
  }
}

spec fn first_given(rows: [ListRow], name: Text) -> [u8] {
  row = rows.first_where(row => has_value(row, name)) else return []
  if row.values.get(name) is some(value) { value.bytes } else { [] }
}

// The parts in order, with each field replaced by the first value that the rows give it.
spec fn filled_in(parts: [Part], rows: [ListRow]) -> [u8] {
  parts.flat_map(part => match part {
    :literal(text) => text.bytes
    :field(name) => first_given(rows, name)
  })
}

spec fn with_controls_as_spaces(text: [u8]) -> List<Int> {
  utf8_chars(text).map(code => if code < 0x20 or code == 0x7f { 0x20 } else { code })
}

spec fn agree_on(rows: [ListRow], name: Text) -> Bool {
  every row in rows {
    every other in rows {
      if has_value(row, name) and has_value(other, name) {
        row.values.get(name) == other.values.get(name)
      }
    }
  }
}

// Each field has a value, and only one unless the first may win.
spec fn are_settled(parts: [Part], rows: [ListRow], first_wins: [Text]) -> Bool {
  are_filled(parts, rows) and every part in parts {
    if part is :field(name) {
      name == "email" or first_wins.has(name) or agree_on(rows, name)
    }
  }
}

pub spec fn Template.is_filled_by(self, rows: [ListRow]) -> Bool {
  are_settled(@subject, rows, @first_wins) and are_settled(@body, rows, @first_wins)
}

pub fn Template.hold_for(self, rows: [ListRow]) -> Hold? {
  claim (result is none) == @is_filled_by(rows)

  unfilled = @fields.filter(name => first_value(rows, name) is none)
  if not unfilled.is_empty() { return :unfilled(unfilled) }

  disputed = @fields.filter(name => {
    name != address_column and not @first_wins.has(name) and disagree(rows, name)
  })

  if not disputed.is_empty() { return :disputed(disputed) }
  none
}

pub fn Template.fill(self, rows: [ListRow]) -> Notice {
  claim succeeds == @is_filled_by(rows)
  claim if succeeds {
    result.body == filled_in(@body, rows)
      and utf8_chars(result.subject) == with_controls_as_spaces(filled_in(@subject, rows))
  }

  if @hold_for(rows) is some(hold) { fail hold }
  Notice { subject: on_one_line(fill_parts(@subject, rows)), body: fill_parts(@body, rows) }
}

fn fill_parts(parts: [Part], rows: [ListRow]) -> Text {
  proved require are_filled(parts, rows)
  claim result == filled_in(parts, rows)

  var text = ""
  for part in parts {
    match part {
      :literal(literal) => text.add(literal)
      :field(name) => text.add(first_value(rows, name) else panic("each field has a value"))
    }
  }

  text
}

fn first_value(rows: [ListRow], name: Text) -> Str? {
  claim (result is not none) == any row in rows { has_value(row, name) }
  claim if result is some(value) { value.bytes == first_given(rows, name) }

  for row in rows {
    if row.value(name) is some(value) { return value }
  }

  none
}

fn disagree(rows: [ListRow], name: Text) -> Bool {
  claim result == not agree_on(rows, name)

  first = first_value(rows, name) else return false
  rows.any(row => row.value(name) is some(value) and value != first)
}

fn ListRow.value(self, name: Text) -> Str? {
  value = try @values.get(name)
  if is_blank(value) { none } else { value }
}

// A cell may have several lines, but a header can't.
fn on_one_line(text: Str) -> Text {
  claim utf8_chars(result) == with_controls_as_spaces(text)

  var line = ""
  for c in text.chars {
    line.push_char(if c < ' ' or c == '\u{7f}' { ' ' } else { c })
  }

  line
}
