// The notice: a subject and a body, with fields such as {{name}} to fill in from a customer's rows.
import unicode
import xxh

pub const address_column = "email"

type Part = literal(Text) | field(name: Text)

// Some whole lines of the body. A section is written for each row, and any other block just once.
data Block { parts: List<Part>, is_section: Bool }

type Marker = opening | closing

pub type Template {
  subject: List<Part>,
  body: List<Block>,
  outer_fields: List<Text>,  // those outside the sections, in the notice's order
  section_fields: List<Text>,
  first_wins: List<Text>,  // the columns on which rows may differ, besides the address
}
  claim has_no_stray_braces(@subject) and every block in @body { has_no_stray_braces(block.parts) }
  claim every name: Text {
    @outer_fields.has(name) == (has_field(@subject, name) or any_has_field(@body, false, name))
  }
  claim every name: Text {
    @section_fields.has(name) == any_has_field(@body, true, name)
  }

// One row of the list: where it is in the file, and its values by field name.
pub data ListRow { line: Int, values: Map<Text, Text> }

// Only `Template.fill` makes one, so a Notice has no unfilled field.
pub type Notice { pub readonly subject: Text, pub readonly body: Text }

// A cell may have either kind of line break, and a mail doesn't keep them apart.
pub fn Notice.text_as_received(self) -> Text { @body.replace("\r\n", "\n") }

// Journals hold this, so a notice's fingerprint mustn't change. A subject has no line break, so it
// can't run into the text.
pub fn Notice.fingerprint(self) -> u64 {
  var hash = xxh.Xxh64.new()
  hash.add(@subject)
  hash.add("\n")

  // Every notice that has been sent is hashed by every command, so this avoids a copy.
  if @body.has('\r') { hash.add(@text_as_received()) } else { hash.add(@body) }
  hash.digest()
}

// Why a customer's rows don't make a notice.
pub type Hold =
  | unfilled(fields: List<Text>)
  | disputed(fields: List<Text>)
  | blank_in_section(fields: List<Text>, line: Int)

pub table Problem   | message: LogLine {
  no_subject        | "it has to begin with \"Subject: …\" and then an empty line"
  no_body           | "it has no text after the subject"
  broken_field      | "a field has to be written as \{\{name}}, on one line"
  misplaced_marker  | "\{\{#rows}} and \{\{/rows}} each need a line of their own, below the subject"
  nested_section    | "a section can't be inside another"
  unclosed_section  | "a section isn't closed by \{\{/rows}}"
  unopened_section  | "it has \{\{/rows}} where no section is open"
  fieldless_section | "a section has to have a field"
}

// Fields and columns are matched whatever their case.
pub fn field_name(written: Str) -> Text { unicode.name_key(written) }

// Says whether a reader would see nothing. Copying and pasting can leave a cell with only invisible
// characters.
pub fn is_blank(value: Str) -> Bool {
  claim result == not shows_something(value)

  // Whatever Stet's own library calls blank is blank here too.
  claim if value.is_blank() { result }

  for c in value.chars {
    invariant shows_something(value) == shows_something(_rest)
    invariant if value.is_blank() { _rest.is_blank() }

    is_control = c is '\u{0}'..='\u{1f}' | '\u{7f}'..='\u{9f}'
    if not (c.is_space() or is_control or unicode.is_default_ignorable(c)) { return false }
  }

  true
}

pub fn Template.read(text: Str, first_wins: [Text] = []) -> Template {
  lines = text.trim_prefix("\u{feff}").lines()
  [first, "", ..] = lines else fail Problem.no_subject
  subject = first.strip_prefix("Subject:") else fail Problem.no_subject
  if is_blank(subject) { fail Problem.no_subject }

  if lines[2..].all(line => is_blank(line)) { fail Problem.no_body }
  Template.new(read_parts(subject.trim()), read_blocks(lines[2..]), first_wins)
}

fn Template.new(take subject: List<Part>, take body: List<Block>, first_wins: [Text]) -> Template {
  proved require has_no_stray_braces(subject)
  proved require every block in body { has_no_stray_braces(block.parts) }

  var outer_fields = List<Text>(), section_fields = List<Text>()
  add_fields(subject, edit outer_fields)
  for block in body {
    if block.is_section {
      add_fields(block.parts, edit section_fields)
    } else {
      add_fields(block.parts, edit outer_fields)
    }
  }

  columns = first_wins.map(name => field_name(name))
  Template { subject, body, outer_fields, section_fields, first_wins: columns }
}

spec fn any_has_field(blocks: [Block], is_section: Bool, name: Text) -> Bool {
  any block in blocks {
    block.is_section == is_section and has_field(block.parts, name)
  }
}

spec fn has_field(parts: [Part], name: Text) -> Bool {
  any part in parts { part is :field(found) and found == name }
}

fn add_fields(parts: [Part], edit fields: List<Text>) {
  claim every name: Text {
    fields.has(name) == ((old fields).has(name) or has_field(parts, name))
  }

  for part in parts {
    if part is :field(name) { fields.push_unique(name) }
  }
}

// No field, or half of one, is left in the text that's sent as it is.
spec fn has_no_stray_braces(parts: [Part]) -> Bool {
  every part in parts {
    if part is :literal(text) { not text.contains("\{\{") and not text.contains("}}") }
  }
}

fn read_blocks(lines: [Str]) -> List<Block> {
  claim if succeeds {
    every block in result { has_no_stray_braces(block.parts) }
  }

  var blocks = List<Block>(), text = "", is_section = false
  for line in lines {
    marker = marker_on(line) else {
      text.add("{line}\n")
      continue
    }

    parts = read_parts(text)
    if marker is :opening and is_section { fail Problem.nested_section }
    if marker is :closing and not is_section { fail Problem.unopened_section }
    if is_section and parts.all(part => part is :literal(_)) { fail Problem.fieldless_section }
    blocks.push(Block { parts, is_section })
    text.clear()
    is_section = not is_section
  }

  blocks.push(Block { parts: read_parts(text), is_section })
  if is_section { fail Problem.unclosed_section }
  blocks
}

// Returns none unless the line shows a marker and nothing else.
fn marker_on(line: Str) -> Marker? {
  (before, some(rest)) = line.cut_text("\{\{") else return none
  (name, some(after)) = rest.cut_text("}}") else return none
  if is_blank(before) and is_blank(after) { marker_named(name) } else { none }
}

fn marker_named(written: Str) -> Marker? {
  name = field_name(written)
  if name.strip_prefix("#") is some(rest) and unicode.trim(rest) == "rows" { return :opening }
  if name.strip_prefix("/") is some(rest) and unicode.trim(rest) == "rows" { return :closing }
  none
}

// A stray pair of braces is refused, because it's most likely half of a mistyped field.
fn read_parts(text: Str) -> List<Part> {
  claim if succeeds { has_no_stray_braces(result) }

  var parts = List<Part>(), rest = text
  loop {
    (literal, after_opening) = rest.cut_text("\{\{")
    if literal.contains("}}") { fail Problem.broken_field }
    parts.push(:literal(literal))

    (name, after_closing) = (after_opening else return parts).cut_text("}}")
    if is_blank(name) or name.has('{') or name.has('\n') { fail Problem.broken_field }
    if marker_named(name) is not none { fail Problem.misplaced_marker }
    parts.push(:field(field_name(name)))
    rest = after_closing else fail Problem.broken_field
  }
}

spec fn shows_something(value: Str) -> Bool {
  any c in value.chars {
    (0x20 < Int(c) < 0x7f or Int(c) > 0x9f)
      and not c.is_space()
      and not unicode.is_default_ignorable(c)
  }
}

spec fn has_value(row: ListRow, name: Text) -> Bool {
  row.values.get(name) is some(value) and shows_something(value)
}

spec fn are_filled(parts: [Part], rows: [ListRow]) -> Bool {
  every part in parts {
    if part is :field(name) {
      any row in rows { has_value(row, name) }
    }
  }
}

spec fn first_given(rows: [ListRow], name: Text) -> [u8] {
  row = rows.first_where(row => has_value(row, name)) else return []
  if row.values.get(name) is some(value) { value.bytes } else { [] }
}

// The parts in order, with each field replaced by the first value that the rows give it.
spec fn filled_in(parts: [Part], rows: [ListRow]) -> [u8] {
  parts.flat_map(part => match part {
    :literal(text) => text.bytes
    :field(name) => first_given(rows, name)
  })
}

spec fn have_same_values(parts: [Part], row: ListRow, other: ListRow) -> Bool {
  every part in parts {
    if part is :field(name) { row.values.get(name) == other.values.get(name) }
  }
}

// A section filled from this row alone, or nothing if an earlier row has the same values for it.
spec fn written_for(parts: [Part], rows: [ListRow], at: Int) -> [u8] {
  row = rows.get(at) else return []
  is_repeat = any earlier in 0..at { have_same_values(parts, rows[earlier], row) }
  if is_repeat { [] } else { filled_in(parts, [row]) }
}

// Skipping repeats loses nothing: what any row would have written is written for some row.
pub proof fn no_row_is_left_out(parts: [Part], rows: [ListRow], at: Int) {
  require 0 <= at < rows.size
  decreases at
  claim any first in 0..=at {
    written_for(parts, rows, first) == filled_in(parts, [rows[at]])
  }

  if range_list(0, at).first_where(earlier => have_same_values(parts, rows[earlier], rows[at]))
      is some(earlier) {
    no_row_is_left_out(parts, rows, earlier)
    prove filled_in(parts, [rows[earlier]]) == filled_in(parts, [rows[at]])
  } else {
    prove written_for(parts, rows, at) == filled_in(parts, [rows[at]])
  }
}

spec fn section_text(parts: [Part], rows: [ListRow]) -> [u8] {
  range_list(0, rows.size).flat_map(at => written_for(parts, rows, at))
}

spec fn block_text(block: Block, rows: [ListRow]) -> [u8] {
  if block.is_section { section_text(block.parts, rows) } else { filled_in(block.parts, rows) }
}

spec fn with_controls_as_spaces(text: [u8]) -> List<Int> {
  utf8_chars(text).map(code => if code < 0x20 or code == 0x7f { 0x20 } else { code })
}

spec fn agree_on(rows: [ListRow], name: Text) -> Bool {
  every row in rows {
    every other in rows {
      if has_value(row, name) and has_value(other, name) {
        row.values.get(name) == other.values.get(name)
      }
    }
  }
}

// The field has a value, and only one unless the first may win.
spec fn is_settled(name: Text, rows: [ListRow], first_wins: [Text]) -> Bool {
  (any row in rows { has_value(row, name) })
    and (name == "email" or first_wins.has(name) or agree_on(rows, name))
}

spec fn are_settled(parts: [Part], rows: [ListRow], first_wins: [Text]) -> Bool {
  every part in parts {
    if part is :field(name) { is_settled(name, rows, first_wins) }
  }
}

spec fn are_filled_by_each(parts: [Part], rows: [ListRow]) -> Bool {
  every row in rows {
    every part in parts {
      if part is :field(name) { has_value(row, name) }
    }
  }
}

pub spec fn Template.is_filled_by(self, rows: [ListRow]) -> Bool {
  are_settled(@subject, rows, @first_wins) and every block in @body {
    if block.is_section {
      are_filled_by_each(block.parts, rows)
    } else {
      are_settled(block.parts, rows, @first_wins)
    }
  }
}

pub fn Template.hold_for(self, rows: [ListRow]) -> Hold? {
  claim (result is none) == @is_filled_by(rows) by { filled_by_fields(self, rows) }

  unfilled = @outer_fields.filter(name => first_value(rows, name) is none)
  if not unfilled.is_empty() { return :unfilled(unfilled) }

  disputed = @outer_fields.filter(name => {
    name != address_column and not @first_wins.has(name) and disagree(rows, name)
  })

  if not disputed.is_empty() { return :disputed(disputed) }

  for row in rows {
    blank = @section_fields.filter(name => row.value(name) is none)
    if not blank.is_empty() { return :blank_in_section(blank, row.line) }
  }

  none
}

// It's enough to look at the template's lists of fields.
proof fn filled_by_fields(template: Template, rows: [ListRow]) {
  claim template.is_filled_by(rows)
    == ((every name in template.outer_fields { is_settled(name, rows, template.first_wins) })
      and every row in rows {
        every name in template.section_fields { has_value(row, name) }
      })
}

pub fn Template.fill(self, rows: [ListRow]) -> Notice {
  claim succeeds == @is_filled_by(rows)
  claim if succeeds {
    result.body == @body.flat_map(block => block_text(block, rows))
      and utf8_chars(result.subject) == with_controls_as_spaces(filled_in(@subject, rows))
  }

  if @hold_for(rows) is some(hold) { fail hold }

  var subject = "", body = ""
  add_parts(@subject, rows, edit subject)
  for block in @body {
    if block.is_section {
      add_section(block.parts, rows, edit body)
    } else {
      add_parts(block.parts, rows, edit body)
    }
  }

  Notice { subject: on_one_line(subject), body }
}

fn add_section(parts: [Part], rows: [ListRow], edit text: Text) {
  proved require are_filled_by_each(parts, rows)
  claim text.bytes == (old text).bytes + section_text(parts, rows)

  // Values are compared, and not the text, which different rows may happen to share.
  var seen = Set<List<Text?>>()
  for at, row in rows {
    invariant text.bytes
      == (old text).bytes + range_list(0, at).flat_map(done => written_for(parts, rows, done))
    invariant every values: List<Text?> {
      seen.has(values) == any earlier in 0..at { rows[earlier].values_for(parts) == values }
    }

    prove every earlier in 0..at {
      have_same_values(parts, rows[earlier], row)
        == (rows[earlier].values_for(parts) == row.values_for(parts))
    } by {
      same_values(parts, rows[earlier], row)
    }

    prove identical(rows[at..at + 1], [row][..])
    if seen.add(row.values_for(parts)) { add_parts(parts, rows[at..at + 1], edit text) }
  }
}

proof fn same_values(parts: [Part], row: ListRow, other: ListRow) {
  claim have_same_values(parts, row, other) == (row.values_for(parts) == other.values_for(parts))
}

fn ListRow.values_for(self, parts: [Part]) -> List<Text?> {
  parts.map(part => if part is :field(name) { @values.get(name) } else { none })
}

fn add_parts(parts: [Part], rows: [ListRow], edit text: Text) {
  proved require are_filled(parts, rows)
  claim text.bytes == (old text).bytes + filled_in(parts, rows)

  for part in parts {
    match part {
      :literal(literal) => text.add(literal)
      :field(name) => text.add(first_value(rows, name) else panic("each field has a value"))
    }
  }
}

fn first_value(rows: [ListRow], name: Text) -> Str? {
  claim (result is not none) == any row in rows { has_value(row, name) }
  claim if result is some(value) { value.bytes == first_given(rows, name) }

  for row in rows {
    if row.value(name) is some(value) { return value }
  }

  none
}

fn disagree(rows: [ListRow], name: Text) -> Bool {
  claim result == not agree_on(rows, name)

  first = first_value(rows, name) else return false
  rows.any(row => row.value(name) is some(value) and value != first)
}

fn ListRow.value(self, name: Text) -> Str? {
  value = try @values.get(name)
  if is_blank(value) { none } else { value }
}

// A cell may have several lines, but a header can't.
fn on_one_line(text: Str) -> Text {
  claim utf8_chars(result) == with_controls_as_spaces(text)

  var line = ""
  for c in text.chars {
    line.push_char(if c < ' ' or c == '\u{7f}' { ' ' } else { c })
  }

  line
}
