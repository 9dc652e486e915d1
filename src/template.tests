const terms = "Subject: Your \{\{Plan}} plan\n\nDear \{\{ name }},\nyour \{\{plan}} plan changes.\n"

fn values_of(name: Str, plan: Str) -> List<ListRow> {
  [ListRow { line: 2, values: Map.of_pairs([("name", name), ("plan", plan)]) }]
}

test "fields are filled in the subject and the body" {
  notice = Template.read(each(terms, "\u{feff}{terms.replace("\n", "\r\n")}"))
    .fill(values_of("Ann", "Gold"))
  expect notice.subject == "Your Gold plan"
  expect notice.body == "Dear Ann,\nyour Gold plan changes.\n"
}

test "a blank value leaves its field unfilled" {
  name =
    each("", " \t", "\u{a0}", "\u{200b}", "\u{feff} \u{200e}", "\u{ad}", "\u{0}", "\u{7f}\u{9f}")
  expect Template.read(terms).fill(values_of(name, "Gold")) fails Hold.unfilled(["name"])
}

test "a value that shows anything keeps its invisible characters" {
  notice = Template.read(terms).fill(values_of("\u{200f}A\u{200c}n", "0"))
  expect notice.body == "Dear \u{200f}A\u{200c}n,\nyour 0 plan changes.\n"
}

test "each missing field is named once" {
  expect Template.read(terms).fill([ListRow { line: 2, values: Map() }]) fails Hold.unfilled([
    "plan", "name",
  ])
}

test "a value is never read as a field or a header" {
  notice = Template.read(terms).fill(values_of(`{{plan}}`, "Gold\r\nBcc: eve@example.com"))
  expect notice.subject == "Your Gold  Bcc: eve@example.com plan"
  expect notice.body.starts_with(`Dear {{plan}},`)
}

test "a mistyped field is refused" {
  body = each(`{{name`, `{{name}`, `{name}}`, `{{}}`, `{{a {{b}}`, "\{\{na\nme}}")
  expect Template.read("Subject: Hi\n\n{body}") fails Problem.broken_field
}

test "a mistyped field in the subject is refused" {
  subject = each(`{{name`, `{name}}`)
  expect Template.read("Subject: {subject}\n\nText") fails Problem.broken_field
}

test "a notice needs a subject and a body" {
  expect Template.read(
    each("", "Hi\n\nText", "Subject: \n\nText", "Subject: Hi\nText")
  ) fails Problem.no_subject
  expect Template.read("Subject: Hi\n\n \n") fails Problem.no_body
}

test "any text is read or refused" (text: Text) {
  _ = Template.read("Subject: Hi\n\n{text}") catch Problem(_) { return }
}

table Piece  | written: Str   | shown: Str {
  words      | "of the "      | "of the "
  accent     | "é"            | "é"
  braces     | "a \{b} c"     | "a \{b} c"
  empty_line | "\r\n\n."      | "\n\n."
  name       | "\{\{name}}"   | "Ann"
  plan       | "\{\{ PLAN }}" | "Gold"
}

test "a notice reads as it was written, with each field's own value" (pieces: List<Piece>) {
  written = pieces.map(piece => piece.written).join("")
  notice = Template.read("Subject: Hi\n\nSo {written}.").fill(values_of("Ann", "Gold"))
  expect notice.body == "So {pieces.map(piece => piece.shown).join("")}.\n"
}

test "rows that differ at all on a field hold the notice back, and blanks don't" {
  first = values_of("Ann", "Gold") + values_of("\u{200b}", "")
  notice = Template.read(terms)
  expect notice.hold_for(first + values_of("Ann", "Gold")) is none
  expect notice.hold_for(first + values_of("Al", "Basic")) == :disputed(["plan", "name"])
  expect notice.hold_for(first + values_of(each("ANN", "A nn", "Ann\u{200b}"), "Gold"))
    == :disputed(["name"])
}

test "a missing value is reported ahead of disagreement" {
  expect Template.read(terms).hold_for(values_of("Ann", "") + values_of("Al", ""))
    == :unfilled(["plan"])
}

test "the first value wins only in the columns that are listed" {
  notice = Template.read(terms, ["NAME"])
  rows = values_of("", "Gold") + values_of("Ann", "") + values_of("Al", "Gold")
  expect notice.fill(rows).body.starts_with("Dear Ann,")
  expect notice.hold_for(rows + values_of("Al", "Basic")) == :disputed(["plan"])
}

// Reads a notice with this text, in which | ends a line.
fn with_text(text: Str) -> Template { Template.read("Subject: Hi\n\n{text.replace("|", "\n")}") }

fn rows_of(cells: [(Str, Str)]) -> List<ListRow> {
  List.filled_by(cells.size, at => {
    ListRow { line: at + 2, values: Map.of_pairs([("a", cells[at].0), ("b", cells[at].1)]) }
  })
}

test "a marker's case and spaces don't matter, and its line isn't sent" {
  opening = each(`{{#rows}}`, `  {{ #ROWS }}`, `{{# Rows}}`, "\u{a0}\{\{#rows}}\u{200b}\t")
  closing = each(`{{/rows}}`, `{{/Rows}} `, `{{ / rows }}`)
  notice = with_text("{opening}\r|\{\{a}}||{closing}\r|End").fill(rows_of([("1", ""), ("2", "")]))
  expect notice.body == "1\n\n2\n\nEnd\n"
}

test "each section skips a row only if its own values have come before" {
  notice = with_text(`{{#rows}}|{{a}}{{b}}|{{/rows}}|{{#rows}}|-{{b}}|{{/rows}}`)
  rows = rows_of([("1", "23"), ("12", "3"), ("1", "3"), ("1", "23")])
  expect notice.fill(rows).body == "123\n123\n13\n-23\n-3\n"
}

test "a blank in any section holds the notice back, and its first row is named" {
  notice = with_text(`{{#rows}}|{{b}} {{b}}|{{/rows}}|{{#rows}}|{{a}} {{b}}|{{/rows}}`)
  expect notice.hold_for(rows_of([("1", "2"), ("", "2"), ("1", "")])) == :blank_in_section(["a"], 3)
  expect notice.hold_for(rows_of([("1", "2"), ("", " ")])) == :blank_in_section(["b", "a"], 3)
}

test "a section that's written wrongly is refused" {
  (text, problem) = each(
    (`{{#rows}}|{{a}}|{{#rows}}|{{b}}|{{/rows}}|{{/rows}}`, Problem.nested_section),
    (`{{#rows}}|{{a}}`, :unclosed_section),
    (`{{a}}|{{/rows}}`, :unopened_section),
    (`{{#rows}}|{{a}}|{{/rows}}|{{/rows}}`, :unopened_section),
    (`{{a}}|{{#rows}}|Text|{{/rows}}`, :fieldless_section),
    (`{{#rows}}|{{/rows}}`, :fieldless_section),
    (`{{#rows}} {{a}}|{{/rows}}`, :misplaced_marker),
    (`-{{#rows}}|{{a}}|{{/rows}}`, :misplaced_marker),
    (`{{#rows}}|{{a}}{{/rows}}`, :misplaced_marker),
    (`{{#rows}}{{/rows}}`, :misplaced_marker),
    (`{{#rows|}}|{{a}}|{{/rows}}`, :broken_field),
  )
  expect with_text(text) fails problem
}

test "a marker in the subject is refused" {
  subject = each(`{{#rows}}`, `Hi {{ /ROWS }}`)
  expect Template.read("Subject: {subject}\n\nText") fails Problem.misplaced_marker
}

test "any other name that begins as a marker does is a field" {
  expect with_text(`{{#accounts}}|{{/row}}`).hold_for(rows_of([("1", "2")]))
    == :unfilled(["#accounts", "/row"])
}

test "a fingerprint stays as journals have it" {
  expect with_text("Text").fill([]).fingerprint() == 0xb9cf5093cc31f9e5
}
