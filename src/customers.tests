fn read_unaliased(text: Str) -> List<Customer> { read(text, Aliases.empty()) }

fn filled(text: Str, customer: Customer) -> Text {
  template.Template.read("Subject: Hi\n\n{text}", ["name"]).fill(customer.rows).body
}

test "the rows of one address are merged, and the first value wins" {
  customers = read_unaliased("""
    Name, Email ,plan
    Ann,Ann@example.com,
    Bo,bo@example.com,Basic
    Annie, ann@EXAMPLE.com , Gold
    """)

  expect customers.map(customer => customer.written) == ["Ann@example.com", "bo@example.com"]
  expect customers[0].lines() == [2, 4]
  expect customers[0].rows.map(row => row.values) == [
    Map.of_pairs([("name", "Ann"), ("email", "Ann@example.com")]),
    Map.of_pairs([("name", "Annie"), ("email", "ann@EXAMPLE.com"), ("plan", "Gold")]),
  ]
  expect filled(`{{name}} {{email}} {{plan}}`, customers[0]) == "Ann Ann@example.com Gold\n"
}

test "each row with no valid address is kept apart" {
  customers = read_unaliased("email,name\n,Ann\n,Bo\nnowhere,Cy\n")
  expect customers.map(customer => customer.lines()) == [[2], [3], [4]]
  expect customers.all(customer => customer.address is none)
}

test "a list that can't be understood is refused" {
  expect read_unaliased(each("", "name\nAnn\n")) fails NoAddressColumn {}
  expect read_unaliased("email,name\nann@example.com\n") fails csv.ParseError { line: 2, .. }
  expect read_unaliased("email,EMAIL\n") fails csv.ParseError { kind: :duplicate_column, .. }
}

table Spelling | text: Str        | person: Int {
  ann          | "ann@a.example"  | 1
  loud_ann     | "ANN@A.EXAMPLE"  | 1
  padded_ann   | " ann@a.example" | 1
  other_ann    | "ann@b.example"  | 2
  bo           | "bo@a.example"   | 3
  dotted_bo    | "bo@a.example."  | 3
}

test "each person is one customer, who has all of that person's rows" (rows: List<Spelling>) {
  var expected = Map<Int, List<Int>>()
  for index, row in rows { expected.get_or_insert(row.person, []).push(index + 2) }

  customers = read_unaliased("email\n{rows.map(row => row.text).join("\n")}")
  expect customers.map(customer => customer.lines()) == expected.values()
}

test "the empty rows that a spreadsheet leaves aren't customers" {
  expect read_unaliased("email,name\nann@example.com,Ann\n,\n , \n").size == 1
}

test "a cell that shows nothing doesn't hide a later row's value" {
  customers =
    read_unaliased("email,name\nann@a.example,{each("\u{200b}", "\u{1}")}\nann@a.example,Ann\n")
  expect filled(`{{name}}`, customers[0]) == "Ann\n"
}

// Each row is an address and a name. Every row that isn't empty has to belong to one customer.
fn expect_no_row_lost(rows: [(Text, Text)]) {
  var text = "email,name\n", line = 2, expected = List<Int>()
  for (written, name) in rows {
    row = "\"{written.replace("\"", "\"\"")}\",\"{name.replace("\"", "\"\"")}\"\n"
    if not template.is_blank(written + name) { expected.push(line) }
    text.add(row)
    line += row.count("\n")
  }

  expect read_unaliased(text).flat_map(customer => customer.lines()).sorted() == expected
}

test "no character makes a row vanish, wherever it is" {
  for code in 0..0x250 {
    c = Char.of(u32(code)) else panic("that's a character")
    expect_no_row_lost([
      ("{c}1@a.example", "Ann"),
      ("b{c}o@a.example", ""),
      ("cy@a.example{c}", "Cy"),
      ("{c}{c} note", ""),
      ("{c}", ""),
      ("", "{c}"),
      ("di@a.example", "{c}"),
    ])
  }
}

type Cell = spelled(Spelling) | before(Text, Spelling) | other(Text) | heading | empty

fn Cell.text(self) -> Text {
  match self {
    :spelled(spelling) => spelling.text
    :before(text, spelling) => text + spelling.text
    :other(text) => text
    :heading => "email"
    :empty => ""
  }
}

test "every row that isn't empty belongs to exactly one customer" (rows: List<(Cell, Cell)>) {
  expect_no_row_lost(rows.map(((written, name)) => (written.text(), name.text())))
}
