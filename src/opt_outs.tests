fn read_unaliased(text: Str) -> Set<CustomerKey> { read(text, Aliases.empty()) }

test "comments and empty lines are skipped" {
  expect read_unaliased(
    "\u{feff}# By phone{each("\r\n\r\n", "\r")} Ann@Example.com\r\n#1@example.com"
  ) == Set.of([CustomerKey("ann@example.com"), CustomerKey("#1@example.com")])
}

test "a line that isn't an address fails the list" {
  line = each("Bo <bo@example.com>", "bo@example.com # by phone", "bo", "@example.com")
  expect read_unaliased("ann@example.com\n{line}\n") fails UnreadableLine { number: 2 }
}

test "a comment doesn't swallow an address that follows a word processor's line break" {
  expect read_unaliased("# By phone\u{2028}ann@example.com")
    == Set.of([CustomerKey("ann@example.com")])
}

test "everyone is read, whichever of Unicode's line breaks the list has" {
  breaks: [Str] = ["\n", "\r", "\r\n", "\u{b}", "\u{c}", "\u{85}", "\u{2028}", "\u{2029}"]
  expect read_unaliased("ann@example.com{each(breaks)}# By phone{each(breaks)}bo@example.com")
    == Set.of([CustomerKey("ann@example.com"), CustomerKey("bo@example.com")])
}

test "no spelling of a whole domain is taken for one address" {
  stars = each("*", "**", " *", "\u{200b}*", "*\u{ad}", "＊", "")
  expect read_unaliased(
    "{stars}@{each("a.example", "A.Example.", "müller.de")}"
  ) fails UnreadableLine { number: 1 }
}

test "a star among other characters is part of an address" {
  line = each("a*@a.example", "*a@a.example")
  expect read_unaliased(line) == Set.of([CustomerKey(line)])
}

table Piece | text: Str {
  ann       | "ann@a.example"
  bo        | "'bo@a.example"
  letter    | "s"
  comment   | "# "
  mark      | "\u{feff}"
  lf        | "\n"
  cr        | "\r"
  separator | "\u{2028}"
}

// Each edit replaces some pieces, counting from the end of the list.
type Few = Int where 0 <= it <= 6
data Edit { from_end: Few, removed: Few, added: List<(Piece, Bool)> }

test "however a list is edited, a reader finds all that reading each version afresh does" (
  edits: List<Edit>,
) {
  var pieces = List<Str>()
  var reader = Reader.new()
  var found = Set<CustomerKey>()
  var expected = Set<CustomerKey>()
  for change in edits {
    end = max(pieces.size - change.from_end, 0)
    start = max(end - change.removed, 0)
    pieces.remove_range(start, end)
    for (piece, is_unended) in reverse change.added {
      if not is_unended { pieces.insert(start, "\n") }
      pieces.insert(start, piece.text)
    }

    text = pieces.join("")
    keys = read_unaliased(text) catch UnreadableLine(line) {
      expect reader.read_new(text, Aliases.empty()) fails UnreadableLine(other) and other == line
      continue
    }

    expected.add_all(keys)
    found.add_all(reader.read_new(text, Aliases.empty()))
    expect found == expected
  }
}

test "a line that has been read isn't parsed again" {
  var reader = Reader.new()
  _ = reader.read_new("ann@a.example\nbo@a.example\n", Aliases.empty())
  later =
    each("ann@a.example\nbo@a.example\ncy@a.example", "bo@a.example\ncy@a.example\nann@a.example")
  expect reader.read_new(later, Aliases.empty()) == Set.of([CustomerKey("cy@a.example")])
}
