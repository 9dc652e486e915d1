// The opt-out list, which has one address on each line.
import unicode
import ./address { Address, CustomerKey, without_noise }
import ./aliases { Aliases }

pub data UnreadableLine { number: Int }

UnreadableLine is Shown {
  fn text(self) -> LogLine { "line {@number} isn't one bare address, or a comment" }
}

// A line that can't be read fails the whole list, because skipping it could mail someone who has
// opted out.
pub fn read(text: Str, aliases: Aliases = Aliases.empty()) -> Set<CustomerKey> {
  keys_in(lines_in(without_mark(text)), aliases)
}

// Reads one version of a list after another. Parsing a large list is slow, so it parses each line
// only once, wherever that line moves to.
pub type Reader { last_text: Text = "", known_lines: Set<Text> = Set() }

pub fn Reader.new() -> Reader { Reader {} }

// Returns the keys of the lines that no earlier call has read, and fails as `read` would.
pub fn Reader.read_new(edit self, text: Str, aliases: Aliases) -> Set<CustomerKey> {
  // A line isn't taken as read until its keys have been returned.
  claim if fails { identical(self, old self) }
  claim if succeeds {
    every line in @known_lines {
      (old @known_lines).has(line) or is_read(line, result, aliases)
    }
  }

  // A list mostly grows at its end, and then the lines before that needn't even be looked up.
  plain = without_mark(text)
  start = plain.common_prefix(@last_text).find_last('\n').map(at => at + 1) else 0

  lines = lines_in(plain[start..]).map(line => if @known_lines.has(line) { "" } else { line })
  keys = keys_in(lines, aliases) catch UnreadableLine(line) {
    fail UnreadableLine { number: lines_in(plain[..start]).size - 1 + line.number }
  }

  for line in lines { @known_lines.add(line) }
  @last_text = plain
  keys
}

fn without_mark(text: Str) -> Str { text.trim_prefix("\u{feff}") }

fn lines_in(text: Str) -> List<Str> {
  text.split_text("\r\n").list().flat_map(part => unicode.split_where(part, ends_line))
}

// Every kind of line break counts, or a comment could swallow the addresses after it.
fn ends_line(c: Char) -> Bool { c is '\n'..='\r' | '\u{85}' | '\u{2028}' | '\u{2029}' }

// The line is empty, a comment, or an address that has each of its keys here.
spec fn is_read(written: Str, keys: Set<CustomerKey>, aliases: Aliases) -> Bool {
  line = unicode.trim(written)
  (if Address.read(line, aliases) is some(address) { keys.has(address.customer_key) })
    and (if behind_apostrophe(line, aliases) is some(address) { keys.has(address.customer_key) })
    and (Address.read(line, aliases) is not none
      or behind_apostrophe(line, aliases) is not none
      or line.is_empty()
      or line.starts_with("#"))
}

fn keys_in(lines: [Str], aliases: Aliases) -> Set<CustomerKey> {
  // No line is passed over unless it's empty or a comment.
  claim if succeeds {
    every written in lines { is_read(written, result, aliases) }
  }

  var keys = Set<CustomerKey>()
  for index, written in lines {
    invariant every done in lines[..index] { is_read(done, keys, aliases) }

    line = unicode.trim(written)
    (whole, bare) = (Address.read(line, aliases), behind_apostrophe(line, aliases))
    is_readable = if whole is some(address) {
      not is_wildcard(address)
    } else {
      bare is not none or line.is_empty() or line.starts_with("#")
    }

    if not is_readable { fail UnreadableLine { number: index + 1 } }
    if whole is some(address) { keys.add(address.customer_key) }
    if bare is some(address) { keys.add(address.customer_key) }
  }

  keys
}

// An apostrophe at the start may be part of the address, or the ledger may have added it.
fn behind_apostrophe(line: Str, aliases: Aliases) -> Address? {
  Address.read(try without_noise(line).strip_prefix("'"), aliases)
}

// *@a.example is a valid address, but whoever lists it means everyone there.
fn is_wildcard(address: Address) -> Bool {
  address.envelope.as_str().cut('@').0.bytes.all(byte => byte == '*')
}

test "comments and empty lines are skipped" {
  expect read("\u{feff}# By phone{each("\r\n\r\n", "\r")} Ann@Example.com\r\n#1@example.com")
    == Set.of([CustomerKey("ann@example.com"), CustomerKey("#1@example.com")])
}

test "a line that isn't an address fails the list" {
  line = each("Bo <bo@example.com>", "bo@example.com # by phone", "bo", "@example.com")
  expect read("ann@example.com\n{line}\n") fails UnreadableLine { number: 2 }
}

test "a comment doesn't swallow an address that follows a word processor's line break" {
  expect read("# By phone\u{2028}ann@example.com") == Set.of([CustomerKey("ann@example.com")])
}

test "everyone is read, whichever of Unicode's line breaks the list has" {
  breaks: [Str] = ["\n", "\r", "\r\n", "\u{b}", "\u{c}", "\u{85}", "\u{2028}", "\u{2029}"]
  expect read("ann@example.com{each(breaks)}# By phone{each(breaks)}bo@example.com")
    == Set.of([CustomerKey("ann@example.com"), CustomerKey("bo@example.com")])
}

test "no spelling of a whole domain is taken for one address" {
  stars = each("*", "**", " *", "\u{200b}*", "*\u{ad}", "＊", "")
  expect read("{stars}@{each("a.example", "A.Example.", "müller.de")}") fails UnreadableLine {
    number: 1,
  }
}

test "a star among other characters is part of an address" {
  line = each("a*@a.example", "*a@a.example")
  expect read(line) == Set.of([CustomerKey(line)])
}

table Piece | text: Str {
  ann       | "ann@a.example"
  bo        | "'bo@a.example"
  letter    | "s"
  comment   | "# "
  mark      | "\u{feff}"
  lf        | "\n"
  cr        | "\r"
  separator | "\u{2028}"
}

// Each edit replaces some pieces, counting from the end of the list.
type Few = Int where 0 <= it <= 6
data Edit { from_end: Few, removed: Few, added: List<(Piece, Bool)> }

test "however a list is edited, a reader finds all that reading each version afresh does" (
  edits: List<Edit>,
) {
  var pieces = List<Str>()
  var reader = Reader.new()
  var found = Set<CustomerKey>()
  var expected = Set<CustomerKey>()
  for change in edits {
    end = max(pieces.size - change.from_end, 0)
    start = max(end - change.removed, 0)
    pieces.remove_range(start, end)
    for (piece, is_unended) in reverse change.added {
      if not is_unended { pieces.insert(start, "\n") }
      pieces.insert(start, piece.text)
    }

    text = pieces.join("")
    keys = read(text) catch UnreadableLine(line) {
      expect reader.read_new(text, Aliases.empty()) fails UnreadableLine(other) and other == line
      continue
    }

    expected.add_all(keys)
    found.add_all(reader.read_new(text, Aliases.empty()))
    expect found == expected
  }
}

test "a line that has been read isn't parsed again" {
  var reader = Reader.new()
  _ = reader.read_new("ann@a.example\nbo@a.example\n", Aliases.empty())
  later =
    each("ann@a.example\nbo@a.example\ncy@a.example", "bo@a.example\ncy@a.example\nann@a.example")
  expect reader.read_new(later, Aliases.empty()) == Set.of([CustomerKey("cy@a.example")])
}
