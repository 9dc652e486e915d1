// The opt-out list, which has one address on each line.
import unicode
import ./address { Address, Key, without_noise }
import ./aliases { Aliases }

pub data UnreadableLine { number: Int }

UnreadableLine is Shown {
  fn text(self) -> LogLine { "line {@number} isn't one bare address, or a comment" }
}

// A line that can't be read fails the whole list, because skipping it could mail someone who has
// opted out.
pub fn read(text: Str, aliases: Aliases = Aliases.empty()) -> Set<Key> {
  plain = text.trim_prefix("\u{feff}").replace("\r\n", "\n")
  keys_in(unicode.split_where(plain, ends_line), aliases)
}

// Every kind of line break counts, or a comment could swallow the addresses after it.
fn ends_line(c: Char) -> Bool { c is '\n'..='\r' | '\u{85}' | '\u{2028}' | '\u{2029}' }

fn keys_in(lines: [Str], aliases: Aliases) -> Set<Key> {
  // No line is passed over unless it's empty or a comment.
  claim if succeeds {
    every written in lines {
      line = unicode.trim(written)
      (if Address.read(line, aliases) is some(address) { result.has(address.key) })
        and (if behind_apostrophe(line, aliases) is some(address) { result.has(address.key) })
        and (Address.read(line, aliases) is not none
          or behind_apostrophe(line, aliases) is not none
          or line.is_empty()
          or line.starts_with("#"))
    }
  }

  var keys = Set<Key>()
  for index, written in lines {
    line = unicode.trim(written)
    (whole, bare) = (Address.read(line, aliases), behind_apostrophe(line, aliases))
    is_readable = if whole is some(address) {
      not is_wildcard(address)
    } else {
      bare is not none or line.is_empty() or line.starts_with("#")
    }

    if not is_readable { fail UnreadableLine { number: index + 1 } }
    if whole is some(address) { keys.add(address.key) }
    if bare is some(address) { keys.add(address.key) }
  }

  keys
}

// An apostrophe at the start may be part of the address, or the ledger may have added it.
fn behind_apostrophe(line: Str, aliases: Aliases) -> Address? {
  Address.read(try without_noise(line).strip_prefix("'"), aliases)
}

// *@a.example is a valid address, but whoever lists it means everyone there.
fn is_wildcard(address: Address) -> Bool {
  address.envelope.as_str().cut('@').0.bytes.all(byte => byte == '*')
}

test "comments and empty lines are skipped" {
  expect read("\u{feff}# By phone{each("\r\n\r\n", "\r")} Ann@Example.com\r\n#1@example.com")
    == Set.of([Key("ann@example.com"), Key("#1@example.com")])
}

test "a line that isn't an address fails the list" {
  line = each("Bo <bo@example.com>", "bo@example.com # by phone", "bo", "@example.com")
  expect read("ann@example.com\n{line}\n") fails UnreadableLine { number: 2 }
}

test "a comment doesn't swallow an address that follows a word processor's line break" {
  expect read("# By phone\u{2028}ann@example.com") == Set.of([Key("ann@example.com")])
}

test "everyone is read, whichever of Unicode's line breaks the list has" {
  breaks: [Str] = ["\n", "\r", "\r\n", "\u{b}", "\u{c}", "\u{85}", "\u{2028}", "\u{2029}"]
  expect read("ann@example.com{each(breaks)}# By phone{each(breaks)}bo@example.com")
    == Set.of([Key("ann@example.com"), Key("bo@example.com")])
}

test "no spelling of a whole domain is taken for one address" {
  stars = each("*", "**", " *", "\u{200b}*", "*\u{ad}", "＊", "")
  expect read("{stars}@{each("a.example", "A.Example.", "müller.de")}") fails UnreadableLine {
    number: 1,
  }
}

test "a star among other characters is part of an address" {
  line = each("a*@a.example", "*a@a.example")
  expect read(line) == Set.of([Key(line)])
}
