// The opt-out list, which has one address on each line.
import unicode
import ./address { Address, CustomerKey, without_noise }
import ./aliases { Aliases }

pub data UnreadableLine { number: Int }

UnreadableLine is Shown {
  fn text(self) -> LogLine { "line {@number} isn't one bare address, or a comment" }
}

// A line that can't be read fails the whole list, because skipping it could mail someone who has
// opted out.
pub fn read(text: Str, aliases: Aliases) -> Set<CustomerKey> {
  keys_in(lines_in(without_mark(text)), aliases)
}

// Reads one version of a list after another. Parsing a large list is slow, so it parses each line
// only once, wherever that line moves to.
pub type Reader { last_text: Text = "", known_lines: Set<Text> = Set() }

pub fn Reader.new() -> Reader { Reader {} }

// Returns the keys of the lines that no earlier call has read, and fails as `read` would.
pub fn Reader.read_new(edit self, text: Str, aliases: Aliases) -> Set<CustomerKey> {
  // A line isn't taken as read until its keys have been returned.
  claim if fails { identical(self, old self) }
  claim if succeeds {
    every line in @known_lines {
      (old @known_lines).has(line) or is_read(line, result, aliases)
    }
  }

  // A list mostly grows at its end, and then the lines before that needn't even be looked up.
  plain = without_mark(text)
  start = plain.common_prefix(@last_text).find_last('\n').map(at => at + 1) else 0

  lines = lines_in(plain[start..]).map(line => if @known_lines.has(line) { "" } else { line })
  keys = keys_in(lines, aliases) catch UnreadableLine(line) {
    fail UnreadableLine { number: lines_in(plain[..start]).size - 1 + line.number }
  }

  for line in lines { @known_lines.add(line) }
  @last_text = plain
  keys
}

fn without_mark(text: Str) -> Str { text.trim_prefix("\u{feff}") }

fn lines_in(text: Str) -> List<Str> {
  text.split_text("\r\n").list().flat_map(part => unicode.split_where(part, ends_line))
}

// Every kind of line break counts, or a comment could swallow the addresses after it.
fn ends_line(c: Char) -> Bool { c is '\n'..='\r' | '\u{85}' | '\u{2028}' | '\u{2029}' }

// The line is empty, a comment, or an address that has each of its keys here.
spec fn is_read(written: Str, keys: Set<CustomerKey>, aliases: Aliases) -> Bool {
  line = unicode.trim(written)
  (if Address.read(line, aliases) is some(address) { keys.has(address.customer_key) })
    and (if behind_apostrophe(line, aliases) is some(address) { keys.has(address.customer_key) })
    and (Address.read(line, aliases) is not none
      or behind_apostrophe(line, aliases) is not none
      or line.is_empty()
      or line.starts_with("#"))
}

fn keys_in(lines: [Str], aliases: Aliases) -> Set<CustomerKey> {
  // No line is passed over unless it's empty or a comment.
  claim if succeeds {
    every written in lines { is_read(written, result, aliases) }
  }

  var keys = Set<CustomerKey>()
  for index, written in lines {
    invariant every done in lines[..index] { is_read(done, keys, aliases) }

    line = unicode.trim(written)
    (whole, bare) = (Address.read(line, aliases), behind_apostrophe(line, aliases))
    is_readable = if whole is some(address) {
      not is_wildcard(address)
    } else {
      bare is not none or line.is_empty() or line.starts_with("#")
    }

    if not is_readable { fail UnreadableLine { number: index + 1 } }
    if whole is some(address) { keys.add(address.customer_key) }
    if bare is some(address) { keys.add(address.customer_key) }
  }

  keys
}

// An apostrophe at the start may be part of the address, or the ledger may have added it.
fn behind_apostrophe(line: Str, aliases: Aliases) -> Address? {
  Address.read(try without_noise(line).strip_prefix("'"), aliases)
}

// *@a.example is a valid address, but whoever lists it means everyone there.
fn is_wildcard(address: Address) -> Bool {
  address.envelope.as_str().cut('@').0.bytes.all(byte => byte == '*')
}
