// Punycode (RFC 3492), which is how a label outside ASCII is written after its xn--. The mail
// library can't decode it, and won't encode every label that a domain may have.

const digits = "abcdefghijklmnopqrstuvwxyz0123456789"
const base = 36
const first_bias = 72
const first_code = 0x80
const last_code = 0x10ffff

// Takes lower case, and returns none if it isn't Punycode.
pub fn decode(encoded: Str) -> Text? {
  if not encoded.is_ascii() { return none }
  (plain, insertions) = match encoded.cut_last('-') {
    (before, some(after)) => (before, after)
    (whole, none) => ("", whole)
  }

  var chars = plain.char_list(), code = first_code, position = 0, bias = first_bias
  var delta = 0, weight = 1, place = 1
  for byte in insertions.bytes {
    digit = try digits.find(byte)
    delta += digit * weight
    if delta > last_code * (chars.size + 1) { return none }
    if digit >= threshold(place, bias) {
      weight *= base - threshold(place, bias)
      place += 1
      continue
    }

    bias = next_bias(delta, chars.size + 1, is_first: chars.size == plain.size)
    code += (position + delta) / (chars.size + 1)
    position = (position + delta) % (chars.size + 1)
    chars.insert(position, try Char.of(try u32.of(code)))
    position += 1
    (delta, weight, place) = (0, 1, 1)
  }

  if place > 1 { none } else { chars.map(c => "{c}").join("") }
}

pub fn encode(label: Str) -> Text {
  codes = label.char_list().map(c => Int(c))
  plain = label.bytes.filter(byte => byte < first_code).utf8_lossy()
  var encoded = if plain.is_empty() { "" } else { "{plain}-" }
  var written = plain.size, code = first_code, delta = 0, bias = first_bias
  while codes.filter(other => other >= code).min() is some(next) {
    delta += (next - code) * (written + 1)
    for other in codes {
      if other < next { delta += 1 }
      if other == next {
        add_number(edit encoded, delta, bias)
        bias = next_bias(delta, written + 1, is_first: written == plain.size)
        written += 1
        delta = 0
      }
    }

    delta += 1
    code = next + 1
  }

  encoded
}

fn add_number(edit encoded: Text, number: Int, bias: Int) {
  var rest = number, place = 1
  while rest >= threshold(place, bias) {
    low = threshold(place, bias)
    encoded.push_char(Char(digits[low + (rest - low) % (base - low)]))
    rest = (rest - low) / (base - low)
    place += 1
  }

  encoded.push_char(Char(digits[rest]))
}

// A digit below this one is the last of its number.
fn threshold(place: Int, bias: Int) -> Int { (place * base - bias).clamp(1, 26) }

// The numbers here are those of the RFC's section 6.1.
fn next_bias(delta: Int, char_count: Int, is_first: Bool) -> Int {
  var scaled = delta / if is_first { 700 } else { 2 }, bias = 0
  scaled += scaled / char_count
  while scaled > 455 {
    scaled /= 35
    bias += base
  }

  bias + base * scaled / (scaled + 38)
}

test "the RFC's samples are read and written" {
  (label, encoded) = each(
    ("他们为什么不说中文", "ihqwcrb4cv8a8dqg056pqjye"),
    ("почемужеонинеговорятпорусски", "b1abfaaepdrnnbgefbadotcwatmq2g4l"),
    ("ひとつ屋根の下2", "2-u9tlzr9756bt3uc0v"),
  )
  expect encode(label) == encoded and decode(encoded) == label
}

test "any label reads back" (label: Text) { expect decode(encode(label)) == label }

test "any text is read or refused" (text: Text) { _ = decode(text) }

expect decode(each("strae-oq", "a-_", "ü-a", "9".repeat(63), "999999a")) is none
