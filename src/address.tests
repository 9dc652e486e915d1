fn read_unaliased(text: Str) -> Address? { Address.read(text, Aliases.empty()) }
fn key_of(text: Str) -> CustomerKey? { read_unaliased(text)?.customer_key }

test "spellings of one address share a key" {
  spelling = each(
    "ann@example.com",
    "ANN@Example.COM",
    " ann@example.com\t",
    "\u{a0}ann@example.com\r",
    "\u{feff}an\u{200b}n@example.com",
    "ann@example.com.",
  )
  expect key_of(spelling) == CustomerKey("ann@example.com")
}

test "spellings of an international address share a key" {
  expect key_of(each("jo@müller.de", "jo@MÜLLER.de", "jo@xn--mller-kva.de"))
    == CustomerKey("jo@xn--mller-kva.de")
  expect key_of(each("zoë@müller.de", "ZOE\u{308}@müller.de", "zoë@xn--mller-kva.de"))
    == CustomerKey("zoë@xn--mller-kva.de")
}

test "a tag or a dot makes another address" {
  expect key_of(each("ann+shop@example.com", "a.nn@example.com")) is some(key)
    and key != CustomerKey("ann@example.com")
}

test "the envelope keeps its case" {
  expect read_unaliased(" Ann@Example.com") is some(address)
    and address.envelope.as_str() == "Ann@Example.com"
    and address.domain == Domain("example.com")
}

test "anything but one bare address is refused" {
  text = each(
    "",
    "ann",
    "ann@",
    "@example.com",
    "Ann <ann@example.com>",
    "mailto:ann@example.com",
    "ann@example.com;",
    "ann@example.com,bo@example.com",
    "ann@example.com\r\nRCPT TO:<bo@example.com>",
  )
  expect read_unaliased(text) is none
}

test "an imitation of an ASCII address is refused" {
  text = each("ann@ｅxample.com", "Ａnn@example.com", "ann@𝐞xample.com", "ann@example\u{2024}com")
  expect read_unaliased(text) is none
}

test "an address in another script isn't taken for an imitation" {
  expect read_unaliased(each("น้ำ@example.com", "анна@пример.рф", "山田@例え.jp")) is not none
}

test "no symbol, punctuation or imitation of ASCII makes another address by clinging to one" {
  for code in 0x80..0x20000 {
    c = Char.of(u32(code)) else continue
    if c.is_space() or unicode.is_default_ignorable(c) { continue }
    if unicode.is_punctuation_or_symbol(c) or unicode.nfkd("{c}").is_ascii() {
      expect key_of("{c}ann@example.com") is none and key_of("ann@example.com{c}") is none
    }
  }
}

test "a domain that has no ASCII form is refused" { expect key_of("ann@ｶﾀ.jp") is none }

// Two ASCII addresses are the same only if they differ in case, so that's all that a key may lose.
// An xn-- label stands for other letters, and has tests of its own.
fn expect_only_case_lost(text: Str) {
  if text.cut_last('@').1 is some(host) and host.lower_ascii().contains("xn--") { return }
  if key_of(text) is some(key) { expect key == CustomerKey(text.lower_ascii()) }
}

const local_chars = "abAZ019#$&'*+-/=?^_`\{|}~."

test "every ASCII character, and every pair of them, tells addresses apart" {
  domain = each("a.example", "gmail.com", "googlemail.com")
  for c in local_chars.chars { expect key_of("a{c}b@{domain}") is not none }

  for first in u8('!')..=u8('~') {
    for second in u8('!')..=u8('~') {
      pair = "{Char(first)}{Char(second)}"
      for text in [
        "{pair}ann@{domain}",
        "an{pair}n@{domain}",
        "ann{pair}@{domain}",
        "ann@a{pair}{domain}",
      ] {
        expect_only_case_lost(text)
      }
    }
  }
}

test "the whole of a long address counts" {
  for size in 1..=63 {
    text = "{"a".repeat(size)}b@{"c".repeat(size)}.{"d".repeat(size)}.example"
    expect key_of(text) == CustomerKey(text)
  }
}

// Keeps the characters that could be in that part of an address.
fn only(text: Str, others: Str) -> Text {
  text.bytes
    .filter(byte => byte.is_letter() or byte.is_digit() or others.bytes.has(byte))
    .utf8_lossy()
}

test "no word in an ASCII address is dropped or rewritten" (name: List<Text>, domain: List<Text>) {
  for word in name + domain + [name.join(""), domain.join(".")] {
    (part, label) = (only(word, local_chars), only(word, ".-_"))
    for local in ["ann", part, "{part}ann", "ann{part}"] {
      for host in ["a.example", label, "{label}a.example", "a.example{label}", "a.{label}"] {
        if not host.ends_with(".") { expect_only_case_lost("{local}@{host}") }
      }
    }
  }
}

test "beyond ASCII, a key loses only case and how an accent is typed" {
  for code in 0x80..0x20000 {
    c = Char.of(u32(code)) else continue
    if unicode.is_default_ignorable(c) { continue }
    text = "a{c}b@a.example"
    if key_of(text) is some(key) {
      expect unicode.nfd(Text(key)) == unicode.nfd(unicode.fold_full(unicode.nfd(text)))
    }
  }
}

test "domains that differ by an accent or a script are apart" {
  domains: [Str] = ["muller.de", "müller.de", "mueller.de", "múller.de", "mуller.de"]
  local = each("jo", "zoë")
  expect Set.of(domains.filter_map(domain => key_of("{local}@{domain}"))).size == domains.size
}

expect key_of("strauß@a.example") == CustomerKey("strauss@a.example")
expect key_of("İpek@a.example") is some(key) and key != CustomerKey("ipek@a.example")

// The keys of an address that has this word before its @, and of one that has it in its domain, if
// both are valid.
fn keys_on_both_sides(word: Str) -> (CustomerKey, CustomerKey)? {
  in_domain = try read_unaliased("ann@{word}.example")

  // The envelope has the xn-- form, which is the same address.
  expect key_of(in_domain.envelope.as_str().upper_ascii()) == in_domain.customer_key
  (try key_of("{word}@a.example"), in_domain.customer_key)
}

fn expect_one_rule(words: [Text]) {
  var in_domain = Map<CustomerKey, CustomerKey>(), before_at = Map<CustomerKey, CustomerKey>()
  for word in words {
    (local, domain) = keys_on_both_sides(word) else continue
    expect in_domain.get_or_insert(local, domain) == domain
    expect before_at.get_or_insert(domain, local) == local
  }
}

test "whatever the letter, spellings are the same after the @ just if they are before it" {
  var words = List<Text>()
  for code in 0x80..0x20000 {
    c = Char.of(u32(code)) else continue
    words.push("a{c}")
    if unicode.fold_full("{c}") != "{c}" { words.push(unicode.fold_full("a{c}")) }
  }

  expect_one_rule(words)
}

const letters: [Str] = ["s", "ß", "ẞ", "σ", "ς", "Σ", "ü", "u", "\u{301}", "-", "1", "я", "例", "𐐨"]

type Word = List<u8> where it.size <= 12

test "so are whole words, in any mix of scripts and in any label" (drawn: List<Word>) {
  expect_one_rule(drawn.flat_map(choices => {
    word = choices.map(choice => letters[Int(choice) % letters.size]).join("")
    [word, unicode.upper(word), "{word}.{word}", "{unicode.upper(word)}.{word}"]
  }))
}

test "a domain that can only be written in its xn-- form follows the same rule" {
  expect key_of("ann@xn--zca031q.net") is some(key) and key == key_of("ann@xn--ss-gsx.net")
}

expect key_of("ann@xn--strae-oq.de") == CustomerKey("ann@xn--strae-oq.de")
expect key_of("ann@xn--bca.example") == key_of("ann@Ç.example")
