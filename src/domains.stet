// Mail domains. Each has the form that it's *mailed* in, and the one spelling that rules compare.
// Straße.de is mailed as xn--strae-oqa.de, and compared as strasse.de.
import smtp
import unicode
import ./punycode

// A domain in its one spelling, which is never sent.
pub type Domain = distinct Text

// Returns none if the text isn't a domain.
pub fn Domain.read(written: Str) -> Domain? { Domain.of_mailed(try mailed_form(written)) }

// Applies the rule for the part before the @ inside each xn-- label, so that ß is ss and ς is σ.
pub fn Domain.of_mailed(mailed: Str) -> Domain {
  if not mailed.contains("xn--") { return Domain(mailed) }
  Domain(mailed.split('.').map(label => folded_label(label) else "{label}").join("."))
}

// Without its ASCII form, a domain can't be matched with its other spellings.
pub fn Domain.is_ascii(self) -> Bool { Str(self).is_ascii() }

// In lower case, and in ASCII if it has such a form. It keeps its ß or ς.
pub fn mailed_form(written: Str) -> Text? {
  // The library converts a domain only as part of an address whose local part is ASCII.
  parsed = try smtp.Address.parse_international("x@{written.trim_suffix(".")}")
  unicode.name_key(parsed.with_ascii_domain().as_str().trim_prefix("x@"))
}

// Returns none if the label is already in its one spelling.
fn folded_label(label: Str) -> Text? {
  name = try punycode.decode(try label.strip_prefix("xn--"))
  folded = unicode.name_key(name)
  if folded == name { return none }
  if folded.is_ascii() { folded } else { "xn--{punycode.encode(folded)}" }
}

expect Domain.read("Müller.DE.") == Domain("xn--mller-kva.de")
expect Domain.read("a b") is none
expect mailed_form("Straße.de.") == "xn--strae-oqa.de"
expect Domain.read("Straße.de.") == Domain("strasse.de")
