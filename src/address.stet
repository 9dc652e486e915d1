// Email addresses, and when two spellings mean the same one.
import smtp
import unicode
import ./aliases { Aliases }
import ./domains { Domain }

// An address that's mailed, in lower case and with its domain's mailed form. Journals hold this,
// since aliases may change, so it mustn't change itself.
pub type AddressKey = distinct Text

// A customer, whom every rule goes by. It has the main domain, and is never sent or saved.
pub type CustomerKey = distinct Text

// This goes first by the domain's one spelling, so even with no aliases, a customer may have
// several addresses.
pub fn AddressKey.customer(self, aliases: Aliases) -> CustomerKey {
  (local_part, some(mailed)) = Str(self).cut_last('@') else return CustomerKey(Str(self))
  CustomerKey("{local_part}@{Str(aliases.main_domain(Domain.of_mailed(mailed)))}")
}

pub type Address {
  pub readonly customer_key: CustomerKey,
  pub readonly address_key: AddressKey,
  pub readonly domain: Domain,  // the main domain
  // As it was written, because a server may care about the case of the part before the @.
  pub readonly envelope: smtp.Address,
}

// Returns none unless the text is one bare address, such as ann@example.com.
pub fn Address.read(text: Str, aliases: Aliases) -> Address? {
  claim if result is some(address) { customer_key_for(text, aliases) == address.customer_key }

  address = try parse(text, aliases)

  if not address.domain.is_ascii() { return none }
  if without_noise(text).char_list().any(c => is_misleading(c)) { none } else { address }
}

// An address that isn't valid may still have a key, under which an earlier version mailed it.
pub fn customer_key_for(text: Str, aliases: Aliases) -> CustomerKey? {
  parse(text, aliases)?.customer_key
}

pub fn address_key_for(text: Str) -> AddressKey? { parse(text, Aliases.empty())?.address_key }

// Aliases change which customer an address is, and never where its mail goes or how it's recorded.
pub proof fn aliases_only_merge(text: Str, aliases: Aliases) {
  claim if Address.read(text, aliases) is some(merged)
      and Address.read(text, Aliases.empty()) returns unmerged {
    unmerged is some(plain)
      and merged.envelope == plain.envelope
      and merged.address_key == plain.address_key
      and merged.customer_key == plain.address_key.customer(aliases)
      and merged.domain == aliases.main_domain(plain.domain)
  }
}

fn parse(text: Str, aliases: Aliases) -> Address? {
  parsed = try smtp.Address.parse_international(without_noise(text).trim_suffix("."))
  (local_part, written_domain) = parsed.as_str().cut_last('@')
  domain = try domains.mailed_form(try written_domain)
  address_key = AddressKey("{unicode.name_key(local_part)}@{domain}")
  Address {
    customer_key: address_key.customer(aliases),
    address_key,
    domain: aliases.main_domain(Domain.of_mailed(domain)),
    envelope: parsed.with_ascii_domain(),
  }
}

// Curly quotes or a bullet would give an address another key. So would a full-width ｅ, which a
// server may read as e. Either could reach someone who has opted out.
fn is_misleading(c: Char) -> Bool {
  c > '\u{7f}' and (unicode.is_punctuation_or_symbol(c) or unicode.nfkc("{c}").is_ascii())
}

// Copying and pasting leaves spaces around an address, and invisible characters inside it.
pub fn without_noise(text: Str) -> Text {
  var visible = ""
  for c in text.chars {
    if not unicode.is_default_ignorable(c) { visible.push_char(c) }
  }

  unicode.trim(visible)
}
