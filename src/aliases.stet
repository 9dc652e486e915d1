// Mail domains that deliver to the same mailboxes.
import ./address { Key }

// The main domain of each alias. Both are in their one spelling.
pub type Aliases { main_domains: Map<Text, Text> }
  // One step always reaches the main domain, and a valid address could have either name.
  claim every alias, main in @main_domains {
    not @main_domains.has(main) and alias.is_ascii() and main.is_ascii()
  }

pub type Problem = not_a_domain(name: Text) | given_twice(name: Text) | main_is_alias(name: Text)

Problem is Shown {
  fn text(self) -> LogLine {
    match self {
      :not_a_domain(name) => "\"aliases\" has {name}, which isn't a domain"
      :given_twice(name) => "\"aliases\" has {name} twice"
      :main_is_alias(name) => "\"aliases\" has {name} as both a main domain and an alias"
    }
  }
}

pub fn Aliases.empty() -> Aliases { Aliases { main_domains: Map() } }

pub fn Aliases.read(written: Map<Text, Text>) -> Aliases {
  var main_domains = Map<Text, Text>()
  for name, main in written {
    alias = read_name(name)
    if main_domains.has(alias) { fail Problem.given_twice(name) }
    main_domains[alias] = read_name(main)
  }

  for _, main in main_domains {
    if main_domains.has(main) { fail Problem.main_is_alias(main) }
  }

  Aliases { main_domains }
}

pub fn Aliases.is_alias(self, domain: Str) -> Bool { @main_domains.has(domain) }

// A domain that isn't an alias is its own main domain.
pub fn Aliases.main_domain(self, domain: Str) -> Text { @main_domains.get(domain) else domain }

// The key of the same mailbox at its main domain, in that domain's one spelling.
pub fn Aliases.main_key(self, own_key: Key) -> Key {
  (local_part, some(domain)) = Text(own_key).cut_last('@') else return own_key
  Key("{local_part}@{@main_domain(address.fold_domain(domain))}")
}

// A name with no ASCII form would match no valid address, so an opt-out could be missed.
fn read_name(name: Str) -> Text {
  if address.read_domain(name) is some(domain) and domain.is_ascii() { return domain }
  fail Problem.not_a_domain(name)
}
