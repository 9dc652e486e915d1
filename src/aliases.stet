// Mail domains that deliver to the same mailboxes.
import ./domains { Domain }

// The main domain of each alias.
pub type Aliases { main_domains: Map<Domain, Domain> }
  // One step always reaches the main domain, and a valid address could have either name.
  claim every alias, main in @main_domains {
    not @main_domains.has(main) and alias.is_ascii() and main.is_ascii()
  }

pub type Problem = not_a_domain(name: Text) | given_twice(name: Text) | main_is_alias(name: Text)

Problem is Shown {
  fn text(self) -> LogLine {
    match self {
      :not_a_domain(name) => "\"aliases\" has {name}, which isn't a domain"
      :given_twice(name) => "\"aliases\" has {name} twice"
      :main_is_alias(name) => "\"aliases\" has {name} as both a main domain and an alias"
    }
  }
}

pub fn Aliases.empty() -> Aliases { Aliases { main_domains: Map() } }

pub fn Aliases.read(written: Map<Text, Text>) -> Aliases {
  var main_domains = Map<Domain, Domain>()
  for name, main in written {
    alias = read_name(name)
    if main_domains.has(alias) { fail Problem.given_twice(name) }
    main_domains[alias] = read_name(main)
  }

  for _, main in main_domains {
    if main_domains.has(main) { fail Problem.main_is_alias(Text(main)) }
  }

  Aliases { main_domains }
}

pub fn Aliases.is_alias(self, domain: Domain) -> Bool { @main_domains.has(domain) }

// A domain that isn't an alias is its own main domain.
pub fn Aliases.main_domain(self, take domain: Domain) -> Domain {
  @main_domains.get(domain) else domain
}

// A name with no ASCII form would match no valid address, so an opt-out could be missed.
fn read_name(name: Str) -> Domain {
  if Domain.read(name) is some(domain) and domain.is_ascii() { return domain }
  fail Problem.not_a_domain(name)
}
