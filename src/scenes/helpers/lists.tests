// Long lists of addresses, for scenes about pacing.

// As in 0@a.example, 1@a.example, or with a prefix, bad0@a.example.
pub fn at_domain(domain: Str, count: Int, prefix: Str = "") -> List<Text> {
  List.filled_by(count, number => "{prefix}{number}@{domain}")
}

// The addresses of one domain after another, which are called name0.example, name1.example and so
// on.
pub fn at_domains(name: Str, count: Int, per_domain: Int = 1) -> List<Text> {
  List.filled_by(count * per_domain, number => "{number}@{name}{number / per_domain}.example")
}

// Puts the others in among the list, at `first` and then at every `step` rows.
pub fn scatter<T: Copy>(take list: List<T>, others: [T], first: Int, step: Int) -> List<T> {
  for number, other in others { list.insert(first + step * number, other) }
  list
}

// A row for each, under the heading "email,name".
pub fn named_rows(addresses: [Text]) -> Text {
  addresses.map(address => "{address},Name\n").join("")
}
