// Drawn jobs whose list, opt-outs and aliases change between runs, which are compared with a plain
// model of who is the same person.
import csv
import server/scenarios { run_command, write_file }
import ./helpers/job_files { Settings, read_ledger, write_settings }
import ./helpers/scene { Server, offers, with_job }

with scenarios, Server = scene.new_diary()

type Person = ann | bo

// Each domain's mail always ends the same way.
table Domain | text: Str      | action: Str | status: Str {
  a          | "a.example"    | "accept"    | "accepted"
  b          | "b.example"    | "hang_up"   | "uncertain"
  c          | "c.example"    | "refuse"    | "refused"
  below_a    | "eu.a.example" | "accept"    | "accepted"
}

data Name { person: Person, domain: Domain }

type Names = List<Name> where it.size <= 5
type Few = List<Name> where it.size <= 1

// `joins` become names of the one provider, and stay so. Its main domain is `main`, which joins
// too, or else one that no row has.
data Round { joins: List<Domain>, main: Domain?, rows: Names, opt_outs: Few, releases: Few }

type Rounds = List<Round> where it.size <= 4

fn Name.text(self) -> Text { "{@person.name}@{@domain.text}" }

// `tried` has each address whose message is accepted, uncertain or refused.
data Model { joined: Set<Domain> = Set(), tried: List<Name> = [], offered: List<Text> = [] }

fn Model.are_same(self, one: Name, other: Name) -> Bool {
  one == other
    or (one.person == other.person and @joined.has(one.domain) and @joined.has(other.domain))
}

fn Model.status_of(self, name: Name) -> Text? {
  for status in ["accepted", "uncertain", "refused"] {
    if @tried.any(other => @are_same(name, other) and other.domain.status == status) {
      return status
    }
  }

  none
}

fn Model.set_up(edit self, round: Round) {
  @joined.extend(round.joins)
  if round.main is some(domain) { @joined.add(domain) }
  main = round.main?.text else "new.example"
  names = @joined.keys().filter(domain => domain.text != main)
  aliases = Map.of(names, domain => ("{domain.text.upper_ascii()}.", "{main}"))
  write_settings(Settings { aliases })
  write_file(
    "job/recipients.csv",
    "email,name\n" + round.rows.map(row => "{row.text()},A\n").join(""),
  )
  write_file("job/opt-out.txt", round.opt_outs.map(name => name.text()).join("\n"))
}

fn Model.release(edit self, name: Name) {
  is_allowed = @status_of(name) is some("uncertain" | "refused")
  expect run_command("release job {name.text()}").exit_code == if is_allowed { 0 } else { 2 }
  if is_allowed { @tried = @tried.filter(other => not @are_same(name, other)) }
}

// Returns the address, the status and the lines of each row of the ledger.
fn Model.send(edit self, round: Round) -> List<(Text, Text, Text)> {
  var ledger = List<(Text, Text, Text)>()
  for at, name in round.rows {
    if round.rows[..at].any(earlier => @are_same(name, earlier)) { continue }
    if @status_of(name) is none and not round.opt_outs.any(other => @are_same(name, other)) {
      @tried.push(name)
      @offered.push(name.text())
    }

    var lines = List<Text>()
    for index, row in round.rows {
      if @are_same(name, row) { lines.push("{index + 2}") }
    }

    ledger.push((name.text(), @status_of(name) else "suppressed", lines.join(" ")))
  }

  ledger
}

test "whatever is added to the aliases, just the model's addresses are mailed" (rounds: Rounds) {
  rules = Domain.all.map(domain => "{domain.text}:end:{domain.action}")
  with_job("", rules.map(rule => rule[..]), () => {
    var model = Model {}
    for round in rounds {
      model.set_up(round)
      for name in round.releases { model.release(name) }

      expected = model.send(round)
      expect run_command("send job").exit_code <= 1
      ledger = csv.rows(read_ledger(), ',')
      expect ledger[1..].map(row => (row[0], row[1], row[4])) == expected
      expect offers("").map(seen => seen.event.recipient).sorted() == model.offered.sorted()
    }
  })
}
