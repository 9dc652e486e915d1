// Drawn jobs, whose ledgers and messages are compared with what the spec says of each customer.
import server/scenarios { run_command, start_command, wait, write_file }
import ./helpers/job_files { Settings, statuses, write_settings }
import ./helpers/scene { Server, kept, offers, with_job }

with scenarios, Server = scene.new_diary()

// How the server treats one customer, what the ledger then says, and how many copies arrive.
table Fate        | rule: Str            | status: Str | copies: Int {
  accepted        | "end:accept"         | "accepted"  | 1
  accepted_slowly | "end:delay"          | "accepted"  | 1
  greylisted      | "recipient:defer:2"  | "accepted"  | 1
  deferred_at_end | "end:defer:1"        | "accepted"  | 1
  dropped_early   | "data:hang_up:1"     | "accepted"  | 1
  stalled_early   | "data:stall:1"       | "accepted"  | 1
  unknown         | "recipient:refuse:1" | "refused"   | 0
  refused_at_end  | "end:refuse:1"       | "refused"   | 0
  dropped_at_end  | "end:hang_up:1"      | "uncertain" | 1
  always_full     | "recipient:defer"    | "expired"   | 0
}

type Listing = once | twice | renamed | named_later | nameless | opted_out
type Domain = a | b | c

data Person { domain: Domain, listing: Listing, fate: Fate }

type People = List<Person> where it.size <= 8
type Conversations = Int where 1 <= it <= 4

fn address_of(people: [Person], number: Int) -> Text {
  "p{number}@{people[number].domain.name}.example"
}

// Each person's first row, and then any second rows, which spell their addresses another way.
fn rows_for(people: [Person]) -> Text {
  var first = "", second = ""
  for number, person in people {
    address = address_of(people, number)
    name = if person.listing is :named_later | :nameless { "\u{200b}" } else { "Name {number}" }
    first.add("{address},{name}\n")
    if person.listing is :twice { second.add("{address.upper_ascii()}, Name {number} \n") }
    if person.listing is :renamed { second.add("{address.upper_ascii()},Someone else\n") }
    if person.listing is :named_later { second.add(" {address}. ,Name {number}\n") }
  }

  first + second
}

fn opt_outs_for(people: [Person]) -> Text {
  var list = ""
  for number, person in people {
    if person.listing is :opted_out { list.add("{address_of(people, number).upper_ascii()}.\n") }
  }

  list
}

fn Person.is_held(self, does_first_win: Bool) -> Bool {
  @listing is :nameless or (@listing is :renamed and not does_first_win)
}

fn expect_as_specified(people: [Person], does_first_win: Bool) {
  expect statuses().size == people.size
  for number, person in people {
    address = address_of(people, number)
    if person.is_held(does_first_win) or person.listing is :opted_out {
      expect statuses()[number] == "suppressed" and offers(address).is_empty()
    } else {
      expect statuses()[number] == person.fate.status
      expect kept().count(recipient => recipient == address) == person.fate.copies
    }

    for seen in Server.seen() {
      if seen.event.stage is :end and seen.event.recipient == address {
        expect seen.event.message.contains("\nTo: {address}\n")
        expect seen.event.message.ends_with("\n\nDear Name {number},\nour terms change.\n")
      }
    }
  }
}

test "everyone gets the status and the notice that are theirs, even across a restart" (
  people: People,
  conversations: Conversations,
  is_interrupted: Bool,
  does_first_win: Bool,
) {
  rules = List.filled_by(people.size, number => {
    "{address_of(people, number)}:{people[number].fate.rule}"
  })

  with_job(rows_for(people), rules.map(rule => rule[..]), () => {
    write_file("job/opt-out.txt", opt_outs_for(people))
    first_wins: List<Text>? = if does_first_win { ["name"] } else { none }
    write_settings(Settings { conversations, reply_seconds: 20, first_wins })
    if is_interrupted {
      process = start_command("send job")
      wait(1500ms)
      process.signal(:term)
      _ = process.wait_for_exit(1m)
    }

    is_everyone_told = people.all(person => {
      person.listing is :opted_out
        or (not person.is_held(does_first_win) and person.fate.status == "accepted")
    })

    expect run_command("send job").exit_code == if is_everyone_told { 0 } else { 1 }
    expect_as_specified(people, does_first_win)
  })
}
