// People who opt out once a run has begun.
import server/scenarios { start_command, wait, write_file }
import ./slow_scene { Habit, Kept, Mailbox, Servers, with_job }

with scenarios

// No conversation is over before the opt-outs come.
table Kind   | habit: Habit {
  prompt     | Habit { delay: 230ms }
  slow       | Habit { delay: 3170ms }
  greylists  | Habit { lag: 110ms, greylists: true }
  busy_first | Habit { delay: 370ms, objection: :busy, objects_to: "0-" }
}

// For each of a domain's customers, how many people behind them opt out.
type Leavers = Int where 0 <= it <= 4
type Customers = List<Leavers> where 1 <= it.size <= 4
type Domains = List<(Kind, Customers)> where it.size <= 4

// Runs a job from which everyone whose address begins with "quit" opts out just after the start.
fn acceptances(list: [Mailbox]) -> List<Kept> {
  var kept = List<Kept>()
  with Servers = slow_scene.new_tally() {
    // With one conversation, nothing is left to a race.
    with_job(list, 3m, conversations: 1, () => {
      process = start_command("send job")
      wait(100ms)
      leavers = list.map(box => box.address).filter(address => address.starts_with("quit"))
      write_file("job/opt-out.txt", leavers.join("\n"))
      _ = process.wait_for_exit(4m)
      kept = Servers.kept()
    })
  }

  kept
}

test "wherever people opt out, the rest are mailed as if they had never been on the list" (
  drawn: Domains,
) {
  var list = List<Mailbox>()
  for domain, (kind, customers) in drawn {
    for number, leavers in customers {
      names = ["{number}-"] + List.filled_by(leavers, other => "quit{number}-{other}")
      for name in names {
        list.push(Mailbox { address: "{name}@d{domain}.example", habit: kind.habit })
      }
    }
  }

  expected = acceptances(list.filter(box => not box.address.starts_with("quit")))
  found = acceptances(list)
  expect found.map(kept => kept.address) == expected.map(kept => kept.address)
  for at, kept in found { expect kept.after <= expected[at].after + 100ms }
}
