// Which deferrals slow a large domain.
import server/scenarios { run_command, start_command, wait }
import ./slow_scene { Habit, Mailbox, Servers, has_one_copy_each, with_job }

with scenarios, Servers = slow_scene.new_tally()

// A thousand addresses at one domain. Every fiftieth begins with "full".
fn thousand(habit: Habit) -> List<Mailbox> {
  List.filled_by(1000, number => {
    name = if number % 50 == 49 { "full" } else { "fine" }
    Mailbox { address: "{name}{number}@a.example", habit }
  })
}

test "a few full mailboxes don't hold up the rest of their domain" {
  list = thousand(Habit { stage: each(:recipient, :end), objection: :full, objects_to: "full" })
  with_job(list, 2m, () => {
    expect run_command("send job").stdout == "980 accepted, 20 expired\n"
    expect has_one_copy_each(list.filter(box => box.address.starts_with("fine")))
    expect Servers.kept().all(kept => kept.after < 20s)

    // Each full one is tried at once, and after 2, 6, 14, 30 and 62 seconds.
    expect Servers.connections() == 980 + 20 * 6
  })
}

test "a domain that defers everyone is slowed" {
  with_job(thousand(Habit { objection: each(:defer_by_policy, :busy) }), 2m, () => {
    process = start_command("send job")
    wait(1m)
    expect 0 < Servers.connections() < 40
    process.signal(:kill)
  })
}
