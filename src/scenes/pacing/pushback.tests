// Which deferrals slow a large domain.
import server/scenarios { run_command, start_command, wait }
import ../helpers/lists { at_domain, scatter }
import ../helpers/slow_scene { Habit, Servers, has_one_copy_each, mailboxes, with_job }

with scenarios, Servers = slow_scene.new_tally()

// Every fiftieth of these begins with "full".
const large_domain = scatter(
  at_domain("a.example", 980, "fine"),
  at_domain("a.example", 20, "full"),
  first: 49,
  step: 50,
)

test "a few full mailboxes don't hold up the rest of their domain" {
  habit = Habit { stage: each(:recipient, :end), objection: :full, objects_to: "full" }
  list = mailboxes(large_domain, habit)
  with_job(list, 2m, () => {
    expect run_command("send job").stdout == "980 accepted, 20 expired\n"
    expect has_one_copy_each(list.filter(box => box.address.starts_with("fine")))
    expect Servers.kept().all(kept => kept.after < 20s)

    // Each full one is tried at once, and after 2, 6, 14, 30 and 62 seconds.
    expect Servers.connections() == 980 + 20 * 6
  })
}

test "a domain that defers everyone is slowed" {
  habit = Habit { objection: each(:defer_by_policy, :busy) }
  with_job(mailboxes(large_domain, habit), 2m, () => {
    process = start_command("send job")
    wait(1m)
    expect 0 < Servers.connections() < 40
    process.signal(:kill)
  })
}
