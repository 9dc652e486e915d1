// Which answers slow a whole domain, and by how much.
import server/scenarios { run_command, start_command, wait }
import ../helpers/lists { at_domain, named_rows, scatter }
import ../helpers/scene { Server, offers }
import ../helpers/slow_scene { Habit, Servers, has_one_copy_each, mailboxes, with_job }

with scenarios, Server = scene.new_diary(), Servers = slow_scene.new_tally()

// Every fiftieth of these begins with "full".
const large_domain = scatter(
  at_domain("a.example", 980, "fine"),
  at_domain("a.example", 20, "full"),
  first: 49,
  step: 50,
)

test "a few full mailboxes don't hold up the rest of their domain" {
  habit = Habit { stage: each(:recipient, :end), objection: :full, objects_to: "full" }
  list = mailboxes(large_domain, habit)
  with_job(list, 2m, () => {
    expect run_command("send job").stdout == "980 accepted, 20 expired\n"
    expect has_one_copy_each(list.filter(box => box.address.starts_with("fine")))
    expect Servers.kept().all(kept => kept.after < 20s)

    // Each full one is tried at once, and after 2, 6, 14, 30 and 62 seconds.
    expect Servers.connections() == 980 + 20 * 6
  })
}

test "a domain that defers everyone is slowed" {
  habit = Habit { objection: each(:defer_by_policy, :busy) }
  with_job(mailboxes(large_domain, habit), 2m, () => {
    process = start_command("send job")
    wait(1m)
    expect 0 < Servers.connections() < 40
    process.signal(:kill)
  })
}

test "a domain that pushes back is slowed, and the others aren't" {
  rules: [Str] = ["busy.example:data:hang_up:5", "stuck.example:data:stall:1"]
  list =
    at_domain("busy.example", 8) + at_domain("stuck.example", 2) + at_domain("fine.example", 20)
  scene.with_job(named_rows(list), rules, () => {
    expect run_command("send job").stdout == "30 accepted\n"

    busy = offers("busy.example")
    gaps = List.filled_by(8, index => (busy[index + 1].at - busy[index].at).seconds())

    // The third is a retry, so its failure adds nothing to the gap.
    expect gaps == [1, 2, 0, 4, 8, 4, 2, 1]
    expect offers("fine.example").all(seen => seen.at < busy[1].at)
  })
}

test "a domain that hangs up on everyone is slowed" {
  list = mailboxes(at_domain("a.example", 1000), Habit { objection: :hang_up })
  with_job(list, 1m, () => {
    expect run_command("send job").stdout == "1000 expired\n"
    expect 0 < Servers.connections() < 10
  })
}
