// What a few addresses that keep failing may cost the rest of their domain.
import sim
import server/scenarios { run_command, start_command, wait }
import ../helpers/lists { at_domain, scatter }
import ../helpers/slow_scene {
  Habit, Mailbox, Objection, Servers, has_one_copy_each, mailboxes, with_job,
}

with scenarios, Servers = slow_scene.new_tally()

// Their server objects to those that begin with "bad".
fn picky_domain(prefix: Str, count: Int, objection: Objection) -> List<Mailbox> {
  mailboxes(at_domain("a.example", count, prefix), Habit { objection, objects_to: "bad" })
}

test "five bad addresses at the top don't stop the rest, and are retried" {
  objection = each(Objection.hang_up, Objection.busy)
  (bad, good) = (picky_domain("bad", 5, objection), picky_domain("good", 1000, objection))
  with_job(bad + good, 2m, () => {
    result = run_command("send job")
    expect result.stdout == "1000 accepted, 5 expired\n" and has_one_copy_each(good)
    expect bad.all(box => result.stderr.count("{box.address}: not sent yet") >= 2)
  })
}

test "nor do they after a restart" {
  sim.set_max_delay(0ms)
  good = picky_domain("good", 1000, :hang_up)
  list = scatter(good, picky_domain("bad", 5, :hang_up), first: 50, step: 101)
  with_job(list, 1h, () => {
    first = start_command("send job")
    while Servers.kept().size < 600 { wait(1ms) }
    first.signal(:term)
    expect first.wait_for_exit(1m) is not none and Servers.kept().size < 700

    second = start_command("send job")
    wait(30s)
    expect has_one_copy_each(good)
    second.signal(:kill)
  })
}
