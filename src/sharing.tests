// How domains share the conversations when some of their servers are slow, but never quiet.
import server/scenarios { CommandResult, run_command }
import ./slow_scene { Habit, Kept, Mailbox, Servers, has_one_copy_each, prompt, with_job }

with scenarios, Servers = slow_scene.new_tally()

const sluggish = Habit { lag: 4s }

// This many addresses at each of this many domains.
fn block(name: Str, domains: Int, addresses: Int, habit: Habit) -> List<Mailbox> {
  List.filled_by(domains * addresses, number => {
    Mailbox { address: "{number}@{name}{number / addresses}.example", habit }
  })
}

fn kept_at(name: Str) -> List<Kept> {
  Servers.kept().filter(kept => kept.address.contains("@{name}"))
}

test "slow servers don't starve a prompt one" {
  with_job(block("slow", 20, 50, sluggish) + block("fine", 1, 980, prompt), 2m, () => {
    expect run_command("send job").exit_code == 1
    expect kept_at("fine").count(kept => kept.after < 1m) == 980
    expect kept_at("slow").size >= 60
    expect Set.of(Servers.kept().map(kept => kept.address)).size == Servers.kept().size
  })
}

test "a list of slow servers keeps every conversation busy" {
  list = block("slow", 20, 8, sluggish)
  with_job(list, 10m, () => {
    expect run_command("send job") == CommandResult { stdout: "160 accepted\n" }
    expect has_one_copy_each(list) and Servers.hang_ups() == 0

    // That's ten rounds of sixteen, each with six replies.
    expect Servers.kept().all(kept => kept.after < 24s * 10)
  })
}
