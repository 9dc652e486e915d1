// How domains share the conversations when some of their servers are slow, but never quiet.
import server/scenarios { CommandResult, run_command }
import ../helpers/lists { at_domains }
import ../helpers/slow_scene {
  Habit, Kept, Mailbox, Servers, has_one_copy_each, mailboxes, prompt, with_job,
}

with scenarios, Servers = slow_scene.new_tally()

const sluggish = Habit { lag: 4s }

fn kept_at(name: Str) -> List<Kept> {
  Servers.kept().filter(kept => kept.address.contains("@{name}"))
}

test "slow servers don't starve a prompt one" {
  list = mailboxes(at_domains("slow", 20, per_domain: 50), sluggish)
    + mailboxes(at_domains("fine", 1, per_domain: 980), prompt)
  with_job(list, 2m, () => {
    expect run_command("send job").exit_code == 1
    expect kept_at("fine").count(kept => kept.after < 1m) == 980
    expect kept_at("slow").size >= 60
    expect Set.of(Servers.kept().map(kept => kept.address)).size == Servers.kept().size
  })
}

test "a list of slow servers keeps every conversation busy" {
  list = mailboxes(at_domains("slow", 20, per_domain: 8), sluggish)
  with_job(list, 10m, () => {
    expect run_command("send job") == CommandResult { stdout: "160 accepted\n" }
    expect has_one_copy_each(list) and Servers.hang_ups() == 0

    // That's ten rounds of sixteen, each with six replies.
    expect Servers.kept().all(kept => kept.after < 24s * 10)
  })
}

table Slowness | lag: Duration | last_delay: Duration {
  slight       | 100ms         | 0s
  marked       | 700ms         | 0s
  nearly_quiet | 4900ms        | 0s
  at_the_end   | 0s            | 30s
}

type SlowDomains = List<Slowness> where 1 <= it.size <= 8
type PromptDomains = Int where 1 <= it <= 3
type Conversations = Int where 2 <= it <= 5

test "once a prompt domain has had a turn, no mix of slow servers holds it up" (
  drawn: SlowDomains,
  prompt_domains: PromptDomains,
  is_listed_first: Bool,
  conversations: Conversations,
) {
  var slow = List<Mailbox>()
  for number, kind in drawn {
    habit = Habit { lag: kind.lag, stage: :end, delay: kind.last_delay }
    slow.append(mailboxes(at_domains("slow{number}-", 1, per_domain: 6), habit))
  }

  fine = mailboxes(at_domains("fine", prompt_domains, per_domain: 12), prompt)
  list = if is_listed_first { fine + slow } else { slow + fine }
  with_job(list, 1h, conversations, () => {
    expect run_command("send job").exit_code == 0
    expect has_one_copy_each(list) and Servers.hang_ups() == 0
    for domain in 0..prompt_domains {
      times = kept_at("fine{domain}").map(kept => kept.after)

      // A message takes under 25 ms here, and at worst they all share one conversation.
      expect times[times.size - 1] - times[0] < 25ms * fine.size
    }
  })
}

test "prompt domains with a great deal of mail leave half for the slow ones" {
  fine = mailboxes(at_domains("fine", 3, per_domain: 300), Habit { lag: 30ms })
  slow = mailboxes(at_domains("slow", 4, per_domain: 10), sluggish)
  with_job(if each(true, false) { fine + slow } else { slow + fine }, 50s, conversations: 4, () => {
    expect run_command("send job").exit_code == 1

    // Two conversations get through 4 slow messages in that time, or 555 prompt ones.
    expect kept_at("slow").size >= 4 and 250 <= kept_at("fine").size < 600
  })
}
