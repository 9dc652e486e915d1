// What silent and slow servers may cost the other domains, and what making room may cost them.
import sim
import server/scenarios { CommandResult, remove_file, run_command, start_command, wait, write_file }
import ../helpers/job_files { statuses }
import ../helpers/lists { at_domain, at_domains, scatter }
import ../helpers/slow_scene {
  Habit, Mailbox, Servers, dead, greylisting, has_one_copy_each, mailboxes, prompt, with_job,
}

with scenarios, Servers = slow_scene.new_tally()

const slow = Habit { delay: 8s }

// One mailbox at each of this many domains.
fn silent_domains(count: Int) -> List<Mailbox> { mailboxes(at_domains("dead", count), dead) }

// This many mailboxes at one domain.
fn healthy_domain(count: Int, habit: Habit = prompt) -> List<Mailbox> {
  mailboxes(at_domain("fine.example", count), habit)
}

fn expect_only_the_dead_expire(list: [Mailbox]) {
  with_job(list, 2m, () => {
    result = run_command("send job")
    expect result.stdout == "980 accepted, 20 expired\n" and result.exit_code == 1
    expect has_one_copy_each(list.filter(box => box.habit != dead))
    expect Servers.kept().all(kept => kept.after < 1m)
    expect Servers.most_open() == 16
  })
}

test "silent domains here and there don't stop a large domain" {
  expect_only_the_dead_expire(scatter(healthy_domain(980), silent_domains(20), first: 9, step: 50))
}

test "silent domains at the top don't stop a large domain" {
  expect_only_the_dead_expire(silent_domains(20) + healthy_domain(980))
}

test "silent domains don't stop many small domains" {
  small = mailboxes(at_domains("fine", 980), prompt)
  expect_only_the_dead_expire(scatter(small, silent_domains(20), first: 9, step: 50))
}

test "two silent domains don't keep both of two conversations" {
  with_job(silent_domains(2) + healthy_domain(1), 30s, conversations: 2, () => {
    expect run_command("send job").stdout == "1 accepted, 2 expired\n"
    expect Servers.most_open() == 2
  })
}

test "silent domains don't stop a domain that has deferred a message" {
  silent = silent_domains(each(16, 20, 40))
  list = if each(true, false) {
    silent + healthy_domain(10, greylisting)
  } else {
    healthy_domain(10, greylisting) + silent
  }

  with_job(list, 2m, () => {
    expect run_command("send job").stdout == "10 accepted, {silent.size} expired\n"
    expect has_one_copy_each(healthy_domain(10))
  })
}

test "slow servers still get their mail" {
  list = mailboxes(at_domains("slow", 20), slow) + healthy_domain(980)
  with_job(list, 10m, () => {
    result = run_command("send job")
    expect result.stdout == "1000 accepted\n" and result.exit_code == 0
    expect has_one_copy_each(list)
  })
}

test "a slow server gets mail, though each of its customers has a domain of their own" {
  (habit, at_least) = each(
    (Habit { greeting_delay: 12s }, 70),
    (Habit { delay: 12s }, 70),
    (Habit { greeting_delay: 12s, delay: 12s }, 30),
  )
  with_job(mailboxes(at_domains("slow", 1000), habit), 130s, () => {
    _ = run_command("send job")
    accepted = Servers.kept().size
    expect accepted >= at_least
    expect statuses().count(status => status == "expired") == 1000 - accepted
  })
}

test "a hundred silent domains at the top delay the rest by about a minute" {
  sim.set_max_delay(0ms)  // The simulated disk would take 17 s over the 980.
  with_job(silent_domains(100) + healthy_domain(980), 70s, () => {
    expect run_command("send job").stdout == "980 accepted, 100 expired\n"
  })
}

test "the answer to a message that was handed over is awaited, whoever is waiting" {
  list = mailboxes(at_domains("late", 2), Habit { stage: :end, delay: 20s }) + healthy_domain(1)
  with_job(list, 10m, conversations: 2, () => {
    expect run_command("send job") == CommandResult { stdout: "3 accepted\n" }
    expect has_one_copy_each(list) and Servers.hang_ups() == 0
  })
}

test "nothing is cut off while no other domain is waiting" {
  list = mailboxes(at_domains("slow", 16), Habit { delay: 4m })
  with_job(list, 5m, () => {
    expect run_command("send job") == CommandResult { stdout: "16 accepted\n" }
    expect Servers.hang_ups() == 0
  })
}

test "a job's only conversation isn't cut off" {
  list = mailboxes(at_domains("slow", 1), slow) + healthy_domain(1)
  with_job(list, 1m, conversations: 1, () => {
    expect run_command("send job") == CommandResult { stdout: "2 accepted\n" }
  })
}

test "nothing is cut off while sending is paused" {
  with_job(silent_domains(2) + healthy_domain(1), 2m, conversations: 2, () => {
    process = start_command("send job")
    wait(1s)
    remove_file("job/opt-out.txt")
    wait(1m)
    expect Servers.hang_ups() == 0

    write_file("job/opt-out.txt", "")
    wait(6s)
    expect Servers.hang_ups() == 1 and has_one_copy_each(healthy_domain(1))
    expect process.wait_for_exit(1m) == 1
  })
}

test "an answer that comes as its conversation is cut off delivers one copy" {
  habit = Habit { stage: :data, delay: 5s + 10ms * each(0..15) }
  list = mailboxes(at_domains("slow", 2), habit) + healthy_domain(1)
  with_job(list, 1m, conversations: 2, () => {
    expect run_command("send job").stdout == "3 accepted\n"
    expect has_one_copy_each(list)
  })
}

type Kind = prompt | greylisting | slow(Stage) | very_slow(Stage) | silent(Stage)
type Stage = slow_scene.Stage where it is not :end
type Messages = Int where 1 <= it <= 3
type Domains = List<(Kind, Messages)> where it.size <= 8
type Conversations = Int where 2 <= it <= 5

fn Kind.habit(self) -> Habit {
  match self {
    :prompt => prompt
    :greylisting => greylisting
    :slow(stage) => Habit { stage, delay: 8s }
    :very_slow(stage) => Habit { stage, delay: 299s }
    :silent(stage) => Habit { stage, delay: forever }
  }
}

test "whoever is silent or slow, the others wait only seconds, and all who answer get one copy" (
  drawn: Domains,
  conversations: Conversations,
) {
  var list = List<Mailbox>()
  for domain, (kind, messages) in drawn + [(:prompt, 3), (:greylisting, 2)] {
    list.append(mailboxes(at_domain("d{domain}.example", messages), kind.habit()))
  }

  with_job(list, 4h, conversations, () => {
    _ = run_command("send job")
    expect has_one_copy_each(list.filter(box => box.habit.delay != forever))
    for row, status in statuses() {
      expect status == if list[row].habit.delay == forever { "expired" } else { "accepted" }
    }

    expect Servers.most_open() <= conversations

    // At worst, each of the others' messages goes first, and takes five seconds to be found out.
    longest_wait = 1s + 5500ms * list.count(box => box.habit.delay > 0s)

    // A greylisting domain also waits out its own gaps, and then for a retry to be found out.
    longest_greylisted_wait = longest_wait + 10s * list.count(box => box.habit.greylists)
    for kept in Servers.kept() {
      habit = list.first_where(box => box.address == kept.address)?.habit
      if habit == prompt { expect kept.after <= longest_wait }
      if habit == greylisting { expect kept.after <= longest_greylisted_wait }
    }
  })
}

type Seconds = Int where 6 <= it <= 60
type DomainCount = Int where 8 <= it <= 400
type ManyConversations = Int where 2 <= it <= 8

test "however slow a server is, and however many domains it has, it gets about half" (
  seconds: Seconds,
  stage: Stage,
  greeting_seconds: Seconds?,
  domain_count: DomainCount,
  conversations: ManyConversations,
) {
  habit = Habit { stage, delay: 1s * seconds, greeting_delay: 1s * (greeting_seconds else 0) }
  addresses = List.filled_by(400, number => "{number}@d{number % domain_count}.example")
  list = mailboxes(addresses, habit)

  // There's time for eight messages in each conversation, of which two may go on finding that out.
  with_job(list, (habit.delay + habit.greeting_delay) * 8, conversations, () => {
    _ = run_command("send job")
    expect Servers.kept().size >= conversations / 2 * 6
    expect not statuses().has("uncertain")
  })
}

test "silent domains at the top leave over half for a server that's only a little slow" {
  list = silent_domains(each(8, 20)) + mailboxes(at_domains("slow", 600), slow)
  with_job(list, 200s, () => {
    _ = run_command("send job")

    // With no silent domains, there would be time for 400.
    expect Servers.kept().size > 200
  })
}
