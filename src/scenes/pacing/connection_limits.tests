// How many connections are open at once, as the servers count them.
import server/scenarios { kill, run_command, start_command, wait, write_file }
import ../helpers/job_files { Settings, write_settings }
import ../helpers/lists { at_domain, at_domains, named_rows }
import ../helpers/scene { Server, offers }
import ../helpers/slow_scene {
  Habit, Mailbox, Objection, Servers, Stage, mailboxes, settings_for, with_job,
}

with scenarios, Server = scene.new_diary(), Servers = slow_scene.new_tally()

// Each domain has this many mailboxes.
fn domain_for_each(habits: [Habit], count: Int) -> List<Mailbox> {
  var list = List<Mailbox>()
  for number, habit in habits {
    list.append(mailboxes(at_domain("d{number}.example", count), habit))
  }

  list
}

test "no more conversations are held than the job allows" {
  conversations = each(1, 2, 5)
  habit = Habit { stage: each(Stage.all), delay: each(1s, forever) }
  with_job(domain_for_each(List.filled(6, habit), 2), 1m, conversations, () => {
    _ = run_command("send job")
    expect Servers.most_open() == conversations
  })
}

test "a domain has no more conversations than the job allows each" {
  limit = each(1, 3)
  list = domain_for_each([Habit { delay: 1s }], 20)
  with_job(list, 1m, () => {
    write_settings(Settings { ..settings_for(list, 1m), conversations_per_domain: limit })
    expect run_command("send job").stdout == "20 accepted\n"
    expect Servers.most_open() == limit
  })
}

test "a domain and its alias share the main domain's server and its conversations" {
  main_domain = mailboxes(at_domain("mail.example", 1), Habit { stage: :end, delay: 50ms })
  with_job(main_domain, 1m, () => {
    // Nothing listens at the default server, so only the main domain's can take a message.
    write_settings(Settings {
      ..settings_for(main_domain, 1m),
      server: "127.0.0.1:9",
      aliases: Map.of_pairs([("oldmail.example", "mail.example")]),
      conversations_per_domain: 2,
    })

    list = at_domain("oldmail.example", 100, "old") + at_domain("mail.example", 100)
    write_file("job/recipients.csv", "email\n{list.join("\n")}")
    expect run_command("send job").stdout == "200 accepted\n"
    expect Servers.kept().map(kept => kept.address).sorted() == list.sorted()
    expect Servers.most_open() == 2
  })
}

test "a connection is closed however its conversation ends" {
  habit = Habit { stage: each(Stage.all), objection: each(none, :defer, :refuse, :babble) }

  // The second domain's one silent conversation keeps the run going.
  with_job(domain_for_each([habit, Habit { delay: forever }], 1), 1m, () => {
    process = start_command("send job")
    wait(1s)
    expect Servers.open() == 1
    process.signal(:kill)
  })
}

type Pause = brief | long | endless
type Drawn = List<(Stage, Pause, Objection?)> where it.size <= 6
type Conversations = Int where 1 <= it <= 4

table length_of(pause: Pause) -> Duration {
  :brief   => 300ms
  :long    => 7s
  :endless => forever
}

test "whatever the servers do, no more connections are open than the job allows" (
  drawn: Drawn,
  conversations: Conversations,
) {
  habits =
    drawn.map(((stage, pause, objection)) => Habit { stage, delay: length_of(pause), objection })
  with_job(domain_for_each(habits + [Habit { delay: 300ms }], 4), 2m, conversations, () => {
    _ = run_command("send job")
    expect 1 <= Servers.most_open() <= conversations
  })
}

test "conversations that were idle join in as a domain earns them" {
  scene.with_job(named_rows(at_domain("a.example", 11)), ["*:end:delay"], () => {
    expect run_command("send job").stdout == "11 accepted\n"

    // Each takes 2 s. The domain earns a conversation for each one that ends, up to four.
    all = offers("")
    expect all.map(seen => (seen.at - all[0].at).seconds()) == [0, 2, 2, 4, 4, 4, 4, 6, 6, 6, 6]
  })
}

test "a third domain gets no offer until one of two conversations makes room" {
  scene.with_job(named_rows(at_domains("d", 3, per_domain: 2)), ["*:data:stall"], () => {
    write_settings(Settings { conversations: 2 })
    _ = start_command("send job")
    wait(4s)
    expect offers("").size == 2

    // One of them makes room for the third domain.
    wait(1m)
    expect offers("").size == 3
    kill()
  })
}
