import server/scenarios {
  CommandResult, kill, move_clock, power_loss, read_file, remove_file, run_command, start_command,
  wait, write_file,
}
import ./scenes/helpers/job_files {
  Settings, journal_heading, statuses, usual_deadline, write_settings,
}
import ./scenes/helpers/lists { at_domain, at_domains, named_rows }
import ./scenes/helpers/scene { Server, kept, offers, with_job }

with scenarios, Server = scene.new_diary()

test "the closing ledger has every kind of ending" {
  rows = """
    ann@a.example,Ann
    gone@a.example,Bo
    quit@a.example,Cy
    blank@a.example,
    full@b.example,Di
    mute@c.example,Ed
    ANN@a.example,Ann
    """
  rules: [Str] = [
    "gone@a.example:recipient:refuse",
    "full@b.example:recipient:defer",
    "mute@c.example:end:hang_up",
  ]

  with_job(rows, rules, () => {
    write_file("job/opt-out.txt", "Quit@A.example\n")
    result = run_command("send job")
    expect result.exit_code == 1
    expect result.stdout == "1 accepted, 1 refused, 2 suppressed, 1 expired, 1 uncertain\n"
    expect result.stderr.starts_with("line 5: blank@a.example: held back: no value for name\n")
    expect statuses() == ["accepted", "refused", "suppressed", "suppressed", "expired", "uncertain"]

    expect kept() == ["ann@a.example", "mute@c.example"]
    expect offers("quit@a.example").is_empty() and offers("blank@a.example").is_empty()
    expect offers("gone@a.example").size == 1
  })
}

test "each customer gets their own notice, and a second run sends nothing" {
  with_job("ann@a.example,Ann\nbo@b.example,Bo", () => {
    for _ in 0..2 {
      expect run_command("send job") == CommandResult { stdout: "2 accepted\n" }
    }

    expect kept() == ["ann@a.example", "bo@b.example"]
    for seen in Server.seen().filter(seen => seen.event.keeps_message()) {
      name = if seen.event.recipient == "ann@a.example" { "Ann" } else { "Bo" }
      expect seen.event.message.contains("\nSubject: New terms\n")
      expect seen.event.message.ends_with("\n\nDear {name},\nour terms change.\n")
    }
  })
}

test "a safe failure at any stage is retried, and delivers one copy" {
  rule = each(
    ["greeting", "hello", "sender", "recipient", "data"].flat_map(
      stage => ["defer", "hang_up", "stall"].map(action => "*:{stage}:{action}:2")
    ) + ["*:end:defer:2"]
  )

  with_job("ann@a.example,Ann", [rule], () => {
    expect run_command("send job").stdout == "1 accepted\n"
    expect kept() == ["ann@a.example"]
  })
}

test "an uncertain message isn't sent again by a later run" {
  with_job("ann@a.example,Ann", ["*:end:{each("hang_up", "stall")}:1"], () => {
    for _ in 0..2 { expect run_command("send job").stdout == "1 uncertain\n" }
    expect offers("").size == 1
  })
}

test "a run that's killed while it waits for the answer leaves the message uncertain" {
  with_job("ann@a.example,Ann\nbo@a.example,Bo", ["ann@a.example:end:stall:1"], () => {
    _ = start_command("send job")
    wait(5s)
    if each(true, false) { kill() } else { power_loss() }

    expect run_command("send job").exit_code == 1
    expect statuses() == ["uncertain", "accepted"]
    expect kept() == ["ann@a.example", "bo@a.example"]
  })
}

test "a domain that pushes back is slowed, and the others aren't" {
  rules: [Str] = ["busy.example:data:hang_up:5", "stuck.example:data:stall:1"]
  list =
    at_domain("busy.example", 8) + at_domain("stuck.example", 2) + at_domain("fine.example", 20)
  with_job(named_rows(list), rules, () => {
    expect run_command("send job").stdout == "30 accepted\n"

    busy = offers("busy.example")
    gaps = List.filled_by(8, index => (busy[index + 1].at - busy[index].at).seconds())

    // The third is a retry, so its failure adds nothing to the gap.
    expect gaps == [1, 2, 0, 4, 8, 4, 2, 1]
    expect offers("fine.example").all(seen => seen.at < busy[1].at)
  })
}

test "a third domain gets no offer until one of two conversations makes room" {
  with_job(named_rows(at_domains("d", 3, per_domain: 2)), ["*:data:stall"], () => {
    write_settings(Settings { conversations: 2 })
    _ = start_command("send job")
    wait(4s)
    expect offers("").size == 2

    // One of them makes room for the third domain.
    wait(1m)
    expect offers("").size == 3
    kill()
  })
}

test "a domain can have a server of its own" {
  with_job("ann@a.example,Ann\nbo@b.example,Bo", () => {
    write_settings(Settings { servers: Map.of_pairs([("B.example", "127.0.0.1:9")]) })
    expect run_command("send job").exit_code == 1
    expect statuses() == ["accepted", "expired"]
  })
}

test "a message is tried until the deadline, and again if that's put back" {
  with_job("ann@a.example,Ann", ["*:recipient:defer:12"], () => {
    started = Clock.monotonic()
    expect run_command("send job").stdout == "1 expired\n"
    expect (Clock.monotonic() - started - 1h).abs() < 1m
    expect offers("").size == 12

    expect run_command("send job").stdout == "1 expired\n"
    expect offers("").size == 12

    write_settings(Settings { deadline: usual_deadline + 1h })
    expect run_command("send job").stdout == "1 accepted\n"
  })
}

test "a conversation that's under way at the deadline doesn't hand its message over" {
  with_job("ann@a.example,Ann", ["*:data:delay"], () => {
    process = start_command("send job")
    wait(1s)
    move_clock(1h)
    expect process.wait_for_exit(1m) == 1
    expect offers("").size == 1 and kept().is_empty()
    expect statuses() == ["expired"]
  })
}

test "a held message goes out once the list is mended" {
  with_job("ann@a.example,Ann\nbo@a.example,", () => {
    expect run_command("send job").exit_code == 1
    write_file("job/recipients.csv", "email,name\nbo@a.example,Bo\nANN@a.example,Ann")
    expect run_command("send job") == CommandResult { stdout: "2 accepted\n" }
    expect kept() == ["ann@a.example", "bo@a.example"]
  })
}

test "a second run is refused while the first is working" {
  with_job("ann@a.example,Ann", ["*:data:stall:1"], () => {
    first = start_command("send job")
    wait(1s)
    expect run_command("send job")
      == CommandResult { exit_code: 3, stderr: "mailer: another run is working on this job\n" }
    expect run_command("status job").stderr == "1 waiting\n"
    expect first.wait_for_exit(10m) == 0
  })
}

test "a damaged journal stops the run before anyone is contacted" {
  with_job("ann@a.example,Ann", () => {
    write_file("job/out/journal", journal_heading + "00000000 \{}\n")
    result = run_command("send job")
    expect result.exit_code == 3 and result.stderr.contains("line 2 is damaged")
    expect Server.seen().is_empty()
  })
}

test "a journal that's removed late in a run doesn't make a sent message expired" {
  with_job("ann@a.example,Ann\nbo@b.example,Bo", ["b.example:recipient:defer"], () => {
    process = start_command("send job")
    wait(59m)  // Bo's last try is over, so nothing more is written.
    remove_file("job/out/journal")
    expect process.wait_for_exit(2m) == 3
    expect process.stderr().ends_with("\"job/out/journal\": no such file or folder\n")
    expect read_file("job/out/ledger.csv") is none
  })
}

test "full-width letters in either list don't get past an opt-out" {
  (listed, opted_out, exit_code) =
    each(("ann@ａ.example", "ann@a.example", 1), ("ann@a.example", "ａｎｎ@a.example", 2))
  with_job("{listed},Ann", () => {
    write_file("job/opt-out.txt", opted_out)
    expect run_command("send job").exit_code == exit_code
    expect Server.seen().is_empty()
  })
}

test "someone who opts out while their message waits isn't contacted again" {
  with_job("ann@a.example,Ann", ["*:recipient:defer:1"], () => {
    process = start_command("send job")
    wait(1s)
    write_file("job/opt-out.txt", "ann@a.example")
    expect process.wait_for_exit(1m) == 0
    expect offers("").size == 1 and statuses() == ["suppressed"]
  })
}

test "someone who opts out just before the deadline is suppressed, and not expired" {
  with_job("ann@a.example,Ann", ["*:recipient:defer"], () => {
    process = start_command("send job")
    wait(59m + 58s)
    write_file("job/opt-out.txt", "ann@a.example")
    expect process.wait_for_exit(1m) == 0
    expect statuses() == ["suppressed"]
  })
}

test "someone who opts out during their conversation gets no message" {
  with_job("ann@a.example,Ann", ["*:data:delay"], () => {
    process = start_command("send job")
    wait(1s)
    write_file("job/opt-out.txt", "ann@a.example")
    expect process.wait_for_exit(1m) == 0
    expect kept().is_empty() and statuses() == ["suppressed"]
  })
}

test "sending pauses while the opt-out list can't be read" {
  with_job("ann@a.example,Ann\nbo@a.example,Bo", ["*:data:delay:1"], () => {
    process = start_command("send job")
    wait(1s)
    if each(true, false) {
      remove_file("job/opt-out.txt")
    } else {
      write_file("job/opt-out.txt", "Bo")
    }

    wait(5m)
    expect kept().is_empty() and offers("").size == 1
    expect process.stderr().count("sending is paused") == 1

    write_file("job/opt-out.txt", "bo@a.example")
    expect process.wait_for_exit(1m) == 0
    expect kept() == ["ann@a.example"] and statuses() == ["accepted", "suppressed"]
  })
}

test "Ctrl-C waits for the answers that are owed, so it leaves nobody uncertain" {
  rows = "ann@a.example,Ann\nbo@b.example,Bo\ncy@a.example,Cy"
  with_job(rows, ["ann@a.example:end:delay:1", "bo@b.example:data:stall:1"], () => {
    process = start_command("send job")
    wait(1s)
    process.signal(:int)
    expect process.wait_for_exit(2s) == 130
    expect process.stderr().ends_with("mailer: stopped, and safe to run again\n")
    expect run_command("status job").stderr == "1 accepted, 2 waiting\n"
    expect read_file("job/out/ledger.csv") is none

    expect run_command("send job").stdout == "3 accepted\n"
    expect kept() == ["ann@a.example", "bo@b.example", "cy@a.example"]
  })
}

test "conversations that were idle join in as a domain earns them" {
  with_job(named_rows(at_domain("a.example", 11)), ["*:end:delay"], () => {
    expect run_command("send job").stdout == "11 accepted\n"

    // Each takes 2 s. The domain earns a conversation for each one that ends, up to four.
    all = offers("")
    expect all.map(seen => (seen.at - all[0].at).seconds()) == [0, 2, 2, 4, 4, 4, 4, 6, 6, 6, 6]
  })
}

test "international and unusual addresses can send and receive" {
  from = each("shop@müller.example", "zoë@müller.example", "a..b@a_b.example", "shop@[192.0.2.1]")
  with_job("zoë@müller.example,Zoë\njo@müller.example,Jo\na..b@a.example,Al", () => {
    write_settings(Settings { from })
    expect run_command("send job") == CommandResult { stdout: "3 accepted\n" }
  })
}

test "any value can be sent" (name: Text) {
  with_job("ann@a.example,\"x{name.replace("\"", "\"\"")}\"", () => {
    write_file("job/notice.txt", "Subject: \{\{name}}\n\n\{\{name}}")
    expect run_command("send job") == CommandResult { stdout: "1 accepted\n" }
    expect kept() == ["ann@a.example"]
  })
}

test "an empty list closes at once" {
  with_job("", () => {
    expect run_command("send job") == CommandResult { stdout: "nobody is on the list\n" }
    expect statuses().is_empty()
  })
}

test "a damaged journal doesn't cost the last ledger too" {
  with_job("ann@a.example,Ann", () => {
    expect run_command("send job").exit_code == 0
    write_file("job/out/journal", "damaged")
    expect run_command("send job").exit_code == 3
    expect statuses() == ["accepted"]
  })
}

test "a finished job whose journal is missing isn't sent again" {
  with_job("ann@a.example,Ann", () => {
    expect run_command("send job").exit_code == 0
    remove_file("job/out/journal")
    result = run_command("send job")
    expect kept() == ["ann@a.example"]
    expect result.exit_code == 3 and result.stderr.contains("out/journal is missing")
  })
}

test "an older journal that's put back during a run doesn't make a sent message expired" {
  with_job("ann@a.example,Ann\nbo@b.example,Bo", ["b.example:recipient:defer:2"], () => {
    process = start_command("send job")
    wait(1s)
    write_file("job/out/journal", journal_heading)
    expect process.wait_for_exit(1m) == 3
    expect read_file("job/out/ledger.csv") is none
  })
}

test "a word processor's quotes or bullets don't hide an opt-out" {
  with_job("o'neil@a.example,Ann", () => {
    write_file(
      "job/opt-out.txt",
      each("o’neil@a.example", "“o'neil@a.example”", "•o'neil@a.example"),
    )
    result = run_command("send job")
    expect kept().is_empty() and result.exit_code == 2
  })
}

test "a row with a ligature doesn't take the notice from the real address" {
  with_job("\u{fb01}ona@a.example,Fiona\nfiona@a.example,Fiona", () => {
    expect run_command("send job").stdout == "1 accepted\n"
    expect kept() == ["fiona@a.example"]
  })
}

test "people who opt out don't hold up a slowed domain's last customer" {
  with_job(named_rows(at_domain("a.example", 101)), ["*:greeting:defer:1"], () => {
    process = start_command("send job")
    wait(300ms)
    write_file("job/opt-out.txt", at_domain("a.example", 100).join("\n") + "\n")
    expect process.wait_for_exit(9s) == 0
    expect process.stdout() == "1 accepted, 100 suppressed\n" and kept() == ["100@a.example"]
  })
}
