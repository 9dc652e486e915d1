// A run from its start to its closing ledger.
import server/scenarios { CommandResult, run_command, write_file }
import ./helpers/job_files { Settings, statuses, write_settings }
import ./helpers/scene { Server, kept, offers, with_job }

with scenarios, Server = scene.new_diary()

test "the closing ledger has every kind of ending" {
  rows = """
    ann@a.example,Ann
    gone@a.example,Bo
    quit@a.example,Cy
    blank@a.example,
    full@b.example,Di
    mute@c.example,Ed
    ANN@a.example,Ann
    """
  rules: [Str] = [
    "gone@a.example:recipient:refuse",
    "full@b.example:recipient:defer",
    "mute@c.example:end:hang_up",
  ]

  with_job(rows, rules, () => {
    write_file("job/opt-out.txt", "Quit@A.example\n")
    result = run_command("send job")
    expect result.exit_code == 1
    expect result.stdout == "1 accepted, 1 refused, 2 suppressed, 1 expired, 1 uncertain\n"
    expect result.stderr.starts_with("line 5: blank@a.example: held back: no value for name\n")
    expect statuses() == ["accepted", "refused", "suppressed", "suppressed", "expired", "uncertain"]

    expect kept() == ["ann@a.example", "mute@c.example"]
    expect offers("quit@a.example").is_empty() and offers("blank@a.example").is_empty()
    expect offers("gone@a.example").size == 1
  })
}

test "each customer gets their own notice, and a second run sends nothing" {
  with_job("ann@a.example,Ann\nbo@b.example,Bo", () => {
    for _ in 0..2 {
      expect run_command("send job") == CommandResult { stdout: "2 accepted\n" }
    }

    expect kept() == ["ann@a.example", "bo@b.example"]
    for seen in Server.seen().filter(seen => seen.event.keeps_message()) {
      name = if seen.event.recipient == "ann@a.example" { "Ann" } else { "Bo" }
      expect seen.event.message.contains("\nSubject: New terms\n")
      expect seen.event.message.ends_with("\n\nDear {name},\nour terms change.\n")
    }
  })
}

test "a safe failure at any stage is retried, and delivers one copy" {
  rule = each(
    ["greeting", "hello", "sender", "recipient", "data"].flat_map(
      stage => ["defer", "hang_up", "stall"].map(action => "*:{stage}:{action}:2")
    ) + ["*:end:defer:2"]
  )

  with_job("ann@a.example,Ann", [rule], () => {
    expect run_command("send job").stdout == "1 accepted\n"
    expect kept() == ["ann@a.example"]
  })
}

test "a domain can have a server of its own" {
  with_job("ann@a.example,Ann\nbo@b.example,Bo", () => {
    write_settings(Settings { servers: Map.of_pairs([("B.example", "127.0.0.1:9")]) })
    expect run_command("send job").exit_code == 1
    expect statuses() == ["accepted", "expired"]
  })
}

test "a held message goes out once the list is mended" {
  with_job("ann@a.example,Ann\nbo@a.example,", () => {
    expect run_command("send job").exit_code == 1
    write_file("job/recipients.csv", "email,name\nbo@a.example,Bo\nANN@a.example,Ann")
    expect run_command("send job") == CommandResult { stdout: "2 accepted\n" }
    expect kept() == ["ann@a.example", "bo@a.example"]
  })
}

test "international and unusual addresses can send and receive" {
  from = each("shop@müller.example", "zoë@müller.example", "a..b@a_b.example", "shop@[192.0.2.1]")
  with_job("zoë@müller.example,Zoë\njo@müller.example,Jo\na..b@a.example,Al", () => {
    write_settings(Settings { from })
    expect run_command("send job") == CommandResult { stdout: "3 accepted\n" }
  })
}

test "any value can be sent" (name: Text) {
  with_job("ann@a.example,\"x{name.replace("\"", "\"\"")}\"", () => {
    write_file("job/notice.txt", "Subject: \{\{name}}\n\n\{\{name}}")
    expect run_command("send job") == CommandResult { stdout: "1 accepted\n" }
    expect kept() == ["ann@a.example"]
  })
}

test "an empty list closes at once" {
  with_job("", () => {
    expect run_command("send job") == CommandResult { stdout: "nobody is on the list\n" }
    expect statuses().is_empty()
  })
}

test "a run with only held and opted-out addresses reports the held one" {
  with_job("ann@a.example,\nbo@a.example,Bo", () => {
    write_file("job/opt-out.txt", "BO@a.example\n")
    result = run_command("send job")
    expect result.exit_code == 1 and result.stdout == "2 suppressed\n"
    expect result.stderr.contains("held")
  })
}
