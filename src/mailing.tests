import server/scenarios { CommandResult, run_command, write_file }
import ./scene { Server, kept, offers, statuses, with_job }

with scenarios, Server = scene.new_diary()

test "the closing ledger has every kind of ending" {
  rows = """
    ann@a.example,Ann
    gone@a.example,Bo
    quit@a.example,Cy
    blank@a.example,
    full@b.example,Di
    mute@c.example,Ed
    ANN@a.example,Annie
    """
  rules: [Str] = [
    "gone@a.example:recipient:refuse",
    "full@b.example:recipient:defer",
    "mute@c.example:end:hang_up",
  ]

  with_job(rows, rules, () => {
    write_file("job/opt-out.txt", "Quit@A.example\n")
    result = run_command("send job")
    expect result.exit_code == 1
    expect result.stdout == "1 accepted, 1 refused, 2 suppressed, 1 expired, 1 uncertain\n"
    expect result.stderr.starts_with("line 5: blank@a.example: held back: no value for name\n")
    expect statuses() == ["accepted", "refused", "suppressed", "suppressed", "expired", "uncertain"]

    expect kept() == ["ann@a.example", "mute@c.example"]
    expect offers("quit@a.example").is_empty() and offers("blank@a.example").is_empty()
    expect offers("gone@a.example").size == 1
  })
}

test "each customer gets their own notice, and a second run sends nothing" {
  with_job("ann@a.example,Ann\nbo@b.example,Bo", () => {
    for _ in 0..2 {
      expect run_command("send job") == CommandResult { stdout: "2 accepted\n" }
    }

    expect kept() == ["ann@a.example", "bo@b.example"]
    for seen in Server.seen().filter(seen => seen.event.keeps_message()) {
      name = if seen.event.recipient == "ann@a.example" { "Ann" } else { "Bo" }
      expect seen.event.message.contains("\nSubject: New terms\n")
      expect seen.event.message.ends_with("\n\nDear {name},\nour terms change.\n")
    }
  })
}
