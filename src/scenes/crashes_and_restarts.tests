// Runs that are killed, stopped or started twice, and those in which the simulator cuts the power,
// fails the disk or breaks the network.
import tasks
import server/scenarios {
  CommandResult, kill, power_loss, read_file, run_command, start_command, wait, write_file,
}
import ./helpers/job_files { Settings, distant_deadline, statuses, write_settings }
import ./helpers/scene { Server, kept, offers, with_job }

with scenarios, Server = scene.new_diary()

const mailed: List<Text> = ["ann@a.example", "bo@a.example", "cy@b.example"]

const mixed_rows = """
  ann@a.example,Ann
  bo@a.example,Bo
  cy@b.example,Cy
  quit@b.example,Di
  blank@b.example,
  ANN@a.example,Ann
  """

// Plays the story, then finishes the job with no faults, and compares the ledger with the server.
fn check_rules_after(rules: [Str], story: fn()) {
  with_job(mixed_rows, rules, () => {
    write_file("job/opt-out.txt", "quit@b.example")
    story()

    // A fault may have used up the time, or moved the date.
    write_settings(Settings { deadline: distant_deadline })
    expect run_command("send job").exit_code == 1

    for position, address in mailed {
      copies = kept().count(recipient => recipient == address)
      status = statuses()[position]
      expect (status == "accepted" and copies == 1) or (status == "uncertain" and copies <= 1)
    }

    expect statuses()[mailed.size..] == ["suppressed", "suppressed"]
    expect offers("quit@b.example").is_empty() and offers("blank@b.example").is_empty()
  })
}

test "whatever fails, nobody gets two copies and the ledger is true" {
  check_rules_after(["bo@a.example:end:defer:1", "cy@b.example:end:hang_up:1"], () => {
    _ = simulate(() => run_command("send job"))
  })
}

test "whatever fails while room is made, nobody gets two copies and the ledger is true" {
  check_rules_after(["*:data:stall:2"], () => {
    // The conversations of a.example and c.example stall while b.example waits.
    write_settings(Settings { conversations: 2 })
    write_file(
      "job/recipients.csv",
      "email,name\n{mixed_rows.replace("bo@a", "ed@c.example,Ed\nbo@a")}",
    )
    _ = simulate(() => run_command("send job"))
    write_file("job/recipients.csv", "email,name\n{mixed_rows}")
  })
}

test "two runs at once send each message once" {
  check_rules_after([], () => {
    _ = simulate(only: [], () => tasks.map_index(2, _ => run_command("send job")))
    expect kept() == mailed
  })
}

test "a power cut after a run loses nothing that it sent" {
  check_rules_after([], () => {
    expect run_command("send job").exit_code == 1
    power_loss()
    expect run_command("status job").stderr == "3 accepted, 2 suppressed\n"
  })
}

test "whatever fails, nobody gets a second copy once their list has another name for them" {
  with_job("ann@old.example,Ann\nann@a.example,Ann", ["*:end:defer:1"], () => {
    settings = Settings { aliases: Map.of_pairs([("old.example", "a.example")]) }
    write_settings(settings)
    _ = simulate(() => run_command("send job"))

    write_settings(Settings { ..settings, deadline: distant_deadline })
    write_file("job/recipients.csv", "email,name\nann@a.example,Ann")
    expect run_command("send job").exit_code <= 1
    expect (statuses() == ["accepted"] and kept().size == 1)
      or (statuses() == ["uncertain"] and kept().size <= 1)
  })
}

test "an uncertain message isn't sent again by a later run" {
  with_job("ann@a.example,Ann", ["*:end:{each("hang_up", "stall")}:1"], () => {
    for _ in 0..2 { expect run_command("send job").stdout == "1 uncertain\n" }
    expect offers("").size == 1
  })
}

test "a run that's killed while it waits for the answer leaves the message uncertain" {
  with_job("ann@a.example,Ann\nbo@a.example,Bo", ["ann@a.example:end:stall:1"], () => {
    _ = start_command("send job")
    wait(5s)
    if each(true, false) { kill() } else { power_loss() }

    expect run_command("send job").exit_code == 1
    expect statuses() == ["uncertain", "accepted"]
    expect kept() == ["ann@a.example", "bo@a.example"]
  })
}

test "Ctrl-C waits for the answers that are owed, so it leaves nobody uncertain" {
  rows = "ann@a.example,Ann\nbo@b.example,Bo\ncy@a.example,Cy"
  with_job(rows, ["ann@a.example:end:delay:1", "bo@b.example:data:stall:1"], () => {
    process = start_command("send job")
    wait(1s)
    process.signal(:int)
    expect process.wait_for_exit(2s) == 130
    expect process.stderr().ends_with("mailer: stopped, and safe to run again\n")
    expect run_command("status job").stderr == "1 accepted, 2 waiting\n"
    expect read_file("job/out/ledger.csv") is none

    expect run_command("send job").stdout == "3 accepted\n"
    expect kept() == ["ann@a.example", "bo@b.example", "cy@a.example"]
  })
}

test "a second run is refused while the first is working" {
  with_job("ann@a.example,Ann", ["*:data:stall:1"], () => {
    first = start_command("send job")
    wait(1s)
    expect run_command("send job")
      == CommandResult { exit_code: 3, stderr: "mailer: another run is working on this job\n" }
    expect run_command("status job").stderr == "1 waiting\n"
    expect first.wait_for_exit(10m) == 0
  })
}
