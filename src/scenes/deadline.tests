// What is tried, and what is handed over, as the deadline passes.
import server/scenarios { CommandResult, move_clock, run_command, start_command, wait }
import ./helpers/job_files { Settings, past_deadline, statuses, usual_deadline, write_settings }
import ./helpers/scene { Server, kept, offers, with_job }

with scenarios, Server = scene.new_diary()

test "a message is tried until the deadline, and again if that's put back" {
  with_job("ann@a.example,Ann", ["*:recipient:defer:12"], () => {
    started = Clock.monotonic()
    expect run_command("send job").stdout == "1 expired\n"
    expect (Clock.monotonic() - started - 1h).abs() < 1m
    expect offers("").size == 12

    expect run_command("send job").stdout == "1 expired\n"
    expect offers("").size == 12

    write_settings(Settings { deadline: usual_deadline + 1h })
    expect run_command("send job").stdout == "1 accepted\n"
  })
}

test "a conversation that's under way at the deadline doesn't hand its message over" {
  with_job("ann@a.example,Ann", ["*:data:delay"], () => {
    process = start_command("send job")
    wait(1s)
    move_clock(1h)
    expect process.wait_for_exit(1m) == 1
    expect offers("").size == 1 and kept().is_empty()
    expect statuses() == ["expired"]
  })
}

test "a run that starts after the deadline contacts nobody" {
  with_job("a@dead1.example,A\nb@dead2.example,B\nc@fine.example,C", () => {
    write_settings(Settings { deadline: past_deadline, conversations: 2 })
    expect run_command("send job") == CommandResult { exit_code: 1, stdout: "3 expired\n" }
    expect Server.seen().is_empty()
  })
}
