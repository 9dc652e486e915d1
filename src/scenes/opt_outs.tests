// Nobody on the opt-out list is contacted, even if they join it during a run.
import server/scenarios { remove_file, run_command, start_command, wait, write_file }
import ./helpers/job_files { ledger_heading, statuses }
import ./helpers/lists { at_domain, named_rows }
import ./helpers/scene { Server, kept, offers, with_job }

with scenarios, Server = scene.new_diary()

test "someone who opts out while their message waits isn't contacted again" {
  with_job("ann@a.example,Ann", ["*:recipient:defer:1"], () => {
    process = start_command("send job")
    wait(1s)
    write_file("job/opt-out.txt", "ann@a.example")
    expect process.wait_for_exit(1m) == 0
    expect offers("").size == 1 and statuses() == ["suppressed"]
  })
}

test "someone who opts out just before the deadline is suppressed, and not expired" {
  with_job("ann@a.example,Ann", ["*:recipient:defer"], () => {
    process = start_command("send job")
    wait(59m + 58s)
    write_file("job/opt-out.txt", "ann@a.example")
    expect process.wait_for_exit(1m) == 0
    expect statuses() == ["suppressed"]
  })
}

test "someone who opts out during their conversation gets no message" {
  with_job("ann@a.example,Ann", ["*:data:delay"], () => {
    process = start_command("send job")
    wait(1s)
    write_file("job/opt-out.txt", "ann@a.example")
    expect process.wait_for_exit(1m) == 0
    expect kept().is_empty() and statuses() == ["suppressed"]
  })
}

test "people who opt out don't hold up a slowed domain's last customer" {
  with_job(named_rows(at_domain("a.example", 101)), ["*:greeting:defer:1"], () => {
    process = start_command("send job")
    wait(300ms)
    write_file("job/opt-out.txt", at_domain("a.example", 100).join("\n") + "\n")
    expect process.wait_for_exit(9s) == 0
    expect process.stdout() == "1 accepted, 100 suppressed\n" and kept() == ["100@a.example"]
  })
}

test "sending pauses while the opt-out list can't be read" {
  with_job("ann@a.example,Ann\nbo@a.example,Bo", ["*:data:delay:1"], () => {
    process = start_command("send job")
    wait(1s)
    if each(true, false) {
      remove_file("job/opt-out.txt")
    } else {
      write_file("job/opt-out.txt", "Bo")
    }

    wait(5m)
    expect kept().is_empty() and offers("").size == 1
    expect process.stderr().count("sending is paused") == 1

    write_file("job/opt-out.txt", "bo@a.example")
    expect process.wait_for_exit(1m) == 0
    expect kept() == ["ann@a.example"] and statuses() == ["accepted", "suppressed"]
  })
}

test "full-width letters in either list don't get past an opt-out" {
  (listed, opted_out, exit_code) =
    each(("ann@ａ.example", "ann@a.example", 1), ("ann@a.example", "ａｎｎ@a.example", 2))
  with_job("{listed},Ann", () => {
    write_file("job/opt-out.txt", opted_out)
    expect run_command("send job").exit_code == exit_code
    expect Server.seen().is_empty()
  })
}

test "a word processor's quotes or bullets don't hide an opt-out" {
  with_job("o'neil@a.example,Ann", () => {
    write_file(
      "job/opt-out.txt",
      each("o’neil@a.example", "“o'neil@a.example”", "•o'neil@a.example"),
    )
    result = run_command("send job")
    expect kept().is_empty() and result.exit_code == 2
  })
}

test "an opt-out that begins with an apostrophe covers the address with and without it" {
  rows =
    "+ann@a.example,Ann\nbo@a.example,Bo\n'bo@a.example,Bob\n'cy@a.example,Cy\noneil@a.example,Di"
  with_job(rows, () => {
    write_file(
      "job/opt-out.txt",
      "'+ann@a.example\n'BO@a.example\ncy@a.example\no'neil@a.example\n",
    )
    result = run_command("status job")
    expect result.exit_code == 0
    expect result.stdout == ledger_heading + """
      "'+ann@a.example","suppressed","opted out","","2"
      "bo@a.example","suppressed","opted out","","3"
      "'bo@a.example","suppressed","opted out","","4"
      "'cy@a.example","waiting","not tried","","5"
      "oneil@a.example","waiting","not tried","","6"

      """
  })
}

test "an address with an apostrophe and a digit gets another apostrophe, and can opt out with it" {
  rows = "'bo1@a.example,Bo\n'bo@a.example,Bob\nbo1@a.example,Bobby\n-cy@a.example,Cy\n"
  with_job(rows, () => {
    write_file("job/opt-out.txt", "''bo1@a.example\n")
    result = run_command("status job")
    expect result.exit_code == 0
    expect result.stdout == ledger_heading + """
      "''bo1@a.example","suppressed","opted out","","2"
      "'bo@a.example","waiting","not tried","","3"
      "bo1@a.example","waiting","not tried","","4"
      "'-cy@a.example","waiting","not tried","","5"

      """
  })
}

test "an opt-out for a whole domain refuses the job" {
  with_job("ann@a.example,Ann\nbo@a.example,Bo", () => {
    write_file("job/opt-out.txt", "# All of a.example\n*@a.example\n")
    result = run_command("send job")
    expect result.exit_code == 2 and result.stdout == "" and result.stderr.contains("line 2")
    expect Server.seen().is_empty()
  })
}
