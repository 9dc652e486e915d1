// These tests run the real main on a simulated machine.
import server/scenarios {
  CommandResult, connect_to, remove_file, run_command, start_command, wait, write, write_file,
}
import ./scenes/helpers/job_files {
  Settings, json_with_mistake, ledger_heading, past_deadline, write_settings,
}
import ./scenes/helpers/scene { Server, kept, with_job }

with scenarios, Server = scene.new_diary()

test "status shows what a run would hold back" {
  with_job("ann@a.example,Ann\nbo@a.example,\ncy@a.example,Cy\nANN@a.example,", () => {
    write_file("job/opt-out.txt", "CY@a.example")
    expect run_command("status job") == CommandResult {
      stdout: """
        address,status,detail,time,lines
        "ann@a.example","waiting","not tried","","2 5"
        "bo@a.example","suppressed","held back: no value for name","","3"
        "cy@a.example","suppressed","opted out","","4"

        """,
      stderr: "2 suppressed, 1 waiting\n",
    }
  })
}

test "a held message is suppressed, and so is a row with no valid address" {
  with_job("ann@a.example,\nbo at a@a.example,Bo\ncy@a.example,Cy", () => {
    result = run_command("status job")
    expect result.exit_code == 0
    expect result.stdout == ledger_heading + """
      "ann@a.example","suppressed","held back: no value for name","","2"
      "bo at a@a.example","suppressed","held back: not a valid address","","3"
      "cy@a.example","waiting","not tried","","4"

      """
  })
}

test "a run with only held and opted-out addresses reports the held one" {
  with_job("ann@a.example,\nbo@a.example,Bo", () => {
    write_file("job/opt-out.txt", "BO@a.example\n")
    result = run_command("send job")
    expect result.exit_code == 1 and result.stdout == "2 suppressed\n"
    expect result.stderr.contains("held")
  })
}

test "an address with a +tag is another address" {
  with_job("ann@a.example,Ann\nann+shop@a.example,Ann\nANN+shop@A.example,", () => {
    write_file("job/opt-out.txt", "ann@a.example\n")
    result = run_command("status job")
    expect result.exit_code == 0
    expect result.stdout == ledger_heading + """
      "ann@a.example","suppressed","opted out","","2"
      "ann+shop@a.example","waiting","not tried","","3 4"

      """
  })
}

test "a run that starts after the deadline contacts nobody" {
  with_job("a@dead1.example,A\nb@dead2.example,B\nc@fine.example,C", () => {
    write_settings(Settings { deadline: past_deadline, conversations: 2 })
    expect run_command("send job") == CommandResult { exit_code: 1, stdout: "3 expired\n" }
    expect Server.seen().is_empty()
  })
}

fn expect_unusable(file: Str, contents: Str, message: Str) {
  with_job("ann@a.example,Ann", () => {
    write_file("job/{file}", contents)
    expect run_command("status job")
      == CommandResult { exit_code: 2, stderr: "mailer: {message}\n" }
  })
}

test "a mistake in the job's files is named" {
  (file, contents, message) = each(
    (
      "job.json",
      Settings { conversations: 0 }.json(),
      `"job/job.json":1: conversations: must be at least 1`,
    ),
    (
      "job.json",
      Settings { servers: Map.of_pairs([("a b", "b:25")]) }.json(),
      `job.json: "a b" isn't a domain`,
    ),
    (
      "job.json",
      Settings { servers: Map.of_pairs([("a.example", "b")]) }.json(),
      "job.json: a server has to be HOST:PORT",
    ),
    (
      "job.json",
      Settings { from_name: "a\nb" }.json(),
      `job.json: "from_name" has a control character`,
    ),
    ("recipients.csv", "name\nAnn", `recipients.csv: its first row has to name a column "email"`),
    ("notice.txt", "Subject: Hi\n\n", "notice.txt: it has no text after the subject"),
    ("opt-out.txt", "\nAnn", "opt-out.txt: line 2 isn't one bare address, or a comment"),
  )
  expect_unusable(file, contents, message)
}

test "a job needs an opt-out list" {
  with_job("ann@a.example,Ann", () => {
    remove_file("job/opt-out.txt")
    expect run_command("status job") == CommandResult {
      exit_code: 2,
      stderr: "mailer: \"job/opt-out.txt\": no such file or folder\n",
    }
  })
}

test "a misspelled setting isn't ignored" {
  with_job("ann@a.example,Ann", () => {
    write_file("job/job.json", json_with_mistake(`"conversation":2`))
    result = run_command("status job")
    expect result.exit_code == 2 and result.stderr.contains("conversation isn't allowed here")
  })
}

test "the stand-in follows its rules, and says what it kept" {
  with_job("", () => {
    server = start_command("stand-in --listen 127.0.0.1:2526 --show a.example:end:hang_up")
    wait(1s)
    connect_to("client", 2526)
    replies = write(
      "client",
      """
        EHLO me\r
        MAIL FROM:<shop@shop.example>\r
        RCPT TO:<ann@a.example>\r
        DATA\r
        ..Hello\r
        .\r

        """,
      1s,
    )

    expect replies[0].body.ends_with("250 2.0.0 ok\r\n354 go on\r\n")
    expect server.stdout() == "kept ann@a.example\nhang_up ann@a.example at end\n  .Hello\n"
    server.signal(:kill)
  })
}

const unlucky = "ann@a.example,Ann\nbo@b.example,Bo\ncy@c.example,Cy\ndi@d.example,Di"

const unlucky_rules: [Str] = [
  "a.example:end:hang_up:1", "b.example:end:refuse:1", "c.example:end:hang_up",
]

test "only those who are released are sent to again" {
  with_job(unlucky, unlucky_rules, () => {
    expect run_command("send job").stdout == "1 accepted, 1 refused, 2 uncertain\n"
    expect run_command("release job ANN@a.example bo@b.example")
      == CommandResult { stdout: "2 released\n" }
    expect run_command("send job").stdout == "3 accepted, 1 uncertain\n"
    expect kept()
      == ["ann@a.example", "ann@a.example", "bo@b.example", "cy@c.example", "di@d.example"]
  })
}

test "an accepted or unknown address can't be released" {
  with_job(unlucky, unlucky_rules, () => {
    expect run_command("send job").exit_code == 1
    other = each("di@d.example", "ed@e.example", "ed")
    expect run_command("release job ann@a.example {other}").exit_code == 2
    expect run_command("status job").stderr == "1 accepted, 1 refused, 2 uncertain\n"
  })
}

test "an expired address can't be released, and nobody can be during a run" {
  with_job(
    "ann@a.example,Ann\nbo@b.example,Bo",
    ["a.example:end:hang_up", "b.example:end:defer"],
    () => {
      process = start_command("send job")
      wait(1s)
      expect run_command("release job ann@a.example").exit_code == 3
      expect process.wait_for_exit(61m) == 1
      expect run_command("release job bo@b.example").exit_code == 2
      expect run_command("status job").stderr == "1 expired, 1 uncertain\n"
    },
  )
}

test "a release doesn't outrank an opt-out" {
  with_job("ann@a.example,Ann", unlucky_rules, () => {
    expect run_command("send job").exit_code == 1
    write_file("job/opt-out.txt", "ann@a.example")
    expect run_command("release job ann@a.example").exit_code == 0
    expect run_command("send job").stdout == "1 suppressed\n"
    expect kept() == ["ann@a.example"]
  })
}

test "an opt-out that begins with an apostrophe covers the address with and without it" {
  rows =
    "+ann@a.example,Ann\nbo@a.example,Bo\n'bo@a.example,Bob\n'cy@a.example,Cy\noneil@a.example,Di"
  with_job(rows, () => {
    write_file(
      "job/opt-out.txt",
      "'+ann@a.example\n'BO@a.example\ncy@a.example\no'neil@a.example\n",
    )
    result = run_command("status job")
    expect result.exit_code == 0
    expect result.stdout == ledger_heading + """
      "'+ann@a.example","suppressed","opted out","","2"
      "bo@a.example","suppressed","opted out","","3"
      "'bo@a.example","suppressed","opted out","","4"
      "'cy@a.example","waiting","not tried","","5"
      "oneil@a.example","waiting","not tried","","6"

      """
  })
}

test "an address with an apostrophe and a digit gets another apostrophe, and can opt out with it" {
  rows = "'bo1@a.example,Bo\n'bo@a.example,Bob\nbo1@a.example,Bobby\n-cy@a.example,Cy\n"
  with_job(rows, () => {
    write_file("job/opt-out.txt", "''bo1@a.example\n")
    result = run_command("status job")
    expect result.exit_code == 0
    expect result.stdout == ledger_heading + """
      "''bo1@a.example","suppressed","opted out","","2"
      "'bo@a.example","waiting","not tried","","3"
      "bo1@a.example","waiting","not tried","","4"
      "'-cy@a.example","waiting","not tried","","5"

      """
  })
}

test "an opt-out for a whole domain refuses the job" {
  with_job("ann@a.example,Ann\nbo@a.example,Bo", () => {
    write_file("job/opt-out.txt", "# All of a.example\n*@a.example\n")
    result = run_command("send job")
    expect result.exit_code == 2 and result.stdout == "" and result.stderr.contains("line 2")
    expect Server.seen().is_empty()
  })
}

test "a row that begins with # isn't a comment" {
  with_job("#1@a.example,Ann\n# note,Bo\n,\ncy@a.example,Cy\n", () => {
    result = run_command("status job")
    expect result.exit_code == 0
    expect result.stdout == ledger_heading + """
      "#1@a.example","waiting","not tried","","2"
      "# note","suppressed","held back: not a valid address","","3"
      "cy@a.example","waiting","not tried","","5"

      """
  })
}

test "addresses that differ by one mark are different customers" {
  with_job("ann_b@a.example,Ann\nann-b@a.example,Anna\nannb@a.example,Annie\n", () => {
    write_file("job/opt-out.txt", "ann-b@a.example\n")
    result = run_command("status job")
    expect result.exit_code == 0
    expect result.stdout == ledger_heading + """
      "ann_b@a.example","waiting","not tried","","2"
      "ann-b@a.example","suppressed","opted out","","3"
      "annb@a.example","waiting","not tried","","4"

      """
  })
}
