// Customers who have a row for each of their accounts.
import csv
import server/scenarios {
  CommandResult, kill, power_loss, read_file, remove_file, run_command, start_command, wait,
  write_file,
}
import ./helpers/job_files {
  Settings, journal_heading, ledger_heading, past_deadline, write_settings,
}
import ./helpers/scene { Server, kept, messages_to, with_job }

with scenarios, Server = scene.new_diary()

test "rows that disagree are held back and reported, until the first may win" {
  with_job("ann@a.example,Ann\nANN@a.example,Anna\nbo@a.example,Bo\nBO@a.example, Bo", () => {
    write_file("job/notice.txt", "Subject: Hi\n\n\{\{name}} at \{\{email}}")
    expect run_command("send job") == CommandResult {
      exit_code: 1,
      stdout: "1 accepted, 1 suppressed\n",
      stderr: "line 2: ann@a.example: held back: rows disagree on name\n",
    }

    expect kept() == ["bo@a.example"]

    write_settings(Settings { first_wins: ["Name"] })
    expect run_command("send job") == CommandResult { stdout: "2 accepted\n" }
    expect Server.seen().any(seen => seen.event.message.ends_with("\n\nAnn at ann@a.example\n"))
  })
}

test "a name in first_wins that isn't a column refuses the job, even if it has no rows" {
  with_job(each("ann@a.example,Ann", ""), () => {
    write_settings(Settings { first_wins: ["name", "EMAIL"] })
    expect run_command("status job").exit_code == 0

    write_settings(Settings { first_wins: ["name", "nmae"] })
    expect run_command(each("status job", "send job")) == CommandResult {
      exit_code: 2,
      stderr: "mailer: job.json: \"first_wins\" has nmae, which isn't a column of recipients.csv\n",
    }
  })
}

test "a detail gives the first reason that applies" {
  with_job("", () => {
    write_file("job/opt-out.txt", "di@a.example\n")
    write_file(
      "job/notice.txt",
      """
        Subject: Your \{\{plan}} plan

        Dear \{\{name}} (\{\{email}}), on \{\{plan}}:
        \{\{#rows}}
        \{\{account}} will cost \{\{price}}. Quote \{\{account}}.
        \{\{/rows}}

        """,
    )
    write_file(
      "job/recipients.csv",
      """
        email,name,plan,account,price,note
        ann@a.example,Ann,Gold,1001,9.00,x
        ann@a.example,Ann,,,,y
        ann@a.example,,Gold,1002,,
        bo@a.example,Bo,Gold,1003,5.00,
        bo@a.example,BO,Basic,1004,,
        cy@a.example,Cy,,1005,5.00,
        cy@a.example,Cyril,,1006,5.00,
        di@a.example,Di,Gold,1007,5.00,
        di@a.example,Diana,Gold,1008,,
        ed@a.example,Ed,Gold,1009,5.00,x
        ED@a.example, Ed ,,1010,6.00,y

        """,
    )

    result = run_command("status job")
    expect result.exit_code == 0
    expect result.stdout == ledger_heading + """
      "ann@a.example","suppressed","held back: no value for account, price on line 3","","2 3 4"
      "bo@a.example","suppressed","held back: rows disagree on plan, name","","5 6"
      "cy@a.example","suppressed","held back: no value for plan","","7 8"
      "di@a.example","suppressed","opted out","","9 10"
      "ed@a.example","waiting","not tried","","11 12"

      """
  })
}

test "a section that isn't closed refuses the job" {
  with_job("ann@a.example,Ann", () => {
    write_file("job/notice.txt", "Subject: New terms\n\n\{\{#rows}}\nDear \{\{name}},\n")
    expect run_command("send job") == CommandResult {
      exit_code: 2,
      stderr: "mailer: notice.txt: a section isn't closed by \{\{/rows}}\n",
    }

    expect Server.seen().is_empty()
  })
}

const notice = """
  Subject: New terms for \{\{name}}

  Dear \{\{name}},
  \{\{#rows}}
  Account \{\{account}} will cost \{\{price}}.
  \{\{/rows}}
  The Shop

  """

const list = """
  email,name,account,price
  Ann@a.example,,1001,9.00
  bo@a.example,Bo,1002,5.00
  ann@a.example,Ann,1003,9.00
  ANN@A.example, Ann ,1001, 9.00

  """

const text_for_ann = """
  Dear Ann,
  Account 1001 will cost 9.00.
  Account 1003 will cost 9.00.
  The Shop

  """

fn with_accounts(rules: [Str] = [], scene: fn()) {
  with_job("", rules, () => {
    write_file("job/notice.txt", notice)
    write_file("job/recipients.csv", list)
    scene()
  })
}

test "a customer's one message names each of their accounts" {
  with_accounts(() => {
    expect run_command("send job") == CommandResult { stdout: "2 accepted\n" }
    expect messages_to("ann@a.example") == ["Subject: New terms for Ann\n\n{text_for_ann}"]
    expect run_command("preview job ann@a.example")
      == CommandResult { exit_code: 1, stderr: "accepted: 250 2.0.0 ok\n" }
  })
}

test "preview prints the notice for any spelling of an address, and contacts nobody" {
  with_accounts(() => {
    if each(false, true) { write_settings(Settings { deadline: past_deadline }) }
    expect run_command("preview job {each("ann@A.EXAMPLE", "' an\u{200b}n@a.example. '")}")
      == CommandResult { stdout: "To: Ann@a.example\nSubject: New terms for Ann\n\n{text_for_ann}" }
    expect Server.seen().is_empty() and read_file("job/out/journal") is none
  })
}

test "first_wins has no effect inside a section, and a value is never read as a marker" {
  with_job("", () => {
    write_settings(Settings { deadline: past_deadline, first_wins: ["NAME"] })
    write_file(
      "job/notice.txt",
      """
        Subject: Hello \{\{name}}

        Dear \{\{name}},
          \{\{ #ROWS }}
        - \{\{account}}, held by \{\{name}}
        \{\{/Rows}}\u{20}
        Plans that change:
        \{\{#rows}}
        \{\{plan}}

        \{\{/rows}}
        End

        """,
    )
    write_file(
      "job/recipients.csv",
      """
        email,Name,plan,account
        zoe@a.example,Zoë,Gold,1001
        zoe@a.example,Max,Gold,\{\{/rows}}
        zoe@a.example,Zoë,Basic,1003

        """,
    )

    expect run_command("preview job zoe@a.example") == CommandResult {
      stdout: """
        To: zoe@a.example
        Subject: Hello Zoë

        Dear Zoë,
        - 1001, held by Zoë
        - \{\{/rows}}, held by Max
        - 1003, held by Zoë
        Plans that change:
        Gold

        Basic

        End

        """,
    }
  })
}

test "preview gives only the status of someone who won't be mailed" {
  (address, exit_code, message) = each(
    ("bo@a.example", 1, "suppressed: opted out"),
    ("di@a.example", 1, "suppressed: held back: no value for price on line 6"),
    ("'Ed at a.example'", 1, "suppressed: held back: not a valid address"),
    ("fi@a.example", 1, "suppressed: held back: not a valid address"),
    ("cy@a.example", 2, `mailer: "cy@a.example" isn't on the list`),
    ("cy", 2, `mailer: "cy" isn't on the list`),
  )

  with_accounts(() => {
    write_file("job/opt-out.txt", "BO@a.example\n")
    more = "di@a.example,Di,1,\ned at a.example,Ed,2,1.00\n\u{fb01}@a.example,Fi,3,1.00\n"
    write_file("job/recipients.csv", list + more)
    expect run_command("preview job {address}")
      == CommandResult { exit_code, stderr: "{message}\n" }
  })
}

test "preview works during a run" {
  with_accounts(["ann@a.example:end:stall"], () => {
    process = start_command("send job")
    wait(1s)
    ann = run_command("preview job ann@a.example")
    expect ann.exit_code == 1 and ann.stdout == "" and ann.stderr.starts_with("uncertain: ")
    expect run_command("preview job bo@a.example").stdout.starts_with("To: bo@a.example\n")
    expect process.wait_for_exit(11m) == 1 and kept() == ["ann@a.example", "bo@a.example"]
  })
}

test "preview fails wherever status does, even for an address that isn't on the list" {
  (file, contents) = each(
    ("out/journal", "damaged"),
    ("out/journal", journal_heading),
    ("out/journal", ""),
    ("opt-out.txt", "Bo"),
    ("opt-out.txt", ""),
    ("notice.txt", "Hi"),
  )

  with_accounts(() => {
    expect run_command("send job").exit_code == 0
    if contents.is_empty() { remove_file("job/{file}") } else { write_file("job/{file}", contents) }
    status = run_command("status job")
    expect status.exit_code == if file == "out/journal" { 3 } else { 2 }
    expect run_command("preview job {each("ann", "cy")}@a.example") == status
  })
}

fn expect_sent_as_previewed(value: Str) {
  with_job("ann@a.example,\"x{value.replace("\"", "\"\"")}\"", () => {
    write_file("job/notice.txt", "Subject: \{\{name}}.\n\n\{\{#rows}}\n\{\{name}}\n\{\{/rows}}")
    previewed = run_command("preview job ann@a.example").stdout
    expect run_command("send job").exit_code == 0
    expect messages_to("ann@a.example").map(message => "To: ann@a.example\n{message}")
      == [previewed]
  })
}

test "line breaks, controls and long lines arrive as they were previewed" {
  expect_sent_as_previewed(
    each("\r\ny", "\ry", "\r\r\ny", " \n.\ny", "\u{1b}[0m", "=?utf-8?q?y?=", " é".repeat(600))
  )
}

test "any value arrives as it was previewed" (value: Text) { expect_sent_as_previewed(value) }

// The status and the detail of each customer, as `status` prints them.
fn standings() -> List<Text> {
  csv.rows(run_command("status job").stdout, ',')[1..].map(row => "{row[1]}: {row[2]}")
}

const unmarked = "accepted: 250 2.0.0 ok"
const marked = "accepted: changed since sent: 250 2.0.0 ok"
const new_account = "ann@a.example,Ann,1004,3.00\n"

test "a change after sending mails nobody, and is marked until it's undone" {
  changed = each(
    list + new_account,
    list + "ann@a.example,Ann,1004,\n",
    list + "ann@a.example,Anna,1001,9.00\n",
    list.replace("1003,9.00", "1003,9.50"),
    list.replace("ann@a.example,Ann,1003,9.00\n", ""),
  )

  with_accounts(() => {
    expect run_command("send job").exit_code == 0
    seen = Server.seen().size

    write_file("job/recipients.csv", changed)
    expect run_command("send job") == CommandResult {
      exit_code: 1,
      stdout: "2 accepted\n",
      stderr: "line 2: Ann@a.example: changed since sent: 250 2.0.0 ok\n",
    }

    expect standings() == [marked, unmarked]
    expect read_file("job/out/ledger.csv") == run_command("status job").stdout
    expect run_command("preview job ann@a.example").stderr == "{marked}\n"

    write_file("job/recipients.csv", each(list, list + "Ann@a.example,,1001,9.00\n"))
    expect run_command("send job") == CommandResult { stdout: "2 accepted\n" }
    expect standings() == [unmarked, unmarked] and Server.seen().size == seen
  })
}

test "a change to the subject or the text marks those who may have it, and not the refused" {
  with_accounts(["bo@a.example:end:refuse"], () => {
    expect run_command("send job").stdout == "1 accepted, 1 refused\n"
    write_file("job/notice.txt", notice.replace(each("terms", "Shop"), "prices"))
    expect standings() == [marked, "refused: 554 5.7.1 refused (at end of data)"]
  })
}

test "opting out isn't a change, and doesn't hide one" {
  with_accounts(() => {
    expect run_command("send job").exit_code == 0
    write_file("job/opt-out.txt", "ann@a.example")
    expect run_command("send job") == CommandResult { stdout: "2 accepted\n" }

    write_file("job/recipients.csv", list + new_account)
    expect run_command("send job").exit_code == 1 and standings() == [marked, unmarked]
  })
}

test "other line breaks aren't a change, but an address that's no longer valid is" {
  with_job("fi@a.example,\"Fi\nc/o Bo\"", () => {
    expect run_command("send job").exit_code == 0
    write_file("job/recipients.csv", "email,name\r\nfi@a.example,\"Fi\r\nc/o Bo\"\r\n")
    expect standings() == [unmarked]

    write_file("job/recipients.csv", "email,name\n\u{fb01}@a.example,\"Fi\nc/o Bo\"")
    expect standings() == [marked]
  })
}

test "a change is marked after a kill, and a release sends the new notice" {
  with_accounts(["ann@a.example:end:stall:1"], () => {
    _ = start_command("send job")
    wait(1s)
    if each(true, false) { kill() } else { power_loss() }

    usual = "the message was handed over, and no answer has been recorded"
    expect standings()[0] == "uncertain: {usual}"
    write_file("job/recipients.csv", list + new_account)
    expect standings()[0] == "uncertain: changed since sent: {usual}"

    expect run_command("release job ann@a.example").exit_code == 0
    expect standings()[0] == "waiting: released by hand"
    expect run_command("send job") == CommandResult { stdout: "2 accepted\n" }
    expect standings() == [unmarked, unmarked]
    [first, second] = messages_to("ann@a.example") else panic("she has had two messages")
    expect second == first.replace("The Shop", "Account 1004 will cost 3.00.\nThe Shop")

    // It's the second that counts from now on.
    write_file("job/recipients.csv", list)
    expect standings() == [marked, unmarked]
  })
}

test "what an earlier version sent is never marked" {
  with_job("ann@a.example,Ann\nann@a.example,Anna\nbo@a.example,Bo\nbo@a.example,Bob\n", () => {
    write_file(
      "job/out/journal",
      [
        "mailer journal 1",
        `b2adf2f5 {"address":"ann@a.example","standing":"in_doubt","detail":"the message was `
          + `handed over, and no answer has been recorded","at":"2026-12-31T09:00:00.123456Z"}`,
        `86403e3a {"address":"ann@a.example","standing":"accepted","detail":"250 queued",`
          + `"at":"2026-12-31T09:00:00.234567Z"}`,
        "",
      ].join("\n"),
    )

    result = run_command("status job")
    expect result.exit_code == 0
    expect result.stdout == ledger_heading + """
      "ann@a.example","accepted","250 queued","2026-12-31T09:00:00.234567Z","2 3"
      "bo@a.example","suppressed","held back: rows disagree on name","","4 5"

      """
  })
}
