// Customers who have a row for each of their accounts.
import server/scenarios { CommandResult, run_command, write_file }
import ./helpers/accounts { text_for_ann, with_accounts }
import ./helpers/job_files { Settings, ledger_heading, past_deadline, write_settings }
import ./helpers/scene { Server, kept, messages_to, with_job }

with scenarios, Server = scene.new_diary()

test "rows that disagree are held back and reported, until the first may win" {
  with_job("ann@a.example,Ann\nANN@a.example,Anna\nbo@a.example,Bo\nBO@a.example, Bo", () => {
    write_file("job/notice.txt", "Subject: Hi\n\n\{\{name}} at \{\{email}}")
    expect run_command("send job") == CommandResult {
      exit_code: 1,
      stdout: "1 accepted, 1 suppressed\n",
      stderr: "line 2: ann@a.example: held back: rows disagree on name\n",
    }

    expect kept() == ["bo@a.example"]

    write_settings(Settings { first_wins: ["Name"] })
    expect run_command("send job") == CommandResult { stdout: "2 accepted\n" }
    expect Server.seen().any(seen => seen.event.message.ends_with("\n\nAnn at ann@a.example\n"))
  })
}

test "a name in first_wins that isn't a column refuses the job, even if it has no rows" {
  with_job(each("ann@a.example,Ann", ""), () => {
    write_settings(Settings { first_wins: ["name", "EMAIL"] })
    expect run_command("status job").exit_code == 0

    write_settings(Settings { first_wins: ["name", "nmae"] })
    expect run_command(each("status job", "send job")) == CommandResult {
      exit_code: 2,
      stderr: "mailer: job.json: \"first_wins\" has nmae, which isn't a column of recipients.csv\n",
    }
  })
}

test "a detail gives the first reason that applies" {
  with_job("", () => {
    write_file("job/opt-out.txt", "di@a.example\n")
    write_file(
      "job/notice.txt",
      """
        Subject: Your \{\{plan}} plan

        Dear \{\{name}} (\{\{email}}), on \{\{plan}}:
        \{\{#rows}}
        \{\{account}} will cost \{\{price}}. Quote \{\{account}}.
        \{\{/rows}}

        """,
    )
    write_file(
      "job/recipients.csv",
      """
        email,name,plan,account,price,note
        ann@a.example,Ann,Gold,1001,9.00,x
        ann@a.example,Ann,,,,y
        ann@a.example,,Gold,1002,,
        bo@a.example,Bo,Gold,1003,5.00,
        bo@a.example,BO,Basic,1004,,
        cy@a.example,Cy,,1005,5.00,
        cy@a.example,Cyril,,1006,5.00,
        di@a.example,Di,Gold,1007,5.00,
        di@a.example,Diana,Gold,1008,,
        ed@a.example,Ed,Gold,1009,5.00,x
        ED@a.example, Ed ,,1010,6.00,y

        """,
    )

    result = run_command("status job")
    expect result.exit_code == 0
    expect result.stdout == ledger_heading + """
      "ann@a.example","suppressed","held back: no value for account, price on line 3","","2 3 4"
      "bo@a.example","suppressed","held back: rows disagree on plan, name","","5 6"
      "cy@a.example","suppressed","held back: no value for plan","","7 8"
      "di@a.example","suppressed","opted out","","9 10"
      "ed@a.example","waiting","not tried","","11 12"

      """
  })
}

test "a section that isn't closed refuses the job" {
  with_job("ann@a.example,Ann", () => {
    write_file("job/notice.txt", "Subject: New terms\n\n\{\{#rows}}\nDear \{\{name}},\n")
    expect run_command("send job") == CommandResult {
      exit_code: 2,
      stderr: "mailer: notice.txt: a section isn't closed by \{\{/rows}}\n",
    }

    expect Server.seen().is_empty()
  })
}

test "a customer's one message names each of their accounts" {
  with_accounts(() => {
    expect run_command("send job") == CommandResult { stdout: "2 accepted\n" }
    expect messages_to("ann@a.example") == ["Subject: New terms for Ann\n\n{text_for_ann}"]
    expect run_command("preview job ann@a.example")
      == CommandResult { exit_code: 1, stderr: "accepted: 250 2.0.0 ok\n" }
  })
}

test "first_wins has no effect inside a section, and a value is never read as a marker" {
  with_job("", () => {
    write_settings(Settings { deadline: past_deadline, first_wins: ["NAME"] })
    write_file(
      "job/notice.txt",
      """
        Subject: Hello \{\{name}}

        Dear \{\{name}},
          \{\{ #ROWS }}
        - \{\{account}}, held by \{\{name}}
        \{\{/Rows}}\u{20}
        Plans that change:
        \{\{#rows}}
        \{\{plan}}

        \{\{/rows}}
        End

        """,
    )
    write_file(
      "job/recipients.csv",
      """
        email,Name,plan,account
        zoe@a.example,Zoë,Gold,1001
        zoe@a.example,Max,Gold,\{\{/rows}}
        zoe@a.example,Zoë,Basic,1003

        """,
    )

    expect run_command("preview job zoe@a.example") == CommandResult {
      stdout: """
        To: zoe@a.example
        Subject: Hello Zoë

        Dear Zoë,
        - 1001, held by Zoë
        - \{\{/rows}}, held by Max
        - 1003, held by Zoë
        Plans that change:
        Gold

        Basic

        End

        """,
    }
  })
}
