// Customers who have a row for each of their accounts.
import server/scenarios { CommandResult, run_command, write_file }
import ./scene { Server, config, kept, messages_to, with_job }

with scenarios, Server = scene.new_diary()

test "rows that disagree are held back and reported, until the first may win" {
  with_job("ann@a.example,Ann\nANN@a.example,Anna\nbo@a.example,Bo\nBO@a.example, Bo", () => {
    write_file("job/notice.txt", "Subject: Hi\n\n\{\{name}} at \{\{email}}")
    expect run_command("send job") == CommandResult {
      exit_code: 1,
      stdout: "1 accepted, 1 suppressed\n",
      stderr: "line 2: ann@a.example: held back: rows disagree on name\n",
    }

    expect kept() == ["bo@a.example"]

    write_file("job/job.json", config(`,"first_wins":["Name"]`))
    expect run_command("send job") == CommandResult { stdout: "2 accepted\n" }
    expect Server.seen().any(seen => seen.event.message.ends_with("\n\nAnn at ann@a.example\n"))
  })
}

test "a name in first_wins that isn't a column refuses the job, even if it has no rows" {
  with_job(each("ann@a.example,Ann", ""), () => {
    write_file("job/job.json", config(`,"first_wins":["name","EMAIL"]`))
    expect run_command("status job").exit_code == 0

    write_file("job/job.json", config(`,"first_wins":["name","nmae"]`))
    expect run_command(each("status job", "send job")) == CommandResult {
      exit_code: 2,
      stderr: "mailer: job.json: \"first_wins\" has nmae, which isn't a column of recipients.csv\n",
    }
  })
}

test "a detail gives the first reason that applies" {
  with_job("", () => {
    write_file("job/opt-out.txt", "di@a.example\n")
    write_file(
      "job/notice.txt",
      """
        Subject: Your \{\{plan}} plan

        Dear \{\{name}} (\{\{email}}), on \{\{plan}}:
        \{\{#rows}}
        \{\{account}} will cost \{\{price}}. Quote \{\{account}}.
        \{\{/rows}}

        """,
    )
    write_file(
      "job/recipients.csv",
      """
        email,name,plan,account,price,note
        ann@a.example,Ann,Gold,1001,9.00,x
        ann@a.example,Ann,,,,y
        ann@a.example,,Gold,1002,,
        bo@a.example,Bo,Gold,1003,5.00,
        bo@a.example,BO,Basic,1004,,
        cy@a.example,Cy,,1005,5.00,
        cy@a.example,Cyril,,1006,5.00,
        di@a.example,Di,Gold,1007,5.00,
        di@a.example,Diana,Gold,1008,,
        ed@a.example,Ed,Gold,1009,5.00,x
        ED@a.example, Ed ,,1010,6.00,y

        """,
    )

    result = run_command("status job")
    expect result.exit_code == 0
    expect result.stdout == """
      address,status,detail,time,lines
      "ann@a.example","suppressed","held back: no value for account, price on line 3","","2 3 4"
      "bo@a.example","suppressed","held back: rows disagree on plan, name","","5 6"
      "cy@a.example","suppressed","held back: no value for plan","","7 8"
      "di@a.example","suppressed","opted out","","9 10"
      "ed@a.example","waiting","not tried","","11 12"

      """
  })
}

test "a section that isn't closed refuses the job" {
  with_job("ann@a.example,Ann", () => {
    write_file("job/notice.txt", "Subject: New terms\n\n\{\{#rows}}\nDear \{\{name}},\n")
    expect run_command("send job") == CommandResult {
      exit_code: 2,
      stderr: "mailer: notice.txt: a section isn't closed by \{\{/rows}}\n",
    }

    expect Server.seen().is_empty()
  })
}

const notice = """
  Subject: New terms for \{\{name}}

  Dear \{\{name}},
  \{\{#rows}}
  Account \{\{account}} will cost \{\{price}}.
  \{\{/rows}}
  The Shop

  """

const list = """
  email,name,account,price
  Ann@a.example,,1001,9.00
  bo@a.example,Bo,1002,5.00
  ann@a.example,Ann,1003,9.00
  ANN@A.example, Ann ,1001, 9.00

  """

const text_for_ann = """
  Dear Ann,
  Account 1001 will cost 9.00.
  Account 1003 will cost 9.00.
  The Shop

  """

fn with_accounts(rules: [Str] = [], scene: fn()) {
  with_job("", rules, () => {
    write_file("job/notice.txt", notice)
    write_file("job/recipients.csv", list)
    scene()
  })
}

test "a customer's one message names each of their accounts" {
  with_accounts(() => {
    expect run_command("send job") == CommandResult { stdout: "2 accepted\n" }
    expect messages_to("ann@a.example") == ["Subject: New terms for Ann\n\n{text_for_ann}"]
  })
}
