// Jobs whose settings give a mail domain more than one name.
import server/scenarios { CommandResult, run_command, write_file }
import ./scene { Server, config, offers, with_job }

with scenarios, Server = scene.new_diary()

const one_alias = `{"oldmail.example":"mail.example"}`

const ann_and_bo =
  "Ann@oldmail.example,Ann,1001\nbo@mail.example,Bo,1002\nann@mail.example,Ann,1003"

const heading = "address,status,detail,time,lines\n"

fn set_aliases(aliases: Str, more: Str = "") {
  write_file("job/job.json", config(",\"aliases\":{aliases}{more}"))
}

fn set_list(rows: Str) {
  write_file("job/recipients.csv", "email,name,account\n{rows}\n")
}

fn with_aliases(aliases: Str, rows: Str, rules: [Str] = [], story: fn()) {
  with_job("", rules, () => {
    set_aliases(aliases)
    set_list(rows)
    write_file(
      "job/notice.txt",
      "Subject: New terms\n\nDear \{\{name}},\n\{\{#rows}}\nAccount \{\{account}}\n\{\{/rows}}\n",
    )
    story()
  })
}

test "the setting may be empty" {
  with_aliases(`{}`, ann_and_bo, () => {
    result = run_command("status job")
    expect result.exit_code == 0 and result.stdout == heading + """
      "Ann@oldmail.example","waiting","not tried","","2"
      "bo@mail.example","waiting","not tried","","3"
      "ann@mail.example","waiting","not tried","","4"

      """
  })
}

fn expect_refused(aliases: Str, problem: Str) {
  with_aliases(aliases, ann_and_bo, () => {
    expect run_command(each("status job", "send job"))
      == CommandResult { exit_code: 2, stderr: "mailer: job.json: \"aliases\" has {problem}\n" }
  })
}

test "both sides have to be domains" {
  name = each("ann@mail.example", "*.example", "", "ｏldmail.example")
  aliases = each("\{\"oldmail.example\":\"{name}\"}", "\{\"{name}\":\"mail.example\"}")
  expect_refused(aliases, "\"{name}\", which isn't a domain")
}

test "an alias can't be given twice" {
  aliases = `{"oldmail.example":"mail.example","OLDMAIL.example":"mail.example"}`
  expect_refused(aliases, "OLDMAIL.example twice")
}

test "nor can it in one spelling, which the JSON's reader refuses" {
  with_aliases(`{"a.example":"b.example","a.example":"c.example"}`, ann_and_bo, () => {
    result = run_command("status job")
    expect result.exit_code == 2 and result.stdout == "" and result.stderr.contains("appears twice")
  })
}

test "a main domain can't be an alias, even its own" {
  aliases = each(
    `{"oldmail.example":"mail.example","Mail.example":"newmail.example"}`,
    `{"mail.example":"newmail.example","oldmail.example":"MAIL.example"}`,
    `{"mail.example":"Mail.example."}`,
  )
  expect_refused(aliases, "mail.example as both a main domain and an alias")
}

test "aliases of the wrong shape are named too" {
  aliases = each(`["a.example"]`, `null`, `{"a.example":1}`, `{"a.example":["b.example"]}`)
  expect_refused(aliases, "to give each alias one main domain, in quotes")
}

test "an alias can't have a server of its own" {
  with_aliases(one_alias, ann_and_bo, () => {
    set_aliases(one_alias, `,"servers":{"OLDMAIL.example":"127.0.0.1:10"}`)
    expect run_command("status job") == CommandResult {
      exit_code: 2,
      stderr: "mailer: job.json: \"aliases\" has OLDMAIL.example, so it can't have a server\n",
    }
  })
}

test "pushback under one name slows the others, and no subdomain" {
  rows = "ann@oldmail.example,Ann,1\nbo@mail.example,Bo,2\ncy@eu.oldmail.example,Cy,3"
  with_aliases(one_alias, rows, ["oldmail.example:recipient:defer:1"], () => {
    expect run_command("send job").stdout == "3 accepted\n"
    deferred_at = offers("ann@oldmail.example")[0].at
    expect offers("bo@mail.example")[0].at - deferred_at >= 1s
    expect offers("cy@eu.oldmail.example")[0].at - deferred_at < 1s
  })
}
