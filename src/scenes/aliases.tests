// Jobs whose settings give a mail domain more than one name.
import server/scenarios { CommandResult, remove_file, run_command, start_command, wait, write_file }
import ./helpers/job_files {
  Settings, json_with_mistake, ledger_heading, notice_with_accounts, read_journal, statuses,
  write_settings,
}
import ./helpers/scene { Server, kept, messages_to, offers, with_job }

with scenarios, Server = scene.new_diary()

const one_alias: Pairs = [("oldmail.example", "mail.example")]

const ann_and_bo =
  "Ann@oldmail.example,Ann,1001\nbo@mail.example,Bo,1002\nann@mail.example,Ann,1003"

// Each alias, and its main domain.
type Pairs = List<(Text, Text)>

fn settings_with(aliases: Pairs) -> Settings { Settings { aliases: Map.of_pairs(aliases) } }
fn set_aliases(aliases: Pairs) { write_settings(settings_with(aliases)) }

fn set_list(rows: Str) {
  write_file("job/recipients.csv", "email,name,account\n{rows}\n")
}

fn with_aliases(aliases: Pairs, rows: Str, rules: [Str] = [], story: fn()) {
  with_job("", rules, () => {
    set_aliases(aliases)
    set_list(rows)
    write_file("job/notice.txt", notice_with_accounts)
    story()
  })
}

test "the setting may be empty" {
  with_aliases([], ann_and_bo, () => {
    result = run_command("status job")
    expect result.exit_code == 0 and result.stdout == ledger_heading + """
      "Ann@oldmail.example","waiting","not tried","","2"
      "bo@mail.example","waiting","not tried","","3"
      "ann@mail.example","waiting","not tried","","4"

      """
  })
}

fn expect_refused(settings_json: Str, problem: Str) {
  with_aliases([], ann_and_bo, () => {
    write_file("job/job.json", settings_json)
    expect run_command(each("status job", "send job"))
      == CommandResult { exit_code: 2, stderr: "mailer: job.json: \"aliases\" has {problem}\n" }
  })
}

test "both sides have to be domains" {
  name = each("ann@mail.example", "*.example", "", "ｏldmail.example")
  alias: (Text, Text) = each(("oldmail.example", name), (name, "mail.example"))
  expect_refused(settings_with([alias]).json(), "\"{name}\", which isn't a domain")
}

test "an alias can't be given twice" {
  aliases: Pairs = [("oldmail.example", "mail.example"), ("OLDMAIL.example", "mail.example")]
  expect_refused(settings_with(aliases).json(), "OLDMAIL.example twice")
}

test "nor can it in one spelling, which the JSON's reader refuses" {
  with_aliases([], ann_and_bo, () => {
    repeated = `"aliases":{"a.example":"b.example","a.example":"c.example"}`
    write_file("job/job.json", json_with_mistake(repeated))
    result = run_command("status job")
    expect result.exit_code == 2 and result.stdout == "" and result.stderr.contains("appears twice")
  })
}

test "a main domain can't be an alias, even its own" {
  aliases: Pairs = each(
    [("oldmail.example", "mail.example"), ("Mail.example", "newmail.example")],
    [("mail.example", "newmail.example"), ("oldmail.example", "MAIL.example")],
    [("mail.example", "Mail.example.")],
  )
  expect_refused(settings_with(aliases).json(), "mail.example as both a main domain and an alias")
}

test "aliases of the wrong shape are named too" {
  aliases = each(`["a.example"]`, `null`, `{"a.example":1}`, `{"a.example":["b.example"]}`)
  expect_refused(
    json_with_mistake("\"aliases\":{aliases}"),
    "to give each alias one main domain, in quotes",
  )
}

test "an alias can't have a server of its own" {
  with_aliases(one_alias, ann_and_bo, () => {
    write_settings(Settings {
      ..settings_with(one_alias),
      servers: Map.of_pairs([("OLDMAIL.example", "127.0.0.1:10")]),
    })

    expect run_command("status job") == CommandResult {
      exit_code: 2,
      stderr: "mailer: job.json: \"aliases\" has OLDMAIL.example, so it can't have a server\n",
    }
  })
}

test "pushback under one name slows the others, and no subdomain" {
  rows = "ann@oldmail.example,Ann,1\nbo@mail.example,Bo,2\ncy@eu.oldmail.example,Cy,3"
  with_aliases(one_alias, rows, ["oldmail.example:recipient:defer:1"], () => {
    expect run_command("send job").stdout == "3 accepted\n"
    deferred_at = offers("ann@oldmail.example")[0].at
    expect offers("bo@mail.example")[0].at - deferred_at >= 1s
    expect offers("cy@eu.oldmail.example")[0].at - deferred_at < 1s
  })
}

test "rows that differ only by an alias are one customer" {
  with_aliases(one_alias, ann_and_bo, () => {
    result = run_command("status job")
    expect result.exit_code == 0 and result.stdout == ledger_heading + """
      "Ann@oldmail.example","waiting","not tried","","2 4"
      "bo@mail.example","waiting","not tried","","3"

      """
  })
}

test "aliases match in any spelling, need no row at the main domain, and merge nothing else" {
  rows = """
    cy@xn--mller-kva.example,Cy,1
    cy@oldmail.example,Cy,2
    cy@eu.oldmail.example,Cy,3
    cy+shop@mail.example,Cy,4
    di@mail.example,Di,5
    di@oldmail.example,Diana,6
    """
  with_aliases(
    [("OldMail.Example.", "MAIL.example"), ("müller.example", "mail.example")],
    rows,
    () => {
      result = run_command("status job")
      expect result.exit_code == 0 and result.stdout == ledger_heading + """
        "cy@xn--mller-kva.example","waiting","not tried","","2 3"
        "cy@eu.oldmail.example","waiting","not tried","","4"
        "cy+shop@mail.example","waiting","not tried","","5"
        "di@mail.example","suppressed","held back: rows disagree on name","","6 7"

        """
    },
  )
}

const anns_notice = "Subject: New terms\n\nDear Ann,\nAccount 1001\nAccount 1003\n"

test "preview takes the address under any of its names" {
  with_aliases(one_alias, ann_and_bo, () => {
    expect run_command("preview job {each("ANN@mail.example", "ann@oldmail.example")}")
      == CommandResult { stdout: "To: Ann@oldmail.example\n{anns_notice}" }
    expect run_command("preview job bo@oldmail.example").stdout.starts_with("To: bo@mail.example\n")
  })
}

test "one message goes, as the first row spells the address, and names every account" {
  with_aliases(one_alias, ann_and_bo, () => {
    for _ in 0..2 {
      expect run_command("send job") == CommandResult { stdout: "2 accepted\n" }
    }

    expect kept() == ["ann@oldmail.example", "bo@mail.example"]
    expect messages_to("ann@oldmail.example") == [anns_notice]
    expect Server.seen().any(seen => seen.event.message.contains("\nTo: Ann@oldmail.example\n"))
  })
}

test "a first row that isn't valid doesn't choose the name" {
  with_aliases(one_alias, "ﬁona@mail.example,Fiona,1\nfiona@oldmail.example,Fiona,2", () => {
    for _ in 0..2 {
      expect run_command("send job") == CommandResult { stdout: "1 accepted\n" }
    }

    expect kept() == ["fiona@oldmail.example"]
  })
}

test "release takes the address under any of its names, and counts the customer once" {
  with_aliases(one_alias, ann_and_bo, ["ann@oldmail.example:recipient:refuse"], () => {
    expect run_command("send job").stdout == "1 accepted, 1 refused\n"
    named = each("ann@mail.example", "ann@oldmail.example", "ann@mail.example ann@oldmail.example")
    expect run_command("release job {named}") == CommandResult { stdout: "1 released\n" }
    expect run_command("status job").stdout.contains(`"Ann@oldmail.example","waiting"`)
  })
}

const two_aliases: Pairs = [("oldmail.example", "mail.example"), ("older.example", "mail.example")]
const names: [Str] = ["ann@mail.example", "ann@oldmail.example", "ann@older.example"]

test "an opt-out under any name covers them all" {
  with_aliases(two_aliases, "{each(names)},Ann,1\nann@eu.oldmail.example,Ann,2", () => {
    write_file("job/opt-out.txt", "{each("", "'")}{each(names)}")
    expect run_command("send job") == CommandResult { stdout: "1 accepted, 1 suppressed\n" }
    expect offers("").map(seen => seen.event.recipient) == ["ann@eu.oldmail.example"]
  })
}

test "so does one that comes during the conversation" {
  with_aliases(two_aliases, "{each(names)},Ann,1", ["*:data:delay"], () => {
    process = start_command("send job")
    wait(1s)
    write_file("job/opt-out.txt", each(names))
    expect process.wait_for_exit(1m) == 0 and process.stdout() == "1 suppressed\n"
    expect kept().is_empty()
  })
}

test "a new alias doesn't send the notice again, whichever names the list now has" {
  (mailed, listed) = (each(names), each(names))
  (rule, summary) = each(
    ("*:end:accept", "1 accepted\n"),
    ("*:end:hang_up:1", "1 uncertain\n"),
    ("*:end:refuse:1", "1 refused\n"),
  )
  with_aliases([], "{mailed},Ann,1", [rule], () => {
    expect run_command("send job").stdout == summary
    set_aliases(two_aliases)
    set_list("{listed},Ann,1")

    // The second run starts from a ledger that may show a name which the journal doesn't have.
    for _ in 0..2 { expect run_command("send job").stdout == summary }
    expect run_command("status job").stderr == summary and offers("").size == 1
  })
}

test "what may have arrived under one name isn't hidden by another" {
  (first, second, status) = each(
    ("accept", "hang_up", "accepted"),
    ("accept", "refuse", "accepted"),
    ("hang_up", "refuse", "uncertain"),
  )
  (one, other) = each((names[0], names[1]), (names[1], names[0]))
  rules: [Str] = ["{one}:end:{first}", "{other}:end:{second}"]
  with_aliases([], "ann@mail.example,Ann,1\nann@oldmail.example,Ann,2", rules, () => {
    expect run_command("send job").exit_code == 1
    set_aliases(one_alias)
    for _ in 0..2 {
      expect run_command("send job").exit_code == 1 and statuses() == [status]
    }

    // That notice had only one of the accounts.
    expect run_command("status job").stdout.contains("\"{status}\",\"changed since sent: ")
    expect run_command("release job {other}").exit_code == if status == "accepted" { 2 } else { 0 }
    expect offers("").size == 2
  })
}

test "of two accepted notices, the later is compared with the customer's rows" {
  (earlier, later) = each((names[0], names[1]), (names[1], names[0]))
  with_aliases([], "{earlier},Ann,1", () => {
    expect run_command("send job").exit_code == 0
    set_list("{later},Ann,1\n{later},Ann,2")
    expect run_command("send job").exit_code == 0
    set_aliases(one_alias)
    set_list("{earlier},Ann,1\n{later},Ann,2")
    expect run_command("send job") == CommandResult { stdout: "1 accepted\n" }
  })
}

test "release frees every name that was tried, and one message then goes" {
  rules: [Str] = ["ann@oldmail.example:end:refuse:1", "ann@mail.example:end:hang_up:1"]
  with_aliases([], ann_and_bo, rules, () => {
    expect run_command("send job").stdout == "1 accepted, 1 refused, 1 uncertain\n"
    set_aliases(two_aliases)
    expect run_command("release job {each(names)}") == CommandResult { stdout: "1 released\n" }
    expect run_command("send job") == CommandResult { stdout: "2 accepted\n" }
    expect messages_to("ann@oldmail.example") == [anns_notice] and kept().size == 3
  })
}

test "another main domain doesn't send the notice again" {
  with_aliases(one_alias, ann_and_bo, () => {
    expect run_command("send job").exit_code == 0
    set_aliases(
      each(
        [("mail.example", "oldmail.example")],
        [("mail.example", "new.example"), ("oldmail.example", "new.example")],
      )
    )
    expect run_command("send job") == CommandResult { stdout: "2 accepted\n" }
    expect kept().size == 2
  })
}

test "once an alias is taken away, only the name that wasn't mailed gets a notice" {
  with_aliases(one_alias, ann_and_bo, () => {
    expect run_command("send job").exit_code == 0
    set_aliases([])
    expect run_command("send job").stdout == "3 accepted\n"
    expect kept() == ["ann@mail.example", "ann@oldmail.example", "bo@mail.example"]
  })
}

test "the job stops if the ledger relied on an alias that's taken away" {
  with_aliases(one_alias, "ann@oldmail.example,Ann,1", () => {
    expect run_command("send job").exit_code == 0
    set_list("ann@mail.example,Ann,1")
    expect run_command("send job").exit_code == 0
    set_aliases([])
    result = run_command("send job")
    expect result.exit_code == 3 and result.stderr.contains("alias") and kept().size == 1

    remove_file("job/out/ledger.csv")
    expect run_command("status job").stderr == "1 waiting\n"
  })
}

test "an alias doesn't hide an older journal" {
  with_aliases([], "ann@mail.example,Ann,1", () => {
    expect run_command("send job").exit_code == 0
    older = read_journal()
    lost = each("ann@oldmail.example", "bo@oldmail.example")
    set_list("ann@mail.example,Ann,1\n{lost},Ann,2")
    expect run_command("send job").exit_code == 0
    write_file("job/out/journal", older)
    set_aliases(one_alias)
    result = run_command(each("send job", "status job"))
    expect result.exit_code == 3 and result.stderr.contains(lost) and kept().size == 2
  })
}
