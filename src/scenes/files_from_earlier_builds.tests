// Journals and ledgers as earlier builds wrote them, which every later build has to read.
import server/scenarios { CommandResult, run_command, write_file }
import ./helpers/job_files {
  Settings, journal_heading, ledger_heading, past_deadline, write_settings,
}
import ./helpers/scene { Server, with_job }

with scenarios, Server = scene.new_diary()

const rows = "ann@a.example,Ann\nbo@b.example,Bo\ncy@c.example,Cy\ndi@d.example,Di\n"

const journal = [
  "mailer journal 1\n",
  `db8926a8 {"address":"ann@a.example","standing":"in_doubt",`,
  `"detail":"the message was handed over, and no answer has been recorded",`,
  `"at":"2027-01-07T09:00:01.123456Z","fingerprint":14618670775246156719,"was_dropped":false}`,
  "\n",
  `d5c5ae9a {"address":"ann@a.example","standing":"accepted","detail":"250 queued",`,
  `"at":"2027-01-07T09:00:02.123456Z","fingerprint":14618670775246156719,"was_dropped":false}`,
  "\n",
  `42848377 {"address":"bo@b.example","standing":"refused",`,
  `"detail":"550 5.1.1 no such user (at recipients)",`,
  `"at":"2027-01-07T09:00:03.123456Z","fingerprint":17479829285229943369,"was_dropped":false}`,
  "\n",
  `617efeaf {"address":"cy@c.example","standing":"in_doubt",`,
  `"detail":"the message was handed over, and no answer has been recorded",`,
  `"at":"2027-01-07T09:00:04.123456Z","fingerprint":8597780307171872325,"was_dropped":false}`,
  "\n",
  `4f858b6d {"address":"di@d.example","standing":"unsent","detail":"hung up at recipients",`,
  `"at":"2027-01-07T09:00:05.123456Z","fingerprint":7280660136110834593,"was_dropped":true}`,
  "\n",
].join("")

const ledger = """
  address,status,detail,time,lines
  "ann@a.example","accepted","250 queued","2027-01-07T09:00:02.123456Z","2"
  "bo@b.example","refused","550 5.1.1 no such user (at recipients)","2027-01-07T09:00:03.123456Z","3"
  "cy@c.example","uncertain","the message was handed over, and no answer has been recorded","2027-01-07T09:00:04.123456Z","4"
  "di@d.example","expired","hung up at recipients","2027-01-07T09:00:05.123456Z","5"

  """

fn with_closed_job(story: fn()) {
  with_job(rows, () => {
    write_settings(Settings { deadline: past_deadline })
    story()
  })
}

test "a saved journal with a torn end is read, released from and carried on" {
  with_closed_job(() => {
    write_file("job/out/journal", journal + `0badc0de {"address":"cy@c.example","standing":"acce`)
    status = run_command("status job")
    expect status.exit_code == 0 and status.stdout == ledger

    refusal = run_command("release job cy@c.example ann@a.example")
    expect refusal.exit_code == 2 and refusal.stdout == ""
    expect refusal.stderr.contains("nobody was released")

    expect run_command("release job CY@c.example bo@b.example cy@c.example")
      == CommandResult { stdout: "2 released\n" }
    expect run_command("send job")
      == CommandResult { exit_code: 1, stdout: "1 accepted, 3 expired\n" }
  })
}

test "a saved journal's fingerprints show that the notice has changed" {
  with_job(rows, () => {
    write_file("job/out/journal", journal)
    write_file("job/notice.txt", "Subject: New prices\n\nDear \{\{name}},\nour terms change.\n")
    result = run_command("status job")
    expect result.exit_code == 0 and result.stdout == ledger_heading + """
      "ann@a.example","accepted","changed since sent: 250 queued","2027-01-07T09:00:02.123456Z","2"
      "bo@b.example","refused","550 5.1.1 no such user (at recipients)","2027-01-07T09:00:03.123456Z","3"
      "cy@c.example","uncertain","changed since sent: the message was handed over, and no answer has been recorded","2027-01-07T09:00:04.123456Z","4"
      "di@d.example","waiting","hung up at recipients","2027-01-07T09:00:05.123456Z","5"

      """
  })
}

test "a saved journal that has been edited, or a saved ledger without it, stops a run" {
  (file, contents, problem) = each(
    ("journal", journal.replace("250 queued", "250 Queued"), "line 3 is damaged"),
    ("ledger.csv", ledger, "out/journal is missing"),
  )
  with_closed_job(() => {
    write_file("job/out/{file}", contents)
    result = run_command("send job")
    expect result.exit_code == 3 and result.stdout == "" and result.stderr.contains(problem)
  })
}

test "what an earlier version sent is never marked" {
  with_job("ann@a.example,Ann\nann@a.example,Anna\nbo@a.example,Bo\nbo@a.example,Bob\n", () => {
    write_file(
      "job/out/journal",
      [
        "mailer journal 1",
        `b2adf2f5 {"address":"ann@a.example","standing":"in_doubt","detail":"the message was `
          + `handed over, and no answer has been recorded","at":"2026-12-31T09:00:00.123456Z"}`,
        `86403e3a {"address":"ann@a.example","standing":"accepted","detail":"250 queued",`
          + `"at":"2026-12-31T09:00:00.234567Z"}`,
        "",
      ].join("\n"),
    )

    result = run_command("status job")
    expect result.exit_code == 0
    expect result.stdout == ledger_heading + """
      "ann@a.example","accepted","250 queued","2026-12-31T09:00:00.234567Z","2 3"
      "bo@a.example","suppressed","held back: rows disagree on name","","4 5"

      """
  })
}

test "a job that an earlier version began with both spellings mails nobody again" {
  with_job("ann@strasse.de,Ann\nann@straße.de,Ann", () => {
    write_file(
      "job/out/journal",
      [
        journal_heading,
        `dfbfd19d {"address":"ann@strasse.de","standing":"unsent",`,
        `"detail":"450 4.2.2 full (at recipients)",`,
        `"at":"2027-01-07T13:10:28.548750Z","fingerprint":14618670775246156719}`,
        "\n",
        `e512065b {"address":"ann@xn--strae-oqa.de","standing":"in_doubt",`,
        `"detail":"the message was handed over, and no answer has been recorded",`,
        `"at":"2027-01-07T13:10:28.549043Z","fingerprint":14618670775246156719}`,
        "\n",
        `e247f0e8 {"address":"ann@xn--strae-oqa.de","standing":"accepted","detail":"250 queued",`,
        `"at":"2027-01-07T13:10:28.549585Z","fingerprint":14618670775246156719}`,
        "\n",
        `443c6cfd {"address":"ann@strasse.de","standing":"unsent",`,
        `"detail":"450 4.2.2 full (at recipients)",`,
        `"at":"2027-01-07T13:10:30.551082Z","fingerprint":14618670775246156719}`,
        "\n",
      ].join(""),
    )
    write_file(
      "job/out/ledger.csv",
      ledger_heading + """
        "ann@strasse.de","expired","450 4.2.2 full (at recipients)","2027-01-07T13:10:30.551082Z","2"
        "ann@straße.de","accepted","250 queued","2027-01-07T13:10:28.549585Z","3"

        """,
    )
    for _ in 0..2 {
      expect run_command("status job").stdout == ledger_heading + """
        "ann@strasse.de","accepted","250 queued","2027-01-07T13:10:28.549585Z","2 3"

        """
      expect run_command("send job") == CommandResult { stdout: "1 accepted\n" }
    }

    expect Server.seen().is_empty()
  })
}
