// Which spellings are one customer, as when a domain has ß or ss, ς or σ, or its xn-- form.
import server/scenarios { CommandResult, run_command, write_file }
import ./helpers/job_files {
  Settings, ledger_heading, notice_with_accounts, statuses, write_settings,
}
import ./helpers/scene { Server, kept, with_job }

with scenarios, Server = scene.new_diary()

test "an opt-out in capitals covers a domain with a final sigma" {
  with_job("ann@οδος.gr,Ann\nBO@ΟΔΟΣ.GR,Bo\ncy@οδος.gr,Cy", () => {
    write_file("job/opt-out.txt", "ANN@ΟΔΟΣ.GR\nbo@οδος.gr\n")
    expect run_command("status job").stdout == ledger_heading + """
      "ann@οδος.gr","suppressed","opted out","","2"
      "BO@ΟΔΟΣ.GR","suppressed","opted out","","3"
      "cy@οδος.gr","waiting","not tried","","4"

      """
  })
}

test "an opt-out covers a domain with a sharp s in any of its forms" {
  rows = "ann@straße.de,Ann\nbo@strasse.de,Bo\ncy@xn--strae-oqa.de,Cy\ndi@strase.de,Di"
  with_job(rows, () => {
    write_file(
      "job/opt-out.txt",
      "ANN@STRASSE.DE\nbo@xn--strae-oqa.de\ncy@strasse.de\ndi@straße.de\n",
    )
    expect run_command("status job").stdout == ledger_heading + """
      "ann@straße.de","suppressed","opted out","","2"
      "bo@strasse.de","suppressed","opted out","","3"
      "cy@xn--strae-oqa.de","suppressed","opted out","","4"
      "di@strase.de","waiting","not tried","","5"

      """
  })
}

test "such spellings are one customer, with one preview, and accents still count" {
  with_job("", () => {
    write_file(
      "job/recipients.csv",
      """
        email,name,account
        ann@οδος.gr,Ann,1
        bo@xn--strae-oqa.de,Bo,2
        ANN@ΟΔΟΣ.GR,Ann,3
        BO@STRASSE.DE,Bo,4
        cy@müller.de,Cy,5
        cy@muller.de,Cy,6
        cy@mueller.de,Cy,7
        """,
    )
    write_file("job/notice.txt", notice_with_accounts)
    expect run_command("status job").stdout == ledger_heading + """
      "ann@οδος.gr","waiting","not tried","","2 4"
      "bo@xn--strae-oqa.de","waiting","not tried","","3 5"
      "cy@müller.de","waiting","not tried","","6"
      "cy@muller.de","waiting","not tried","","7"
      "cy@mueller.de","waiting","not tried","","8"

      """
    expect run_command("preview job bo@strasse.de") == CommandResult {
      stdout: "To: bo@xn--strae-oqa.de\nSubject: New terms\n\nDear Bo,\nAccount 2\nAccount 4\n",
    }
  })
}

test "the one message goes to the address as its first row spells it" {
  with_job("ann@straße.de,Ann\nANN@STRASSE.DE,Ann", () => {
    expect run_command("send job") == CommandResult { stdout: "1 accepted\n" }
    expect kept() == ["ann@xn--strae-oqa.de"]
  })
}

test "an alias covers both spellings" {
  with_job("ann@mail.example,Ann\nbo@mail.example,Bo\nbo@strasse.de,Bo", () => {
    write_settings(Settings { aliases: Map.of_pairs([("straße.de", "mail.example")]) })
    write_file("job/opt-out.txt", "ANN@STRASSE.DE\n")
    expect run_command("status job").stdout == ledger_heading + """
      "ann@mail.example","suppressed","opted out","","2"
      "bo@mail.example","waiting","not tried","","3 4"

      """
  })
}

test "the two spellings can't have two servers" {
  with_job("ann@strasse.de,Ann\nann@straße.de,Ann", () => {
    servers: Map<Text, Text> =
      Map.of_pairs([("straße.de", "127.0.0.1:10"), ("strasse.de", "127.0.0.1:11")])
    write_settings(Settings { servers })
    expect run_command("status job") == CommandResult {
      exit_code: 2,
      stderr: "mailer: job.json: \"strasse.de\" has two servers\n",
    }
  })
}

test "either spelling names the server of both" {
  with_job("ann@{each("straße", "strasse")}.de,Ann\nbo@strase.de,Bo", () => {
    name = each("STRASSE.DE", "straße.de", "xn--strae-oqa.de")
    write_settings(Settings { servers: Map.of_pairs([(name, "127.0.0.1:9")]) })
    expect run_command("send job").exit_code == 1 and statuses() == ["expired", "accepted"]
  })
}

test "another spelling on the list isn't mailed again, until either is released" {
  spellings: [Str] = ["ann@οδος.gr", "ANN@ΟΔΟΣ.GR", "ann@xn--pxavbm.gr"]
  with_job("{each(spellings)},Ann", ["*:end:hang_up:1"], () => {
    expect run_command("send job").stdout == "1 uncertain\n"
    write_file("job/recipients.csv", "email,name\n{each(spellings)},Ann")
    for _ in 0..2 { expect run_command("send job").stdout == "1 uncertain\n" }
    expect run_command("release job {each(spellings)}") == CommandResult { stdout: "1 released\n" }
    expect run_command("send job").stdout == "1 accepted\n" and kept().size == 2
  })
}

test "a row with a ligature doesn't take the notice from the real address" {
  with_job("\u{fb01}ona@a.example,Fiona\nfiona@a.example,Fiona", () => {
    expect run_command("send job").stdout == "1 accepted\n"
    expect kept() == ["fiona@a.example"]
  })
}

test "an address with a +tag is another address" {
  with_job("ann@a.example,Ann\nann+shop@a.example,Ann\nANN+shop@A.example,", () => {
    write_file("job/opt-out.txt", "ann@a.example\n")
    result = run_command("status job")
    expect result.exit_code == 0
    expect result.stdout == ledger_heading + """
      "ann@a.example","suppressed","opted out","","2"
      "ann+shop@a.example","waiting","not tried","","3 4"

      """
  })
}

test "addresses that differ by one mark are different customers" {
  with_job("ann_b@a.example,Ann\nann-b@a.example,Anna\nannb@a.example,Annie\n", () => {
    write_file("job/opt-out.txt", "ann-b@a.example\n")
    result = run_command("status job")
    expect result.exit_code == 0
    expect result.stdout == ledger_heading + """
      "ann_b@a.example","waiting","not tried","","2"
      "ann-b@a.example","suppressed","opted out","","3"
      "annb@a.example","waiting","not tried","","4"

      """
  })
}
