// What `preview` prints, which is what a run would hand over.
import server/scenarios {
  CommandResult, read_file, remove_file, run_command, start_command, wait, write_file,
}
import ./helpers/accounts { priced_list, text_for_ann, with_accounts }
import ./helpers/job_files { Settings, journal_heading, past_deadline, write_settings }
import ./helpers/scene { Server, kept, messages_to, with_job }

with scenarios, Server = scene.new_diary()

test "preview prints the notice for any spelling of an address, and contacts nobody" {
  with_accounts(() => {
    if each(false, true) { write_settings(Settings { deadline: past_deadline }) }
    expect run_command("preview job {each("ann@A.EXAMPLE", "' an\u{200b}n@a.example. '")}")
      == CommandResult { stdout: "To: Ann@a.example\nSubject: New terms for Ann\n\n{text_for_ann}" }
    expect Server.seen().is_empty() and read_file("job/out/journal") is none
  })
}

test "preview gives only the status of someone who won't be mailed" {
  (address, exit_code, message) = each(
    ("bo@a.example", 1, "suppressed: opted out"),
    ("di@a.example", 1, "suppressed: held back: no value for price on line 6"),
    ("'Ed at a.example'", 1, "suppressed: held back: not a valid address"),
    ("fi@a.example", 1, "suppressed: held back: not a valid address"),
    ("cy@a.example", 2, `mailer: "cy@a.example" isn't on the list`),
    ("cy", 2, `mailer: "cy" isn't on the list`),
  )

  with_accounts(() => {
    write_file("job/opt-out.txt", "BO@a.example\n")
    more = "di@a.example,Di,1,\ned at a.example,Ed,2,1.00\n\u{fb01}@a.example,Fi,3,1.00\n"
    write_file("job/recipients.csv", priced_list + more)
    expect run_command("preview job {address}")
      == CommandResult { exit_code, stderr: "{message}\n" }
  })
}

test "preview works during a run" {
  with_accounts(["ann@a.example:end:stall"], () => {
    process = start_command("send job")
    wait(1s)
    ann = run_command("preview job ann@a.example")
    expect ann.exit_code == 1 and ann.stdout == "" and ann.stderr.starts_with("uncertain: ")
    expect run_command("preview job bo@a.example").stdout.starts_with("To: bo@a.example\n")
    expect process.wait_for_exit(11m) == 1 and kept() == ["ann@a.example", "bo@a.example"]
  })
}

test "preview fails wherever status does, even for an address that isn't on the list" {
  (file, contents) = each(
    ("out/journal", "damaged"),
    ("out/journal", journal_heading),
    ("out/journal", ""),
    ("opt-out.txt", "Bo"),
    ("opt-out.txt", ""),
    ("notice.txt", "Hi"),
  )

  with_accounts(() => {
    expect run_command("send job").exit_code == 0
    if contents.is_empty() { remove_file("job/{file}") } else { write_file("job/{file}", contents) }
    status = run_command("status job")
    expect status.exit_code == if file == "out/journal" { 3 } else { 2 }
    expect run_command("preview job {each("ann", "cy")}@a.example") == status
  })
}

fn expect_sent_as_previewed(value: Str) {
  with_job("ann@a.example,\"x{value.replace("\"", "\"\"")}\"", () => {
    write_file("job/notice.txt", "Subject: \{\{name}}.\n\n\{\{#rows}}\n\{\{name}}\n\{\{/rows}}")
    previewed = run_command("preview job ann@a.example").stdout
    expect run_command("send job").exit_code == 0
    expect messages_to("ann@a.example").map(message => "To: ann@a.example\n{message}")
      == [previewed]
  })
}

test "line breaks, controls and long lines arrive as they were previewed" {
  expect_sent_as_previewed(
    each("\r\ny", "\ry", "\r\r\ny", " \n.\ny", "\u{1b}[0m", "=?utf-8?q?y?=", " é".repeat(600))
  )
}

test "any value arrives as it was previewed" (value: Text) { expect_sent_as_previewed(value) }
