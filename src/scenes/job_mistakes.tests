// A mistake in the operator's files refuses the job, and is named.
import server/scenarios { CommandResult, remove_file, run_command, write_file }
import ./helpers/job_files { Settings, json_with_mistake }
import ./helpers/scene { Server, with_job }

with scenarios, Server = scene.new_diary()

fn expect_unusable(file: Str, contents: Str, message: Str) {
  with_job("ann@a.example,Ann", () => {
    write_file("job/{file}", contents)
    expect run_command("status job")
      == CommandResult { exit_code: 2, stderr: "mailer: {message}\n" }
  })
}

test "a mistake in the job's files is named" {
  (file, contents, message) = each(
    (
      "job.json",
      Settings { conversations: 0 }.json(),
      `"job/job.json":1: conversations: must be at least 1`,
    ),
    (
      "job.json",
      Settings { servers: Map.of_pairs([("a b", "b:25")]) }.json(),
      `job.json: "a b" isn't a domain`,
    ),
    (
      "job.json",
      Settings { servers: Map.of_pairs([("a.example", "b")]) }.json(),
      "job.json: a server has to be HOST:PORT",
    ),
    (
      "job.json",
      Settings { from_name: "a\nb" }.json(),
      `job.json: "from_name" has a control character`,
    ),
    ("recipients.csv", "name\nAnn", `recipients.csv: its first row has to name a column "email"`),
    ("notice.txt", "Subject: Hi\n\n", "notice.txt: it has no text after the subject"),
    ("opt-out.txt", "\nAnn", "opt-out.txt: line 2 isn't one bare address, or a comment"),
  )
  expect_unusable(file, contents, message)
}

test "a job needs an opt-out list" {
  with_job("ann@a.example,Ann", () => {
    remove_file("job/opt-out.txt")
    expect run_command("status job") == CommandResult {
      exit_code: 2,
      stderr: "mailer: \"job/opt-out.txt\": no such file or folder\n",
    }
  })
}

test "a misspelled setting isn't ignored" {
  with_job("ann@a.example,Ann", () => {
    write_file("job/job.json", json_with_mistake(`"conversation":2`))
    result = run_command("status job")
    expect result.exit_code == 2 and result.stderr.contains("conversation isn't allowed here")
  })
}
