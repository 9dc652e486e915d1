// Customers who have a row for each of their accounts.
import server/scenarios { CommandResult, run_command, write_file }
import ./scene { Server, config, kept, with_job }

with scenarios, Server = scene.new_diary()

test "rows that disagree are held back and reported, until the first may win" {
  with_job("ann@a.example,Ann\nANN@a.example,Anna\nbo@a.example,Bo\nBO@a.example, Bo", () => {
    write_file("job/notice.txt", "Subject: Hi\n\n\{\{name}} at \{\{email}}")
    expect run_command("send job") == CommandResult {
      exit_code: 1,
      stdout: "1 accepted, 1 suppressed\n",
      stderr: "line 2: ann@a.example: held back: rows disagree on name\n",
    }

    expect kept() == ["bo@a.example"]

    write_file("job/job.json", config(`,"first_wins":["Name"]`))
    expect run_command("send job") == CommandResult { stdout: "2 accepted\n" }
    expect Server.seen().any(seen => seen.event.message.ends_with("\n\nAnn at ann@a.example\n"))
  })
}

test "a name in first_wins that isn't a column refuses the job, even if it has no rows" {
  with_job(each("ann@a.example,Ann", ""), () => {
    write_file("job/job.json", config(`,"first_wins":["name","EMAIL"]`))
    expect run_command("status job").exit_code == 0

    write_file("job/job.json", config(`,"first_wins":["name","nmae"]`))
    expect run_command(each("status job", "send job")) == CommandResult {
      exit_code: 2,
      stderr: "mailer: job.json: \"first_wins\" has nmae, which isn't a column of recipients.csv\n",
    }
  })
}
