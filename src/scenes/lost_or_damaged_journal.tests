// Whatever becomes of the journal, the mailer never takes what's left for the whole story while
// it has the means to know better.
import csv
import tasks
import server/scenarios {
  CommandResult, read_file, read_file_bytes, remove_file, run_command, start_command, wait,
  write_file,
}
import ./helpers/job_files {
  Settings, journal_heading, ledger_heading, past_deadline, read_journal, read_ledger, statuses,
  write_settings,
}
import ./helpers/lists { named_rows }
import ./helpers/scene { Server, kept, with_job }

with scenarios, Server = scene.new_diary()

const rows = "ann@a.example,Ann\nbo@b.example,Bo\ncy@c.example,Cy"
const rules: [Str] = ["b.example:recipient:defer", "c.example:end:hang_up"]

type Loss = removed | keeps_lines(u8) | keeps_bytes(u16)
type Minute = Int where 0 <= it <= 59

fn lose(loss: Loss) {
  text = read_journal()
  lines = text.lines().map(line => "{line}\n")
  match loss {
    :removed => remove_file("job/out/journal")
    :keeps_lines(count) => write_file("job/out/journal", lines[..Int(count) % lines.size].join(""))
    :keeps_bytes(count) => write_file("job/out/journal", text.bytes[..Int(count) % text.size])
  }
}

test "a run whose journal loses anything stops, and writes no ledger" (loss: Loss, minute: Minute) {
  with_job(rows, rules, () => {
    process = start_command("send job")
    wait(1m * minute + 1s)
    lose(loss)
    expect process.wait_for_exit(61m) == 3
    expect read_file("job/out/ledger.csv") is none
    expect kept() == ["ann@a.example", "cy@c.example"]
  })
}

test "no command takes a job that has a ledger for a new one" {
  commands: [Str] = ["send job", "status job", "release job cy@c.example"]
  with_job(rows, rules[1..], () => {
    expect run_command("send job").exit_code == 1
    ledger = read_file("job/out/ledger.csv")
    lose(:removed)
    for command in [each(commands), each(commands)] {
      result = run_command(command)
      expect result.exit_code == 3 and result.stderr.contains("ann@a.example")
    }

    expect read_file("job/out/ledger.csv") == ledger and kept().size == 3
  })
}

test "a person can start a job afresh by emptying out/" {
  with_job("ann@a.example,Ann", () => {
    expect run_command("send job").exit_code == 0
    remove_file("job/out/journal")
    remove_file("job/out/ledger.csv")
    expect run_command("send job").exit_code == 0 and kept().size == 2
  })
}

test "an older journal that's put back between runs doesn't mail anyone again" {
  with_job("ann@a.example,Ann", () => {
    expect run_command("send job").exit_code == 0
    older = read_journal()
    write_file(
      "job/recipients.csv",
      "email,name\nann@a.example,Ann\nbo@a.example,B\ncy@a.example,C",
    )
    expect run_command("send job").exit_code == 0
    newer = read_journal()
    ledger = read_file("job/out/ledger.csv")
    seen = Server.seen().size

    write_file("job/out/journal", older)
    for command in ["send job", "status job", "release job bo@a.example"] {
      result = run_command(command)
      expect result.exit_code == 3 and result.stdout == ""
      expect result.stderr.contains("out/journal") and result.stderr.contains("bo@a.example")
      expect read_file("job/out/journal") == older and read_file("job/out/ledger.csv") == ledger
    }

    write_file("job/out/journal", newer)
    expect run_command("send job").stdout == "3 accepted\n"
    expect Server.seen().size == seen
  })
}

// Runs a command on a job that has this ledger, and a journal with no entries.
fn run_beside(ledger: [u8], command: Str, is_over: Bool = false) -> CommandResult {
  var result = CommandResult {}
  with_job("ann@a.example,Ann\nbo@a.example,Bo", () => {
    if is_over { write_settings(Settings { deadline: past_deadline }) }
    write_file("job/out/journal", journal_heading)
    write_file("job/out/ledger.csv", ledger)
    result = run_command(command)
  })

  result
}

test "status names an accepted address that the journal has lost" {
  ledger = ledger_heading + """
    "ann@a.example","expired","not tried","","2"
    "bo@a.example","accepted","250 ok","2019-12-31T09:00:00Z","3"

    """
  result = run_beside(ledger, "status job")
  expect result.exit_code == 3 and result.stdout == "" and result.stderr.contains("bo@a.example")
}

test "a run after the deadline doesn't make an uncertain message expired" {
  ledger = ledger_heading + """
    "ann@a.example","uncertain","hung up at end of data","2019-12-31T09:00:00Z","2"
    "bo@a.example","expired","not tried","","3"

    """
  result = run_beside(ledger, "send job", is_over: true)
  expect result.exit_code == 3 and result.stdout == "" and result.stderr.contains("journal")
}

test "the journal needn't have those who are expired or suppressed" {
  ledger = ledger_heading + """
    "ann@a.example","expired","not tried","","2"
    "bo@a.example","suppressed","held back: no value for name","","3"

    """
  result = run_beside(ledger, "status job")
  expect result.exit_code == 0 and result.stdout == ledger_heading + """
    "ann@a.example","waiting","not tried","","2"
    "bo@a.example","waiting","not tried","","3"

    """
}

test "a ledger that can't be read as one is ignored" {
  ledger = each(
    concat([""]),
    concat(["notes\nann@a.example"]),
    concat(["who,what\nann@a.example,accepted"]),
    concat([ledger_heading, "ann@a.example,accepted,,,2\n\"bo@a.exa"]),
    concat([ledger_heading, "ann@a.example,accepted,", [0xff], ",,2\n"]),
  )
  expect run_beside(ledger, "send job") == CommandResult { stdout: "2 accepted\n" }
}

test "the ledger's apostrophes aren't taken for a loss" {
  with_job("+ann@a.example,Ann\n'bo@a.example,Bo\n'=cy@a.example,Cy", () => {
    expect run_command("send job").exit_code == 0
    seen = Server.seen().size
    expect run_command("status job").exit_code == 0
    expect run_command("send job") == CommandResult { stdout: "3 accepted\n" }
    expect Server.seen().size == seen
  })
}

table Spelling | start: Str {
  plain        | "p"
  capital      | "Zoë"
  formula      | "+p"
  quoted       | "'p"
  both         | "'=p"
}

table Fate   | rule: Str {
  accepted   | "end:accept"
  greylisted | "end:defer:1"
  refused    | "recipient:refuse"
  uncertain  | "end:hang_up"
}

table Command | line: Str {
  send        | "send job"
  status      | "status job"
  release     | "release job last@a.example"
}

type People = List<(Spelling, Fate)> where it.size <= 4

// The status of each row by the journal alone, with the ledger out of the way.
fn statuses_by_journal() -> List<Text> {
  ledger = read_ledger()
  remove_file("job/out/ledger.csv")
  shown = run_command("status job").stdout
  write_file("job/out/ledger.csv", ledger)
  csv.rows(shown, ',')[1..].map(row => row[1])
}

test "a command runs only if the journal has all that the ledger says was sent" (
  people: People,
  bytes_lost: u16,
  is_list_emptied: Bool,
  command: Command,
) {
  addresses = List.filled_by(people.size, at => "{people[at].0.start}{at}@a.example")
  fates = List.filled_by(people.size, at => "{addresses[at]}:{people[at].1.rule}")
    + ["last@a.example:end:hang_up"]
  everyone = addresses + ["last@a.example"]
  with_job(named_rows(everyone), fates.map(rule => rule[..]), () => {
    expect run_command("send job").exit_code == 1
    whole = read_file_bytes("job/out/journal") else panic("there's a journal")
    entries_size = whole.size - journal_heading.size
    older = whole[..whole.size - Int(bytes_lost) % (entries_size + 1)]
    write_file("job/out/journal", older)
    (listed, recorded) = (statuses(), statuses_by_journal())
    lost = everyone.filter(address => {
      at = everyone.find(address) else panic("it's on the list")
      listed[at] != recorded[at]
    })

    if is_list_emptied { write_file("job/recipients.csv", "email,name\n") }
    ledger = read_file("job/out/ledger.csv")
    seen = Server.seen().size
    result = run_command(command.line)
    expect (result.exit_code == 3) == not lost.is_empty() and Server.seen().size == seen
    if not lost.is_empty() {
      expect result.stderr.contains("out/journal")
      expect lost.any(address => result.stderr.contains(address))
      expect read_file_bytes("job/out/journal") == older
      expect read_file("job/out/ledger.csv") == ledger
    }
  })
}

test "status doesn't take another command's work for a loss" {
  with_job("ann@a.example,Ann", ["*:end:hang_up:1"], () => {
    expect run_command("send job").exit_code == 1
    simulate(only: [], () => tasks.each_index(3, task => {
      if task == 0 {
        expect run_command("release job ann@a.example").exit_code == 0
        expect run_command("send job").exit_code == 0
      } else {
        for _ in 0..3 { expect run_command("status job").exit_code == 0 }
      }
    }))
  })
}

test "a damaged journal stops the run before anyone is contacted" {
  with_job("ann@a.example,Ann", () => {
    write_file("job/out/journal", journal_heading + "00000000 \{}\n")
    result = run_command("send job")
    expect result.exit_code == 3 and result.stderr.contains("line 2 is damaged")
    expect Server.seen().is_empty()
  })
}

test "a damaged journal doesn't cost the last ledger too" {
  with_job("ann@a.example,Ann", () => {
    expect run_command("send job").exit_code == 0
    write_file("job/out/journal", "damaged")
    expect run_command("send job").exit_code == 3
    expect statuses() == ["accepted"]
  })
}

test "a finished job whose journal is missing isn't sent again" {
  with_job("ann@a.example,Ann", () => {
    expect run_command("send job").exit_code == 0
    remove_file("job/out/journal")
    result = run_command("send job")
    expect kept() == ["ann@a.example"]
    expect result.exit_code == 3 and result.stderr.contains("out/journal is missing")
  })
}

test "a journal that's removed late in a run doesn't make a sent message expired" {
  with_job("ann@a.example,Ann\nbo@b.example,Bo", ["b.example:recipient:defer"], () => {
    process = start_command("send job")
    wait(59m)  // Bo's last try is over, so nothing more is written.
    remove_file("job/out/journal")
    expect process.wait_for_exit(2m) == 3
    expect process.stderr().ends_with("\"job/out/journal\": no such file or folder\n")
    expect read_file("job/out/ledger.csv") is none
  })
}

test "an older journal that's put back during a run doesn't make a sent message expired" {
  with_job("ann@a.example,Ann\nbo@b.example,Bo", ["b.example:recipient:defer:2"], () => {
    process = start_command("send job")
    wait(1s)
    write_file("job/out/journal", journal_heading)
    expect process.wait_for_exit(1m) == 3
    expect read_file("job/out/ledger.csv") is none
  })
}
