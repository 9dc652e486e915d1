// Whatever becomes of the journal, the mailer never takes what's left for the whole story while
// it has the means to know better.
import server/scenarios { read_file, remove_file, run_command, start_command, wait, write_file }
import ./scene { Server, kept, with_job }

with scenarios, Server = scene.new_diary()

const rows = "ann@a.example,Ann\nbo@b.example,Bo\ncy@c.example,Cy"
const rules: [Str] = ["b.example:recipient:defer", "c.example:end:hang_up"]

type Loss = removed | keeps_lines(u8) | keeps_bytes(u16)
type Minute = Int where 0 <= it <= 59

fn lose(loss: Loss) {
  text = read_file("job/out/journal") else panic("there's a journal")
  lines = text.lines().map(line => "{line}\n")
  match loss {
    :removed => remove_file("job/out/journal")
    :keeps_lines(count) => write_file("job/out/journal", lines[..Int(count) % lines.size].join(""))
    :keeps_bytes(count) => write_file("job/out/journal", text.bytes[..Int(count) % text.size])
  }
}

test "a run whose journal loses anything stops, and writes no ledger" (loss: Loss, minute: Minute) {
  with_job(rows, rules, () => {
    process = start_command("send job")
    wait(1m * minute + 1s)
    lose(loss)
    expect process.wait_for_exit(61m) == 3
    expect read_file("job/out/ledger.csv") is none
    expect kept() == ["ann@a.example", "cy@c.example"]
  })
}

test "no command takes a job that has a ledger for a new one" {
  commands: [Str] = ["send job", "status job", "release job cy@c.example"]
  with_job(rows, rules[1..], () => {
    expect run_command("send job").exit_code == 1
    ledger = read_file("job/out/ledger.csv")
    lose(:removed)
    for command in [each(commands), each(commands)] { expect run_command(command).exit_code == 3 }
    expect read_file("job/out/ledger.csv") == ledger and kept().size == 3
  })
}

test "a person can start a job afresh by emptying out/" {
  with_job("ann@a.example,Ann", () => {
    expect run_command("send job").exit_code == 0
    remove_file("job/out/journal")
    remove_file("job/out/ledger.csv")
    expect run_command("send job").exit_code == 0 and kept().size == 2
  })
}
