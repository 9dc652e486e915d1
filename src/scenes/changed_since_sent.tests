// A change to the list or the notice mails nobody again, and is marked in the ledger.
import csv
import server/scenarios {
  CommandResult, kill, power_loss, read_file, run_command, start_command, wait, write_file,
}
import ./helpers/accounts { priced_list, priced_notice, with_accounts }
import ./helpers/scene { Server, messages_to, with_job }

with scenarios, Server = scene.new_diary()

// The status and the detail of each customer, as `status` prints them.
fn standings() -> List<Text> {
  csv.rows(run_command("status job").stdout, ',')[1..].map(row => "{row[1]}: {row[2]}")
}

const unmarked = "accepted: 250 2.0.0 ok"
const marked = "accepted: changed since sent: 250 2.0.0 ok"
const new_account = "ann@a.example,Ann,1004,3.00\n"

test "a change after sending mails nobody, and is marked until it's undone" {
  changed = each(
    priced_list + new_account,
    priced_list + "ann@a.example,Ann,1004,\n",
    priced_list + "ann@a.example,Anna,1001,9.00\n",
    priced_list.replace("1003,9.00", "1003,9.50"),
    priced_list.replace("ann@a.example,Ann,1003,9.00\n", ""),
  )

  with_accounts(() => {
    expect run_command("send job").exit_code == 0
    seen = Server.seen().size

    write_file("job/recipients.csv", changed)
    expect run_command("send job") == CommandResult {
      exit_code: 1,
      stdout: "2 accepted\n",
      stderr: "line 2: Ann@a.example: changed since sent: 250 2.0.0 ok\n",
    }

    expect standings() == [marked, unmarked]
    expect read_file("job/out/ledger.csv") == run_command("status job").stdout
    expect run_command("preview job ann@a.example").stderr == "{marked}\n"

    write_file("job/recipients.csv", each(priced_list, priced_list + "Ann@a.example,,1001,9.00\n"))
    expect run_command("send job") == CommandResult { stdout: "2 accepted\n" }
    expect standings() == [unmarked, unmarked] and Server.seen().size == seen
  })
}

test "a change to the subject or the text marks those who may have it, and not the refused" {
  with_accounts(["bo@a.example:end:refuse"], () => {
    expect run_command("send job").stdout == "1 accepted, 1 refused\n"
    write_file("job/notice.txt", priced_notice.replace(each("terms", "Shop"), "prices"))
    expect standings() == [marked, "refused: 554 5.7.1 refused (at end of data)"]
  })
}

test "opting out isn't a change, and doesn't hide one" {
  with_accounts(() => {
    expect run_command("send job").exit_code == 0
    write_file("job/opt-out.txt", "ann@a.example")
    expect run_command("send job") == CommandResult { stdout: "2 accepted\n" }

    write_file("job/recipients.csv", priced_list + new_account)
    expect run_command("send job").exit_code == 1 and standings() == [marked, unmarked]
  })
}

test "other line breaks aren't a change, but an address that's no longer valid is" {
  with_job("fi@a.example,\"Fi\nc/o Bo\"", () => {
    expect run_command("send job").exit_code == 0
    write_file("job/recipients.csv", "email,name\r\nfi@a.example,\"Fi\r\nc/o Bo\"\r\n")
    expect standings() == [unmarked]

    write_file("job/recipients.csv", "email,name\n\u{fb01}@a.example,\"Fi\nc/o Bo\"")
    expect standings() == [marked]
  })
}

test "a change is marked after a kill, and a release sends the new notice" {
  with_accounts(["ann@a.example:end:stall:1"], () => {
    _ = start_command("send job")
    wait(1s)
    if each(true, false) { kill() } else { power_loss() }

    usual = "the message was handed over, and no answer has been recorded"
    expect standings()[0] == "uncertain: {usual}"
    write_file("job/recipients.csv", priced_list + new_account)
    expect standings()[0] == "uncertain: changed since sent: {usual}"

    expect run_command("release job ann@a.example").exit_code == 0
    expect standings()[0] == "waiting: released by hand"
    expect run_command("send job") == CommandResult { stdout: "2 accepted\n" }
    expect standings() == [unmarked, unmarked]
    [first, second] = messages_to("ann@a.example") else panic("she has had two messages")
    expect second == first.replace("The Shop", "Account 1004 will cost 3.00.\nThe Shop")

    // It's the second that counts from now on.
    write_file("job/recipients.csv", priced_list)
    expect standings() == [marked, unmarked]
  })
}
