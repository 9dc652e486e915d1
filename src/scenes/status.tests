// What `status` shows of a job that hasn't been sent.
import server/scenarios { CommandResult, run_command, write_file }
import ./helpers/job_files { ledger_heading }
import ./helpers/scene { Server, with_job }

with scenarios, Server = scene.new_diary()

test "status shows what a run would hold back" {
  with_job("ann@a.example,Ann\nbo@a.example,\ncy@a.example,Cy\nANN@a.example,", () => {
    write_file("job/opt-out.txt", "CY@a.example")
    expect run_command("status job") == CommandResult {
      stdout: """
        address,status,detail,time,lines
        "ann@a.example","waiting","not tried","","2 5"
        "bo@a.example","suppressed","held back: no value for name","","3"
        "cy@a.example","suppressed","opted out","","4"

        """,
      stderr: "2 suppressed, 1 waiting\n",
    }
  })
}

test "a held message is suppressed, and so is a row with no valid address" {
  with_job("ann@a.example,\nbo at a@a.example,Bo\ncy@a.example,Cy", () => {
    result = run_command("status job")
    expect result.exit_code == 0
    expect result.stdout == ledger_heading + """
      "ann@a.example","suppressed","held back: no value for name","","2"
      "bo at a@a.example","suppressed","held back: not a valid address","","3"
      "cy@a.example","waiting","not tried","","4"

      """
  })
}

test "a row that begins with # isn't a comment" {
  with_job("#1@a.example,Ann\n# note,Bo\n,\ncy@a.example,Cy\n", () => {
    result = run_command("status job")
    expect result.exit_code == 0
    expect result.stdout == ledger_heading + """
      "#1@a.example","waiting","not tried","","2"
      "# note","suppressed","held back: not a valid address","","3"
      "cy@a.example","waiting","not tried","","5"

      """
  })
}
