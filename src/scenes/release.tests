// Who can be released, and what the next run then sends.
import server/scenarios { CommandResult, run_command, start_command, wait, write_file }
import ./helpers/scene { Server, kept, with_job }

with scenarios, Server = scene.new_diary()

const unlucky = "ann@a.example,Ann\nbo@b.example,Bo\ncy@c.example,Cy\ndi@d.example,Di"

const unlucky_rules: [Str] = [
  "a.example:end:hang_up:1", "b.example:end:refuse:1", "c.example:end:hang_up",
]

test "only those who are released are sent to again" {
  with_job(unlucky, unlucky_rules, () => {
    expect run_command("send job").stdout == "1 accepted, 1 refused, 2 uncertain\n"
    expect run_command("release job ANN@a.example bo@b.example")
      == CommandResult { stdout: "2 released\n" }
    expect run_command("send job").stdout == "3 accepted, 1 uncertain\n"
    expect kept()
      == ["ann@a.example", "ann@a.example", "bo@b.example", "cy@c.example", "di@d.example"]
  })
}

test "an accepted or unknown address can't be released" {
  with_job(unlucky, unlucky_rules, () => {
    expect run_command("send job").exit_code == 1
    other = each("di@d.example", "ed@e.example", "ed")
    expect run_command("release job ann@a.example {other}").exit_code == 2
    expect run_command("status job").stderr == "1 accepted, 1 refused, 2 uncertain\n"
  })
}

test "an expired address can't be released, and nobody can be during a run" {
  with_job(
    "ann@a.example,Ann\nbo@b.example,Bo",
    ["a.example:end:hang_up", "b.example:end:defer"],
    () => {
      process = start_command("send job")
      wait(1s)
      expect run_command("release job ann@a.example").exit_code == 3
      expect process.wait_for_exit(61m) == 1
      expect run_command("release job bo@b.example").exit_code == 2
      expect run_command("status job").stderr == "1 expired, 1 uncertain\n"
    },
  )
}

test "a release doesn't outrank an opt-out" {
  with_job("ann@a.example,Ann", unlucky_rules, () => {
    expect run_command("send job").exit_code == 1
    write_file("job/opt-out.txt", "ann@a.example")
    expect run_command("release job ann@a.example").exit_code == 0
    expect run_command("send job").stdout == "1 suppressed\n"
    expect kept() == ["ann@a.example"]
  })
}
