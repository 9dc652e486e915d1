// Drawn mixes of addresses that fail once, always or never, all at one domain.
import server/scenarios { start_command, wait, write_file }
import ../helpers/job_files { Settings, write_settings }
import ../helpers/lists { at_domain, named_rows }
import ../helpers/scene { Server, kept, offers, with_job }

with scenarios, Server = scene.new_diary()

const reply_time = 20s

table Fate     | rule: Str             | is_accepted: Bool {
  greylisted   | "recipient:defer:1"   | true
  dropped_once | "recipient:hang_up:1" | true
  deferred     | "recipient:defer"     | false
  dropped      | "recipient:hang_up"   | false
  dropped_late | "data:hang_up"        | false
  ignored      | "recipient:stall"     | false
}

// Each odd address has this many ordinary ones behind it.
type Behind = Int where 0 <= it <= 8
type Odd = List<(Fate, Behind)> where it.size <= 5
type PerDomain = Int where 1 <= it <= 4

// Runs the job for this long, and stops it.
fn send(list: [Text], time: Duration) {
  write_file("job/recipients.csv", "email,name\n{named_rows(list)}")
  process = start_command("send job")
  wait(time)
  if process.wait_for_exit(0s) is none { process.signal(:term) }
  expect process.wait_for_exit(1m) is not none
}

test "whoever keeps failing costs the rest only a first failure, even after a restart" (
  odd: Odd,
  per_domain: PerDomain,
) {
  var list = List<Text>(), rules = List<Text>(), owed = List<Text>()
  for number, (fate, behind) in odd {
    address = "odd{number}@a.example"
    rules.push("{address}:{fate.rule}")
    ordinary = at_domain("a.example", behind, "fine{number}-")
    list.append([address] + ordinary)
    owed.append(ordinary)
    if fate.is_accepted { owed.push(address) }
  }

  // Each first failure doubles the gap, and acceptances then halve it. A silent address also takes
  // a conversation, for its first try and for those that tell it from an address that failed once.
  ignored = odd.count(((fate, _)) => fate is :ignored)
  first_failures = 5s + 2s * Int(2).pow(odd.size) + reply_time * ignored * 3

  (last, newcomers) = (at_domain("a.example", 20, "last"), at_domain("a.example", 20, "new"))
  with_job("", rules.map(rule => rule[..]), () => {
    write_settings(Settings {
      reply_seconds: reply_time.seconds(),
      conversations_per_domain: per_domain,
    })

    send(list + last, first_failures)
    expect kept() == (owed + last).sorted()

    // Nothing fails for the first time now. A silent address may have 5 s of the conversation.
    send(list + newcomers, 7s)
    expect kept() == (owed + last + newcomers).sorted()
  })
}

test "a domain that hangs up on everyone is slowed, whatever they've been through before" (
  earlier: Fate,
  first_run_minutes: PerDomain,
  has_newcomers: Bool,
) {
  // The first five get their fate once, and from then on the server hangs up on everyone.
  list = at_domain("a.example", 5, "old")
  rules = list.map(address => "{address}:{earlier.rule.trim_suffix(":1")}:1")
  with_job("", (rules + ["*:recipient:hang_up"]).map(rule => rule[..]), () => {
    write_settings(Settings { reply_seconds: 1 })
    send(list, 1m * first_run_minutes)
    before = offers("").size
    send(list + at_domain("a.example", if has_newcomers { 20 } else { 0 }, "new"), 1m)
    expect 0 < offers("").size - before < 10
  })
}

test "after a restart, those who were only put off or interrupted go ahead of those who were dropped" {
  (bad, good) = (at_domain("a.example", 8, "bad"), at_domain("a.example", 1, "good"))
  rule = "{good[0]}:{each("recipient:defer:1", "data:stall:1")}"
  rules = bad.map(address => "{address}:recipient:hang_up") + [rule]
  with_job("", rules.map(text => text[..]), () => {
    send(bad, 5m)
    send(good, 1s)
    expect kept().is_empty()
    send(bad + good, 1s)
    expect kept() == good
  })
}
