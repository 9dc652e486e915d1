// A stand-in mail server, which delivers nothing, and misbehaves as its rules say.
import net
import printf
import streams
import tasks

// RFC 5321 allows 1,000 bytes in a line.
const max_line_bytes = 1000

const delay_time = 2s

// `body` is just after the server has asked for the message, and `end` once it has all of it.
pub type Stage = greeting | hello | sender | recipient | data | body | end

// `delay` accepts after `delay_time`, and `stall` never answers.
pub type Action = accept | delay | defer | refuse | hang_up | stall

// `who` is an address, a domain or *. Only * matches before the recipient has been named.
pub data Rule { who: Text, stage: Stage, action: Action, times: Size? }

Rule is Shown {
  fn text(self) -> Text {
    times = if @times is some(count) { ":{count}" } else { "" }
    "{@who}:{@stage.name}:{@action.name}{times}"
  }
}

pub Rule is FromText {
  misfit = "must be WHO:STAGE:ACTION or WHO:STAGE:ACTION:TIMES"

  fn read(text: Str) -> Rule? {
    parts = text.split(':').list()
    ([who, stage, action] | [who, stage, action, _]) = parts else return none
    times: Size? = if parts.size == 4 { try Size.of(try parts[3].to_int()) } else { none }
    Rule {
      who: who.lower_ascii(),
      stage: try Stage.from_name(stage),
      action: try Action.from_name(action),
      times,
    }
  }
}

type Rules { rules: List<Rule> }

shared port Behavior = Rules { action_at }

// The first rule that matches, and isn't used up, decides.
fn Rules.action_at(edit self, stage: Stage, recipient: Str) -> Action {
  (_, domain) = recipient.cut_last('@')
  for edit rule in @rules {
    is_meant = rule.who == "*" or rule.who == recipient or rule.who == domain
    if rule.stage != stage or not is_meant { continue }
    if rule.times is some(left) {
      if left == 0 { continue }
      rule.times = left - 1
    }

    return rule.action
  }

  :accept
}

// What the server did at one stage. `message` is empty before the end.
pub data Event { stage: Stage, action: Action, recipient: Text, message: Text }

// A server that goes quiet at the end keeps the message, since that's when a resend does harm.
pub fn Event.keeps_message(self) -> Bool {
  @stage is :end and @action is :accept | :delay | :hang_up | :stall
}

// Prints a line if a message was kept, and one for anything but a prompt acceptance.
pub fn Event.print(self, with_message: Bool) {
  who = if @recipient.is_empty() { "*" } else { printf.replace_control_chars(@recipient) }
  if @keeps_message() { Console.print("kept {who}") }
  if @action is not :accept { Console.print("{@action.name} {who} at {@stage.name}") }
  if @keeps_message() and with_message {
    for line in @message.lines() { Console.print("  {printf.replace_control_chars(line)}") }
  }
}

// Takes one message on each connection, until it's canceled.
pub fn serve(listener: net.Conn, take rules: List<Rule>, report: concurrent fn(Event)) {
  with Behavior = Rules { rules } {
    tasks.workers(
      () => listener.next_client(),
      client => {
        // A client may leave at any time, and that's all that a failure here means.
        converse(client, report) catch _ {}
      },
    )
  }
}

data ConversationOver {}

fn converse(client: net.Conn, report: fn(Event)) {
  var lines = streams.LineReader.new_fail_fast(max_line_bytes)
  answer(client, :greeting, "", "", report)
  _ = next_command(client, edit lines, "ehlo ")
  answer(client, :hello, "", "", report)
  _ = next_command(client, edit lines, "mail from:<")
  answer(client, :sender, "", "", report)

  path = next_command(client, edit lines, "rcpt to:<")
  (recipient, _) = path.cut('>')
  answer(client, :recipient, recipient, "", report)
  _ = next_command(client, edit lines, "data")
  answer(client, :data, recipient, "", report)
  answer(client, :body, recipient, "", report)
  answer(client, :end, recipient, read_message(client, edit lines), report)

  _ = next_command(client, edit lines, "quit")
  client.add("221 bye\r\n")
}

// Returns the rest of the next line, in lower case, if it's the command that has to come next.
fn next_command(client: net.Conn, edit lines: streams.LineReader, expected: Str) -> Text {
  if not client.next_line(edit lines) { fail ConversationOver {} }
  line = lines.line().utf8_lossy().lower_ascii()
  line.strip_prefix(expected) else {
    client.add("503 5.5.1 expected {expected}\r\n")
    fail ConversationOver {}
  }
}

fn read_message(client: net.Conn, edit lines: streams.LineReader) -> Text {
  var message = ""
  while client.next_line(edit lines) {
    line = lines.line().utf8_lossy()
    if line == "." { return message }
    message.add("{line.trim_prefix(".")}\n")
  }

  fail ConversationOver {}
}

// Does what the rules say at this stage, and fails unless that's to accept.
fn answer(client: net.Conn, stage: Stage, recipient: Str, message: Str, report: fn(Event)) {
  action = Behavior.action_at(stage, recipient)
  report(Event { stage, action, recipient, message })
  if action is :delay { _ = tasks.sleep(delay_time) }
  client.add(reply(action, stage))
  if action is :accept | :delay { return }

  // Whatever else the client sends is ignored, apart from the HELO that follows a refused EHLO.
  while action is not :hang_up and client.next() is some(bytes) {
    if action is :refuse and bytes.starts_with("HELO") { client.add(reply(action, stage)) }
  }

  fail ConversationOver {}
}

table reply(action: Action, stage: Stage) -> Str {
  :accept or :delay  | :greeting                    => "220 stand-in ready\r\n"
  :accept or :delay  | :hello                       => "250-stand-in\r\n250 SMTPUTF8\r\n"
  :accept or :delay  | :data                        => "354 go on\r\n"
  :accept or :delay  | :body                        => ""
  :accept or :delay  | _                            => "250 2.0.0 ok\r\n"
  :defer             | :greeting or :hello or :body => "421 4.7.0 too busy\r\n"
  :defer             | _                            => "451 4.7.1 try again later\r\n"
  :refuse            | :recipient                   => "550 5.1.1 no such mailbox\r\n"
  :refuse            | _                            => "554 5.7.1 refused\r\n"
  :hang_up or :stall | _                            => ""
}
