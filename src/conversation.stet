// One SMTP conversation about one message, in two halves. `begin` sends everything but the dot that
// ends the message, and is safe to abandon. Only `finish` can make a server accept it.
import error
import net
import printf
import settings
import smtp
import tasks
import ./journal { Standing }
import ./pace { Feedback }
import ./past { Answer }
import ./waits { Waits }

pub data Letter { sender: smtp.Address, recipient: smtp.Address, text: Text, needs_utf8: Bool }

pub data Outcome {
  standing: Standing,
  feedback: Feedback,
  detail: Text,
  was_named: Bool = false,  // The server knew the recipient, so its answer may be about them alone.
}

pub fn Outcome.answer(self) -> Answer {
  Answer { feedback: @feedback, will_retry: @standing is :unsent, was_named: @was_named }
}

// How a conversation ended.
pub type Ending =
  | taken  // the server accepted the message
  // it replied with a code that doesn't let us go on
  | declined(code: Int, stage: smtp.Stage, blames_mailbox: Bool)
  | unsupported  // it can't take an international address
  | broken       // it was unreachable, hung up, fell silent or babbled

pub unique type Conversation { connection: net.Conn, client: smtp.Client, patience: Duration }

// Fails with the Outcome if the conversation ends early. `patience` limits each wait for a reply.
pub fn begin(server: settings.Peer, letter: Letter, patience: Duration) -> Conversation {
  // The server is offered this letter's recipient, and then its text.
  claim before smtp.Client.new(_, _, recipients, _) { recipients == [letter.recipient] }
  claim before smtp.Client.write_data(_, text, _) { text == letter.text.bytes }
  claim if succeeds {
    smtp.Client.write_data.calls.size == 1
      and after smtp.Client.write_data(_, _, bytes) returned _ { net.Conn.add(_, bytes) returned _ }
  }

  // Nothing is accepted yet, and only a server's refusal gives up on the message.
  claim if fails early {
    early.standing is not :accepted and if early.standing is :refused { was_refused() }
  }

  // Being cut off leaves the message safe to retry.
  claim if Waits.end returned true { fails Outcome { standing: :unsent, .. } }

  connection = waits.unless_cut_off(() => net.connect(server.host, server.port)) catch e {
    fail outcome(:broken, "couldn't connect: {e.reason}", :greeting, was_dot_sent: false)
  }

  options = smtp.Options { start_tls: :never, utf8: letter.needs_utf8, disable_pipelining: true }
  client = smtp.Client.new(own_name(letter.sender), letter.sender, [letter.recipient], options)
    else smtp.Client.new("localhost", letter.sender, [letter.recipient], options)
    else panic("localhost is a valid name")

  var conversation = Conversation { connection, client, patience }
  conversation.send_all_but_dot(letter.text) catch stop {
    fail outcome(stop.ending, stop.detail, conversation.client.stage(), was_dot_sent: false)
  }

  conversation
}

// The server has replied with a 5xx, or has said that it can't take the address.
pub spec fn was_refused() -> Bool {
  any smtp.Client.read(client, _, _) returned :failed(failure) {
    failure is :no_utf8 or (failure is :refused and 500 <= client.code <= 599)
  }
}

pub fn Conversation.finish(edit self) -> Outcome {
  // The library is proved to report `sent` only for a reply of 250 to 252 to the dot.
  claim if result.standing is :accepted {
    smtp.Client.end_data called and last smtp.Client.read returned :sent
  }

  // That reply is read only once the dot has been written.
  claim before net.Conn.next(_) {
    every smtp.Client.end_data(_, dot) returned _ {
      dot.is_empty() or net.Conn.add(_, dot) returned _
    }
  }

  // A server's word is taken, and nothing else gives up on the message.
  claim if smtp.Client.read returned :sent {
    smtp.Client.end_data never called or result.standing is :accepted
  }

  claim if result.standing is :refused { was_refused() }

  // Once the dot has gone, nothing but a 4xx reply makes the message safe to send again.
  claim if smtp.Client.end_data called and result.standing is :unsent { 400 <= @client.code <= 499 }

  // The wait for its answer is never cut off.
  claim if smtp.Client.end_data called { Waits.begin never called }

  // So if a wait was cut off, the dot was held back.
  claim if Waits.end returned true { result.standing is :unsent }

  // The caller has just looked at the deadline, so nothing is awaited ahead of the dot.
  claim before smtp.Client.end_data(_, _) {
    net.Conn.next never called
      and net.Conn.add never called
      and Timer.sleep never called
      and Tasks.sleep never called
  }

  // If the server has hung up or spoken already, holding back the dot keeps the retry safe.
  if not net.read_would_block(@connection) {
    stop = @await_end([], was_dot_sent: false)
    return outcome(stop.ending, stop.detail, @client.stage(), was_dot_sent: false)
  }

  var dot = List<u8>()
  _ = @client.end_data(edit dot)
  stop = @await_end(dot, was_dot_sent: true)
  outcome(stop.ending, stop.detail, @client.stage(), was_dot_sent: true)
}

// Once the dot may have gone, only a 4xx or a 5xx says that the server doesn't have the message.
pub table standing_after(ending: Ending, was_dot_sent: Bool) -> Standing {
  :taken                     | true  => :accepted
  :taken                     | false => :in_doubt
  :declined(400..=499, _, _) | _     => :unsent
  :declined(500..=599, _, _) | _     => :refused
  _                          | true  => :in_doubt
  :unsupported               | false => :refused
  _                          | false => :unsent
}

// A deferral is always retried.
claim every code: Int, stage: smtp.Stage, blames_mailbox: Bool, was_dot_sent: Bool {
  if 400 <= code <= 499 {
    standing_after(:declined(code, stage, blames_mailbox), was_dot_sent) is :unsent
  }
}

// No failure before the dot puts a message in doubt.
claim every ending: Ending {
  ending is :taken or standing_after(ending, false) is :unsent | :refused
}

fn feedback_from(ending: Ending) -> Feedback {
  match ending {
    :taken => :accepted
    :unsupported => :neutral
    :declined(421, _, _) => :hard_pushback
    :declined(400..=499, :recipients | :data | :body | :end_of_data, true) => :neutral
    :declined(400..=499, :recipients | :data | :body | :end_of_data, false) => :mild_pushback
    :declined(500..=599, :recipients | :data | :body | :end_of_data, _) => :neutral
    :declined(500..=599, _, _) => :mild_pushback  // It refuses us, whoever the message is for.
    :declined(_, _, _) | :broken => :hard_pushback
  }
}

// Says whether a reply's text begins with an enhanced code 4.2.x, as RFC 3463 writes one.
fn has_mailbox_code(text: Str) -> Bool {
  code = text.words().first() else return false
  detail = code.strip_prefix("4.2.") else return false
  1 <= detail.size <= 3 and detail.bytes.all(byte => byte.is_digit())
}

fn outcome(ending: Ending, detail: Str, stage: smtp.Stage, was_dot_sent: Bool) -> Outcome {
  Outcome {
    standing: standing_after(ending, was_dot_sent),
    feedback: feedback_from(ending),
    detail: printf.replace_control_chars(detail.replace("\n", " ")),
    was_named: stage is :recipients | :data | :body | :end_of_data | :closed,
  }
}

data Stop { ending: Ending, detail: Text }

fn Conversation.send_all_but_dot(edit self, text: Str) {
  @talk([], was_dot_sent: false)

  var body = List<u8>()
  if not @client.write_data(text, edit body) { panic("the server has asked for the message") }
  wait_for_server(@patience, was_dot_sent: false, () => @connection.add(body)) catch e {
    fail @broken_by(e)
  }
}

fn Conversation.await_end(edit self, first: [u8], was_dot_sent: Bool) -> Stop {
  @talk(first, was_dot_sent) catch stop { return stop }
  Stop { ending: :broken, detail: "unexpected reply at {@stage_name()}" }
}

// Sends `first`, and carries on until the server asks for the message. Fails with the Stop if the
// conversation ends instead.
fn Conversation.talk(edit self, first: [u8], was_dot_sent: Bool) {
  claim if was_dot_sent and smtp.Client.read returned :sent { fails Stop { ending: :taken, .. } }
  claim if Waits.end returned true { not was_dot_sent and fails Stop { ending: :broken, .. } }
  claim if fails stop {
    match stop.ending {
      :taken => last smtp.Client.read returned :sent
      :declined(code, _, _) => code == @client.code and if 500 <= code <= 599 { was_refused() }
      :unsupported => was_refused()
      :broken => true
    }
  }

  patience = @patience
  var commands = copy first
  loop {
    step = wait_for_server(
      patience,
      was_dot_sent,
      () => @exchange(edit commands),
    ) catch error.Error(e) {
      fail @broken_by(e)
    }

    if step is :send_body { return }
    if step is not :need_input {
      // This is only a QUIT, so the outcome is the same whether or not it gets through.
      tasks.limit_waits(1s, () => @connection.add(commands)) catch _ {}
      fail @stop_at(step)
    }
  }
}

fn wait_for_server<R, E>(
  patience: Duration,
  was_dot_sent: Bool,
  wait: fn() -> R fails E | error.Error,
) -> R {
  // RFC 5321 allows twice as long for this reply, since giving up on it leaves the message in
  // doubt.
  if was_dot_sent { return tasks.limit_waits(patience * 2, wait) }
  waits.unless_cut_off(() => tasks.limit_waits(patience, wait))
}

// Sends the commands, reads the whole reply, and leaves the next commands in their place.
fn Conversation.exchange(edit self, edit commands: List<u8>) -> smtp.Step {
  claim if succeeds { last smtp.Client.read returned result }
  claim if succeeds {
    any smtp.Client.read(client, _, _) returned step {
      step == result and client.code == @client.code
    }
  }

  claim if smtp.Client.read returned :sent { succeeds and result is :sent }
  claim if fails Stop(stop) { stop.ending is :broken }

  // Nothing counts as a reply but what the server has sent once the commands had gone.
  claim before net.Conn.next(_) {
    (old commands).is_empty() or net.Conn.add(_, old commands) returned _
  }

  claim before smtp.Client.read(_, bytes, _) {
    last net.Conn.next returned some(sent) and bytes == sent
  }

  if not commands.is_empty() { @connection.add(commands) }
  commands.clear()
  loop {
    bytes = @connection.next()
      else fail Stop { ending: :broken, detail: "hung up at {@stage_name()}" }
    step = @client.read(bytes, edit commands)
    if step is not :need_input or not commands.is_empty() { return step }
  }
}

fn Conversation.stop_at(self, step: smtp.Step) -> Stop {
  reply = "{@client.code} {@client.last_reply_text}"
  match step {
    :sent => Stop { ending: :taken, detail: reply }
    :failed(:refused) => Stop {
      ending: :declined(@client.code, @client.stage(), has_mailbox_code(@client.last_reply_text)),
      detail: "{reply} (at {@stage_name()})",
    }
    :failed(:no_utf8) => Stop {
      ending: :unsupported,
      detail: "the server takes only ASCII addresses",
    }
    else => Stop { ending: :broken, detail: "unexpected reply at {@stage_name()}" }
  }
}

fn Conversation.broken_by(self, e: error.Error) -> Stop {
  what = match e.cause {
    :timed_out => "no reply"
    :stopped => "stopped"
    else => "hung up"
  }

  Stop { ending: :broken, detail: "{what} at {@stage_name()}" }
}

fn Conversation.stage_name(self) -> Text { @client.stage().name.replace("_", " ") }

fn own_name(sender: smtp.Address) -> Str {
  (_, domain) = sender.as_str().cut_last('@')
  domain else panic("an address has a domain")
}
