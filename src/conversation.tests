import fake_net
import ./stand_in

const cut = tasks.Notify.new()

shared type FakeWaits { is_waiting: Bool = false, is_cut_off: Bool = false }

FakeWaits is Waits {
  fn begin(edit self) -> tasks.Notify {
    @is_waiting = true
    cut
  }

  fn end(edit self) -> Bool {
    @is_waiting = false
    @is_cut_off
  }
}

with fake_net, Waits = FakeWaits {}

fn letter_to(recipient: Str) -> Letter {
  Letter {
    sender: smtp.Address.parse("shop@shop.example") else panic("that's an address"),
    recipient: smtp.Address.parse_international(recipient) else panic("that's an address"),
    text: "Subject: Hi\r\n\r\n.\r\nThat dot isn't the end.\r\n",
    needs_utf8: false,
  }
}

fn try_sending(letter: Letter) -> Outcome {
  server = settings.parse_peer("127.0.0.1:2525") else panic("that's a peer")
  var conversation = begin(server, letter, 1m) catch early { return early }
  _ = tasks.sleep(1s)  // The journal is written here.
  conversation.finish()
}

fn against_stand_in(rule: Str) -> Outcome {
  listener = net.listen("127.0.0.1", 2525)
  rules = [stand_in.Rule.read(rule) else panic("that's a rule")]
  tasks.cancel_when(
    () => try_sending(letter_to("ann@a.example")),
    () => stand_in.serve(listener, rules, event => {
      if event.stage is :end {
        expect event.message == "Subject: Hi\n\n.\nThat dot isn't the end.\n"
      }
    }),
  )
}

// What a scripted server does next. Once its script is over, it falls silent and reads no more.
type Step = say(Text) | listen | pause(Duration) | hang_up

fn against_script(script: [Step], letter: Letter = letter_to("ann@a.example")) -> Outcome {
  listener = net.listen("127.0.0.1", 2525) catch _ { panic("the port is free") }
  tasks.cancel_when(
    () => try_sending(letter),
    () => {
      play(script, listener) catch _ {}  // The client has hung up.
      _ = tasks.sleep(1h)
    },
  )
}

fn play(script: [Step], listener: net.Conn) {
  :ok(client) = listener.next_client() else return
  for step in script {
    match step {
      :say(text) => client.add(text)
      :listen => _ = client.next()
      :pause(length) => _ = tasks.sleep(length)
      :hang_up => return
    }
  }

  _ = tasks.sleep(1h)
}

// The first replies of a server that offers no extensions, of which the fifth asks for the message.
fn usual_replies(count: Int, after_each: Step) -> List<Step> {
  replies: [Str] = ["220 hi", "250 hi", "250 ok", "250 ok", "354 go"]
  replies[..count].flat_map(reply => [Step.say("{reply}\r\n"), after_each])
}

// It answers the dot with these bytes, and hangs up.
fn answering_dot(reply: Str) -> List<Step> {
  usual_replies(5, :listen) + [:listen, :say(reply), :hang_up]
}

// It asks for the message, says these bytes a little later, and never reads.
fn deaf(last_words: Str) -> List<Step> { usual_replies(5, :pause(200ms)) + [:say(last_words)] }

// It replies this many times as it should, and then with this.
fn objecting(count: Int, reply: Str) -> List<Step> {
  until_dot = if count == 5 { 2s } else { 0s }
  usual_replies(count, :pause(100ms)) + [:pause(until_dot), :say("{reply}\r\n")]
}

const stages_before_end: List<Text> = ["greeting", "hello", "sender", "recipient", "data", "body"]

test "a message is accepted" {
  expect against_stand_in("*:end:accept")
    == Outcome { standing: :accepted, feedback: :accepted, detail: "250 2.0.0 ok", was_named: true }
}

test "a deferral at any stage is safe to retry" {
  stage = each(stages_before_end + ["end"])
  result = against_stand_in("*:{stage}:defer")
  expect result.standing == :unsent
  expect result.feedback
    == if stage is "recipient" | "data" | "end" { :mild_pushback } else { :hard_pushback }
}

test "a refusal at any stage is final" {
  stage = each(stages_before_end + ["end"])
  result = against_stand_in("*:{stage}:refuse")
  expect result.standing == :refused
  expect result.feedback
    == if stage is "greeting" | "hello" | "sender" { :mild_pushback } else { :neutral }
}

test "a hang-up before the dot is safe to retry" {
  result = against_stand_in("*:{each(stages_before_end)}:hang_up")
  expect result.standing == :unsent and result.feedback == :hard_pushback
}

test "silence before the server asks for the message is safe to retry" {
  result = against_stand_in("*:{each(stages_before_end[..5])}:stall")
  expect result.standing == :unsent and result.detail.starts_with("no reply at ")
}

test "a hang-up or silence after the dot leaves the message in doubt" {
  (rule, detail) = each(
    ("*:end:hang_up", "hung up at end of data"),
    ("*:end:stall", "no reply at end of data"),
    ("*:body:stall", "no reply at end of data"),
  )
  expect against_stand_in(rule)
    == Outcome { standing: :in_doubt, feedback: :hard_pushback, detail, was_named: true }
}

test "a server that's down is safe to retry" {
  result = try_sending(letter_to("ann@a.example"))
  expect result.standing == :unsent and result.feedback == :hard_pushback
}

test "an odd or unfinished reply to the dot leaves the message in doubt" {
  reply = each("what?\r\n", "299 hm\r\n", "354 more\r\n", "250", "451", "451-try\r\n250 ok\r\n")
  expect against_script(answering_dot(reply)).standing == :in_doubt
}

test "only a reply of 250 to 252 to the dot accepts a message" {
  code = each(200, 220, 249, 250, 251, 252, 253, 354, 400, 499, 500, 599)
  expect against_script(answering_dot("{code} so\r\n")).standing == match code {
    250..=252 => :accepted
    400..=499 => :unsent
    500..=599 => :refused
    else => :in_doubt
  }
}

test "a 250 that comes before the dot accepts nothing" {
  expect against_script(deaf("250 ok\r\n")).standing == :unsent
}

test "a server's text is made safe to show" {
  detail = against_script(answering_dot("250-two\r\n250 \u{1b}[2Jlines\r\n")).detail
  expect detail.starts_with("250 two ") and not detail.has(0x1b)
}

test "an address that the server can't take is refused" {
  expect against_script(answering_dot(""), letter_to("zoë@a.example")).standing == :refused
}

test "what a server says after it has accepted the message doesn't cause a retry" {
  afterword = each("421 closing\r\n", "451 later\r\n", "what?")
  expect against_script(answering_dot("250 ok\r\n{afterword}")).standing == :accepted
}

// Cuts off the wait that's under way after five seconds, if there is one that can be.
fn cut_off_soon(conversation: fn() -> Outcome) -> Outcome {
  tasks.cancel_when(conversation, () => {
    _ = tasks.sleep(5s)
    Waits.is_cut_off = Waits.is_waiting
    cut.wake_all()
    _ = tasks.sleep(1h)
  })
}

fn expect_cut_off(conversation: fn() -> Outcome) {
  started = Clock.monotonic()
  result = cut_off_soon(conversation)
  expect Clock.monotonic() - started < 6s
  expect result.standing == :unsent and result.feedback == :hard_pushback
  expect result.detail.starts_with("no reply at ")
}

test "a conversation that's cut off counts as silence" {
  expect_cut_off(() => against_stand_in("*:{each(stages_before_end[..5])}:stall"))
}

test "a server that stops reading the message can be cut off" {
  text = "Subject: Hi\r\n\r\n" + "The terms change.\r\n".repeat(20_000)
  expect_cut_off(() => against_script(deaf(""), Letter { ..letter_to("ann@a.example"), text }))
}

test "a server that starts a reply before the dot, and then falls silent, can be cut off" {
  expect_cut_off(() => against_script(deaf("4")))
}

test "the answer to the dot is awaited in full" {
  started = Clock.monotonic()
  expect cut_off_soon(() => against_stand_in("*:end:stall")).standing == :in_doubt
  expect Clock.monotonic() - started >= 2m
}

table Reason    | text: Str                | is_about_mailbox: Bool {
  full          | "4.2.2 mailbox full"     | true
  code_alone    | "4.2.0"                  | true
  long_code     | "4.2.999 other"          | true
  policy        | "4.7.1 try again later"  | false
  system        | "4.3.2 shutting down"    | false
  other_subject | "4.22.2 other"           | false
  other_class   | "5.2.2 mailbox full"     | false
  no_detail     | "4.2. mailbox full"      | false
  letter        | "4.2.x mailbox full"     | false
  too_long      | "4.2.2000 other"         | false
  ip_address    | "4.2.2.1 sends too much" | false
  code_later    | "slow down, see 4.2.2"   | false
  words_alone   | "mailbox full"           | false
  nothing       | ""                       | false
}

test "a deferral slows its domain unless it's about the mailbox that was named" {
  (step, code, reason) = (each(0..6), each(400, 421, 450, 452, 499), each(Reason.all))
  result = against_script(objecting(step, "{code} {reason.text}"))
  is_recipient_named = step >= 3
  expect result.standing == :unsent
  expect result.feedback
    == if code == 421 or not is_recipient_named {
      :hard_pushback
    } else if reason.is_about_mailbox {
      :neutral
    } else {
      :mild_pushback
    }
}

test "the start of a long reply says what it's about" {
  expect against_script(objecting(3, "452-4.2.2\r\n452 4.2.2 mailbox full")).feedback == :neutral
  expect against_script(objecting(3, "452-slow down\r\n452 4.2.2 or else")).feedback
    == :mild_pushback
}

test "a failure can only be about the address once the server has been told it" {
  (stage, was_named) = each(
    ("greeting", false),
    ("hello", false),
    ("sender", false),
    ("recipient", true),
    ("data", true),
  )
  expect against_stand_in("*:{stage}:{each("defer", "hang_up", "stall")}").was_named == was_named
}
