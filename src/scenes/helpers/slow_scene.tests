// Scenes whose servers take their time. Unlike the stand-in, these can wait for any length of time,
// and see when the mailer hangs up on them.
import net
import streams
import tasks
import server/scenarios
import ../../main
import ./job_files { Settings, write_job }

pub type Stage = greeting | hello | sender | recipient | data | end

// How a domain's server behaves. It waits for `delay` at `stage`, and then accepts unless it has an
// objection, which is only to addresses that begin with `objects_to`. If it greylists, it defers
// the first offer of each recipient.
pub data Habit {
  stage: Stage = :recipient,
  delay: Duration = 0s,
  objection: Objection? = none,
  objects_to: Text = "",
  greylists: Bool = false,
  lag: Duration = 0s,             // It also waits this long before every reply.
  greeting_delay: Duration = 0s,  // And this long before its greeting.
}

pub table Objection | reply: Str {
  defer             | "451 later\r\n"
  defer_by_policy   | "451 4.7.1 try again later\r\n"
  full              | "452 4.2.2 mailbox full\r\n"
  busy              | "421 4.2.1 busy\r\n"
  refuse            | "550 never\r\n"
  babble            | "what?\r\n"
  hang_up           | ""
}

pub const prompt = Habit {}
pub const greylisting = Habit { greylists: true }
pub const dead = Habit { delay: forever }

pub data Mailbox { address: Text, habit: Habit }

pub fn mailboxes(addresses: [Text], habit: Habit) -> List<Mailbox> {
  addresses.map(address => Mailbox { address, habit })
}

// `after` is measured from the start of the scene.
pub data Kept { address: Text, after: Duration }

pub type Tally {
  started: MonotonicTime,
  kept: List<Kept> = [],
  offered: Set<Text> = Set(),
  connections: Int = 0,
  open: Int = 0,
  most_open: Int = 0,
  hang_ups: Int = 0,
}

pub shared port Servers = Tally {
  note_open,
  note_offer,
  note_kept,
  note_hang_up,
  kept,
  connections,
  open,
  most_open,
  hang_ups,
}

pub fn new_tally() -> Tally { Tally { started: Clock.monotonic() } }

fn Tally.note_open(edit self, change: Int) {
  if change > 0 { @connections += 1 }
  @open += change
  @most_open = max(@most_open, @open)
}

// Says whether this is the first.
fn Tally.note_offer(edit self, address: Str) -> Bool { @offered.add(address) }

fn Tally.note_kept(edit self, address: Str, at: MonotonicTime) {
  @kept.push(Kept { address, after: at - @started })
}

fn Tally.note_hang_up(edit self) { @hang_ups += 1 }
fn Tally.kept(self) -> List<Kept> { @kept }
fn Tally.connections(self) -> Int { @connections }

// A connection is open until the mailer closes it, unless its server's objection is to hang up.
fn Tally.open(self) -> Int { @open }
fn Tally.most_open(self) -> Int { @most_open }

// How often the mailer has hung up while it was owed an answer.
fn Tally.hang_ups(self) -> Int { @hang_ups }

// Says whether the servers kept one copy for each of these, and nothing else.
pub fn has_one_copy_each(list: [Mailbox]) -> Bool {
  Servers.kept().map(kept => kept.address).sorted() == list.map(box => box.address).sorted()
}

// Runs a scene with a job in the folder "job". Each habit has a server, and a domain has one habit.
pub fn with_job(list: [Mailbox], time_left: Duration, conversations: Int = 16, story: fn()) {
  settings = Settings { ..settings_for(list, time_left), conversations }
  scenarios.run(main.main, autostart: false, beside: () => serve_all(habits_in(list)), () => {
    addresses = list.map(box => box.address).join("\n")
    write_job(settings, "Subject: New terms\n\nOur terms change.\n", "email\n{addresses}")
    story()
  })
}

// Sends each domain's mail to the server that has its habit.
pub fn settings_for(list: [Mailbox], time_left: Duration) -> Settings {
  habits = habits_in(list)
  var servers = Map<Text, Text>()
  for box in list.filter(box => box.habit != prompt) {
    (_, some(domain)) = box.address.cut('@') else panic("an address has a domain")
    servers[domain] = "127.0.0.1:{port_of(habits.find(box.habit) else panic("it's on the list"))}"
  }

  Settings { deadline: Clock.now() + time_left, servers }
}

// The first is the default server's.
fn habits_in(list: [Mailbox]) -> List<Habit> {
  var habits: List<Habit> = [prompt]
  for box in list { habits.push_unique(box.habit) }
  habits
}

fn port_of(position: Int) -> net.Port { net.Port.of(2525 + position) else panic("that's a port") }

fn serve_all(habits: [Habit]) {
  tasks.each_index(habits.size, position => serve(port_of(position), habits[position]))
}

fn serve(port: net.Port, habit: Habit) {
  listener = net.listen("127.0.0.1", port) catch _ { panic("the port is free") }
  tasks.workers(
    () => listener.next_client(),
    client => {
      Servers.note_open(1)
      {
        converse(client, habit)
        while client.next() is not none {}
      } catch _ {}  // One side has hung up.

      Servers.note_open(-1)
    },
  )
}

data HungUp {}

fn converse(client: net.Conn, habit: Habit) {
  var lines = streams.LineReader.new_fail_fast(1000), recipient = ""
  for stage in Stage.all {
    if stage is :end {
      while next_line(client, edit lines) != "." {}
    } else if stage is not :greeting {
      command = next_line(client, edit lines)
      if stage is :recipient {
        recipient = command.trim_prefix("RCPT TO:<").trim_suffix(">")
      }
    }

    if stage is :recipient and habit.greylists and Servers.note_offer(recipient) {
      client.add("451 try again later\r\n")
      return
    }

    objects = stage == habit.stage
      and habit.objection is not none
      and recipient.starts_with(habit.objects_to)
    if stage is :end and not objects { Servers.note_kept(recipient, Clock.monotonic()) }
    if habit.lag > 0s { pause(client, habit.lag) }
    if stage is :greeting and habit.greeting_delay > 0s { pause(client, habit.greeting_delay) }
    if stage == habit.stage and habit.delay > 0s { pause(client, habit.delay) }
    if objects and habit.objection is some(objection) {
      if objection is :hang_up { fail HungUp {} }
      client.add(objection.reply)

      // A client whose EHLO is refused tries HELO.
      if next_line(client, edit lines).starts_with("HELO") { client.add(objection.reply) }
      return
    }

    client.add(match stage {
      :greeting => "220 ready\r\n"
      :data => "354 go on\r\n"
      else => "250 ok\r\n"
    })
  }
}

fn next_line(client: net.Conn, edit lines: streams.LineReader) -> Text {
  if not client.next_line(edit lines) { fail HungUp {} }
  lines.line().utf8_lossy()
}

fn pause(client: net.Conn, delay: Duration) {
  if tasks.within(delay, () => client.next() catch _ { none }) is :whole(_) {
    Servers.note_hang_up()
    fail HungUp {}
  }
}
