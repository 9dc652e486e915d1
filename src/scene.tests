// What the scenes share: a job, and a stand-in server that remembers what it did. The simulated
// clock starts on 2027-03-01 at 09:00.
import csv
import net
import extra/mime
import server/scenarios { read_file, write_file }
import ./main
import ./stand_in { Event, Rule }

pub data Seen { event: Event, at: MonotonicTime }

pub type Diary { entries: List<Seen> = [] }

pub shared port Server = Diary { note, seen }

fn Diary.note(edit self, take seen: Seen) { @entries.push(seen) }
fn Diary.seen(self) -> List<Seen> { @entries }

pub fn new_diary() -> Diary { Diary {} }

// A job.json whose deadline is an hour away, with more members if they're given.
pub fn config(more: Str = "") -> Text {
  `{"from":"shop@shop.example","deadline":"2027-03-01T10:00:00Z","server":"127.0.0.1:2525"`
    + more
    + "}"
}

// Runs a scene with a job in the folder "job", and a server that follows these rules.
pub fn with_job(rows: Str, rules: [Str] = [], scene: fn()) {
  scenarios.run(main.main, autostart: false, beside: () => serve(rules), () => {
    write_file("job/job.json", config())
    write_file("job/notice.txt", "Subject: New terms\n\nDear \{\{name}},\nour terms change.\n")
    write_file("job/opt-out.txt", "")
    write_file("job/recipients.csv", "email,name\n{rows}")
    scene()
  })
}

fn serve(rules: [Str]) {
  listener = net.listen("127.0.0.1", 2525) catch _ { panic("the port is free") }
  parsed = rules.map(text => Rule.read(text) else panic("that's a rule"))
  stand_in.serve(listener, parsed, event => Server.note(Seen { event, at: Clock.monotonic() }))
}

// The recipient of each message that the server has kept, sorted.
pub fn kept() -> List<Text> {
  Server.seen()
    .filter(seen => seen.event.keeps_message())
    .map(seen => seen.event.recipient)
    .sorted()
}

// The subject, an empty line and the text of each message that the server has kept for this
// recipient, as a mail reader decodes them.
pub fn messages_to(recipient: Str) -> List<Text> {
  Server.seen()
    .filter(seen => seen.event.keeps_message() and seen.event.recipient == recipient)
    .map(seen => {
      (mail, _) = mime.parse(seen.event.message, mime.Limits {})
      subject = mail.headers.get_text("Subject") else panic("there's a subject")
      "Subject: {subject}\n\n{mail.text_lossy()}"
    })
}

// Each time that the server was offered a recipient who ends with this.
pub fn offers(ending: Str) -> List<Seen> {
  Server.seen().filter(seen => {
    seen.event.stage is :recipient and seen.event.recipient.ends_with(ending)
  })
}

// The status in each row of the closing ledger.
pub fn statuses() -> List<Text> {
  text = read_file("job/out/ledger.csv") else panic("there's a ledger")
  csv.rows(text, ',')[1..].map(row => row[1])
}
