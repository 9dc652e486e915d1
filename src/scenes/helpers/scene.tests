// Scenes with a job, and a stand-in server that remembers what it did.
import net
import extra/mime
import server/scenarios
import ../../main
import ../../stand_in { Event, Rule }
import ./job_files { Settings, usual_notice, write_job }

pub data Seen { event: Event, at: MonotonicTime }

pub type Diary { entries: List<Seen> = [] }

pub shared port Server = Diary { note, seen }

fn Diary.note(edit self, take seen: Seen) { @entries.push(seen) }
fn Diary.seen(self) -> List<Seen> { @entries }

pub fn new_diary() -> Diary { Diary {} }

// Runs a scene with a job in the folder "job", and a server that follows these rules.
pub fn with_job(rows: Str, rules: [Str] = [], scene: fn()) {
  scenarios.run(main.main, autostart: false, beside: () => serve(rules), () => {
    write_job(Settings {}, usual_notice, "email,name\n{rows}")
    scene()
  })
}

fn serve(rules: [Str]) {
  listener = net.listen("127.0.0.1", 2525) catch _ { panic("the port is free") }
  parsed = rules.map(text => Rule.read(text) else panic("that's a rule"))
  stand_in.serve(listener, parsed, event => Server.note(Seen { event, at: Clock.monotonic() }))
}

// The recipient of each message that the server has kept, sorted.
pub fn kept() -> List<Text> {
  Server.seen()
    .filter(seen => seen.event.keeps_message())
    .map(seen => seen.event.recipient)
    .sorted()
}

// The subject, an empty line and the text of each message that the server has kept for this
// recipient, as a mail reader decodes them.
pub fn messages_to(recipient: Str) -> List<Text> {
  Server.seen()
    .filter(seen => seen.event.keeps_message() and seen.event.recipient == recipient)
    .map(seen => {
      (mail, _) = mime.parse(seen.event.message, mime.Limits {})
      subject = mail.headers.get_text("Subject") else panic("there's a subject")
      "Subject: {subject}\n\n{mail.text_lossy()}"
    })
}

// Each time that the server was offered a recipient who ends with this.
pub fn offers(ending: Str) -> List<Seen> {
  Server.seen().filter(seen => {
    seen.event.stage is :recipient and seen.event.recipient.ends_with(ending)
  })
}
