// The files of a scene's job, which is in the folder "job".
import csv
import json { Json }
import time
import server/scenarios { read_file, write_file }

// The simulated clock starts an hour before the usual deadline.
pub const usual_deadline = moment("2027-03-01T10:00:00Z")
pub const past_deadline = moment("2020-03-01T10:00:00Z")
pub const distant_deadline = moment("2037-03-01T10:00:00Z")

fn moment(text: Str) -> Moment { time.parse(text) else panic("that's a time") }

// What job.json says. A setting that's none is left out, so the mailer's own default applies.
pub data Settings is Json {
  from: Text = "shop@shop.example",
  from_name: Text? = none,
  deadline: Moment = usual_deadline,
  server: Text = "127.0.0.1:2525",
  servers: Map<Text, Text>? = none,
  aliases: Map<Text, Text>? = none,
  conversations: Int? = none,
  conversations_per_domain: Int? = none,
  reply_seconds: Int? = none,
  first_wins: List<Text>? = none,
}

pub fn Settings.json(self) -> Text { json.encode(self) }
pub fn write_settings(settings: Settings) { write_file("job/job.json", settings.json()) }

// The usual settings, and a member that Settings can't hold, because it's a mistake.
pub fn json_with_mistake(member: Str) -> Text { "{Settings {}.json().trim_suffix("}")},{member}}" }

pub const usual_notice = "Subject: New terms\n\nDear \{\{name}},\nour terms change.\n"

pub const notice_with_accounts =
  "Subject: New terms\n\nDear \{\{name}},\n\{\{#rows}}\nAccount \{\{account}}\n\{\{/rows}}\n"

// Writes a job that has no opt-outs.
pub fn write_job(settings: Settings, notice: Str, list: Str) {
  write_settings(settings)
  write_file("job/notice.txt", notice)
  write_file("job/opt-out.txt", "")
  write_file("job/recipients.csv", list)
}

pub const journal_heading = "mailer journal 1\n"
pub const ledger_heading = "address,status,detail,time,lines\n"

pub fn read_journal() -> Text { read_file("job/out/journal") else panic("there's a journal") }

pub fn read_ledger() -> Text {
  read_file("job/out/ledger.csv") else panic("there's a ledger")
}

// The status in each row of the closing ledger.
pub fn statuses() -> List<Text> { csv.rows(read_ledger(), ',')[1..].map(row => row[1]) }
