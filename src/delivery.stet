// One try at one customer's message, from the gate to the journal.
import semaphore
import smtp
import tasks
import uuid
import ./address { Address, Key }
import ./conversation { Letter, Outcome }
import ./gate { Gate }
import ./job { Job }
import ./journal { Entry, Standing }
import ./opt_out_watch
import ./template { Notice }

// The file's own lock would keep writers apart too, but they'd poll for it, and in no order.
pub shared port JournalTurn = semaphore.Semaphore

// Returns none, and contacts nobody, if the gate is shut for this address. Fails only if the
// journal can't be written.
pub fn deliver(job: Job, to: Address, notice: Notice) -> Outcome? {
  if not Gate.admit(to.key) { return none }

  outcome = converse(job, to, notice)
  record(job, to.key, outcome.standing, outcome.detail)
  if outcome.standing is :unsent { Gate.reopen(to.key) }
  outcome
}

fn converse(job: Job, to: Address, notice: Notice) -> Outcome {
  letter = write_letter(job, to, notice)
  var call = tasks.limit_waits(job.time_left(), () => {
    conversation.begin(job.server_for(to.domain), letter, job.patience())
  }) catch early {
    return early
  }

  // If the run dies from here on, the next one finds this entry, and leaves the address alone.
  record(job, to.key, :in_doubt, "the message was handed over, and no answer has been recorded")

  // The server and the disk may have been slow, so these are asked at the last moment.
  if tasks.is_canceled() { return withheld("the run was stopped") }
  if not opt_out_watch.refresh(job) { return withheld("the opt-out list couldn't be read") }
  if Gate.has_opted_out(to.key) { return withheld("opted out") }
  if job.time_left() <= 0s { return withheld("the deadline passed") }

  // A cancel mustn't end the wait for the server's answer, or the message would be left in doubt.
  tasks.uncanceled(forever, () => call.finish())
}

fn withheld(reason: Str) -> Outcome {
  Outcome { standing: :unsent, feedback: :neutral, detail: "{reason} during the conversation" }
}

fn record(job: Job, address: Key, standing: Standing, detail: Str) {
  entry = Entry { address, standing, detail, at: Clock.now() }
  tasks.uncanceled(forever, () => {
    semaphore.with_permit(JournalTurn, () => journal.append(job.journal_path(), entry))
  }) catch tasks.CancelReason(_) {
    panic("this wait can't be canceled")
  }
}

fn write_letter(job: Job, to: Address, notice: Notice) -> Letter {
  mail = smtp.Mail {
    sender: job.sender,
    to: [smtp.Mailbox { name: "", address: to.envelope }],
    subject: notice.subject,
    text: notice.body,
  }

  var text = ""
  mail.write(Clock.now(), "{uuid.v4(Random.bytes(16))}", edit text) catch _ {
    panic("the sender's name was checked, and a subject has no control characters")
  }

  Letter { sender: job.sender.address, recipient: to.envelope, text, needs_utf8: mail.needs_utf8() }
}
