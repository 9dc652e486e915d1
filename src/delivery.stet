// One try at one customer's message, from the gate to the journal.
import net
import semaphore
import smtp
import tasks
import uuid
import ./address { Address, AddressKey }
import ./conversation { Letter, Outcome }
import ./gate { Gate }
import ./job { Job }
import ./journal { Entry, Standing }
import ./opt_out_watch
import ./template { Notice }
import ./waits { Waits }

// The file's own lock would keep writers apart too, but they'd poll for it, and in no order.
pub shared port JournalTurn = semaphore.Semaphore

// The size that this run has left the journal at. Only the holder of the turn sets it.
pub shared port JournalEnd = End { get, set }

pub data End { size: Size }

fn End.get(self) -> Size { @size }
fn End.set(edit self, size: Size) { @size = size }

// Returns none, and contacts nobody, if the gate is shut for this address. Fails only if the
// journal can't be written.
pub fn deliver(job: Job, to: Address, notice: Notice) -> Outcome? {
  // No server is called until the gate has admitted the address that the letter is for.
  claim before conversation.begin(_, letter, _) {
    Gate.admit(to.customer_key) returned true and letter.recipient == to.envelope
  }

  // A try has one connection.
  claim net.connect.calls.size <= 1

  // The letter is this notice.
  claim before conversation.begin(_, letter, _) {
    any smtp.Mail.write(mail, _, _, text) returned _ {
      mail.subject == notice.subject and mail.text == notice.body and letter.text == text
    }
  }

  // The message is completed at most once, only after the journal has it in doubt, and only if the
  // gate knows of no opt-out.
  claim conversation.Conversation.finish.calls.size <= 1
  claim before conversation.Conversation.finish(_) {
    last record(_, to.address_key, _, :in_doubt, _, _) returned _
      and last Gate.has_opted_out(to.customer_key) returned false
  }

  // Nor is it completed after the deadline.
  claim before conversation.Conversation.finish(_) {
    last Clock.now returned now and now < job.config.deadline
  }

  // The clock and the opt-out list are looked at after each step that may have been slow.
  claim before conversation.Conversation.finish(_) {
    last opt_out_watch.refresh returned true
      and after conversation.begin(_, _, _) returned _ { journal.append returned _ }
      and after journal.append(_, _, _) returned _ { opt_out_watch.refresh returned true }
      and after Timer.sleep(_) returned _ { Clock.now called }
      and after Tasks.sleep(_, _) returned _ { Clock.now called }
      and after opt_out_watch.refresh(_) returned _ {
        Gate.has_opted_out called and Clock.now called
      }
  }

  // After that, only an answer that makes a retry safe opens the way for another.
  claim before record(_, address, _, standing, _, _) {
    address == to.address_key and every conversation.Conversation.finish(_) returned outcome {
      standing == outcome.standing
    }
  }

  claim before Gate.reopen(key) {
    key == to.customer_key
      and every conversation.Conversation.finish(_) returned outcome { outcome.standing is :unsent }
  }

  // The journal is told what the server said, and says accepted only of a completed message.
  claim before journal.append(_, _, entry) {
    entry.address == to.address_key
      and (every conversation.Conversation.finish(_) returned outcome {
        entry.standing == outcome.standing
      })
      and if entry.standing is :accepted { conversation.Conversation.finish returned _ }
  }

  // Each entry says which notice this was, so even a run that's killed leaves that behind.
  claim before journal.append(_, _, entry) { entry.fingerprint == notice.fingerprint() }

  claim if succeeds and result is some(outcome) {
    last record(_, to.address_key, _, outcome.standing, _, _) returned _
  }

  // Being cut off leaves the message safe to retry.
  claim if succeeds and Waits.end returned true { result?.standing == :unsent }

  // A message that's safe to retry can get through the gate again.
  claim if succeeds {
    (result is none) == Gate.admit(to.customer_key) returned false
      and if result?.standing == :unsent { Gate.reopen(to.customer_key) called }
  }

  // It's only given up on if a server refused it.
  claim if succeeds and result?.standing == :refused { conversation.was_refused() }

  if not Gate.admit(to.customer_key) { return none }

  outcome = converse(job, to, notice)
  was_dropped = outcome.answer().is_recorded_as_drop(is_run_stopped: tasks.is_canceled())
  record(job, to.address_key, notice, outcome.standing, outcome.detail, was_dropped)
  if outcome.standing is :unsent { Gate.reopen(to.customer_key) }
  outcome
}

fn converse(job: Job, to: Address, notice: Notice) -> Outcome {
  letter = write_letter(job, to, notice)
  var call = tasks.limit_waits(job.time_left(), () => {
    conversation.begin(job.server_for(to.domain), letter, job.patience())
  }) catch early {
    return early
  }

  // If the run dies from here on, the next one finds this entry, and leaves the address alone.
  record(
    job,
    to.address_key,
    notice,
    :in_doubt,
    "the message was handed over, and no answer has been recorded",
  )

  // The server and the disk may have been slow, so these are asked at the last moment.
  if tasks.is_canceled() { return withheld("the run was stopped") }
  if not opt_out_watch.refresh(job) { return withheld("the opt-out list couldn't be read") }
  if Gate.has_opted_out(to.customer_key) { return withheld("opted out") }
  if job.time_left() <= 0s { return withheld("the deadline passed") }

  // A cancel mustn't end the wait for the server's answer, or the message would be left in doubt.
  tasks.uncanceled(forever, () => call.finish())
}

fn withheld(reason: Str) -> Outcome {
  Outcome { standing: :unsent, feedback: :neutral, detail: "{reason} during the conversation" }
}

fn record(
  job: Job,
  address: AddressKey,
  notice: Notice,
  standing: Standing,
  detail: Str,
  was_dropped: Bool = false,
) {
  claim if succeeds {
    any journal.append(_, _, entry) returned _ {
      entry.address == address and entry.standing == standing
    }
  }

  entry = Entry {
    address,
    standing,
    detail,
    at: Clock.now(),
    fingerprint: notice.fingerprint(),
    was_dropped,
  }

  tasks.uncanceled(forever, () => {
    semaphore.with_permit(JournalTurn, () => {
      JournalEnd.set(journal.append(job.journal_path(), JournalEnd.get(), entry))
    })
  }) catch tasks.CancelReason(_) {
    panic("this wait can't be canceled")
  }
}

fn write_letter(job: Job, to: Address, notice: Notice) -> Letter {
  // The letter has one mail in it, and nothing before that.
  claim smtp.Mail.write.calls.size == 1
  claim before smtp.Mail.write(mail, _, _, text) {
    text.is_empty() and mail.to.size == 1 and mail.to[0].address == to.envelope
  }

  mail = smtp.Mail {
    sender: job.sender,
    to: [smtp.Mailbox { name: "", address: to.envelope }],
    subject: notice.subject,
    text: notice.body,
  }

  var text = ""
  mail.write(Clock.now(), "{uuid.v4(Random.bytes(16))}", edit text) catch _ {
    panic("the sender's name was checked, and a subject has no control characters")
  }

  Letter { sender: job.sender.address, recipient: to.envelope, text, needs_utf8: mail.needs_utf8() }
}
