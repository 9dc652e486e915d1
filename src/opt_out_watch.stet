// A run may last for days, so it follows the opt-out file as people are added to it.
import io
import semaphore
import tasks
import ./address { CustomerKey }
import ./aliases { Aliases }
import ./gate { Gate }
import ./job { Job, Unusable, unusable_opt_out }
import ./opt_outs { Reader }

pub shared port OptOutFile = Watch { is_current, read_new, mark_read, mark_unreadable }

// Every conversation notices a change. One reads the file, and the rest then find it current.
pub shared port OptOutTurn = semaphore.Semaphore

pub type Watch {
  reader: Reader = Reader.new(),
  last_read: io.Stat? = none,
  is_unreadable: Bool = false,
}

pub fn new() -> Watch { Watch {} }

fn Watch.is_current(self, stat: io.Stat) -> Bool { @last_read == stat }

fn Watch.read_new(edit self, text: Str, aliases: Aliases) -> Set<CustomerKey> fails Unusable {
  @reader.read_new(text, aliases) catch line { fail unusable_opt_out(line) }
}

fn Watch.mark_read(edit self, take stat: io.Stat?) {
  @last_read = stat
  @is_unreadable = false
}

// Returns false if that was known already.
fn Watch.mark_unreadable(edit self) -> Bool {
  @last_read = none
  not replace(edit @is_unreadable, true)
}

// The file looks unchanged, or it has been read and the gate has its new opt-outs.
spec fn has_caught_up(job: Job) -> Bool {
  (any io.stat(_) returned some(stat) { OptOutFile.is_current(stat) returned true })
    or has_read(job)
}

spec fn has_read(job: Job) -> Bool {
  any Job.read_opt_out_text(_) returned text {
    any OptOutFile.read_new(given, aliases) returned keys {
      given == text and identical(aliases, job.aliases) and Gate.add_opt_outs(keys) called
    }
  }
}

// Gives the gate any new opt-outs. Nobody may be contacted if this returns false, which means that
// the file can't be read.
pub fn refresh(job: Job) -> Bool {
  claim if result { has_caught_up(job) }

  // The reader gives each opt-out only once.
  claim after OptOutFile.read_new(_, _) returned keys { Gate.add_opt_outs(keys) called }

  if stat_of(job) is some(stat) and OptOutFile.is_current(stat) { return true }

  // Reading many new lines is slow, so a second look finds any that were added meanwhile.
  semaphore.with_permit(OptOutTurn, () => catch_up(job) and catch_up(job)) catch _ { false }
}

fn catch_up(job: Job) -> Bool {
  claim if result { has_caught_up(job) }
  claim after OptOutFile.read_new(_, _) returned keys { Gate.add_opt_outs(keys) called }

  // The file isn't taken as read until the gate has all that was in it.
  claim before OptOutFile.mark_read(_) { has_read(job) }
  claim before io.stat(_) { Job.read_opt_out_text never called }

  // This comes before the read, so that a change during the read is noticed the next time.
  stat = stat_of(job)
  if stat is some(found) and OptOutFile.is_current(found) { return true }

  keys = OptOutFile.read_new(job.read_opt_out_text(), job.aliases) catch e {
    if tasks.is_canceled() { return false }
    if OptOutFile.mark_unreadable() { io.print_error("sending is paused: {e.message}") }
    return false
  }

  Gate.add_opt_outs(keys)
  OptOutFile.mark_read(stat)
  true
}

// If this fails, the file is just read again.
fn stat_of(job: Job) -> io.Stat? {
  io.stat(job.opt_out_path()) catch _ { none }
}
