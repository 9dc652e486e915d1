// A run may last for days, so it follows the opt-out file as people are added to it.
import io
import tasks
import ./gate { Gate }
import ./job { Job }

pub shared port OptOutFile = Watch { is_current, mark_read, mark_unreadable }

pub type Watch { last_read: io.Stat? = none, is_unreadable: Bool = false }

pub fn new() -> Watch { Watch {} }

fn Watch.is_current(self, stat: io.Stat) -> Bool { @last_read == stat }

fn Watch.mark_read(edit self, take stat: io.Stat?) { self = Watch { last_read: stat } }

// Returns false if that was known already.
fn Watch.mark_unreadable(edit self) -> Bool {
  was_known = @is_unreadable
  self = Watch { is_unreadable: true }
  not was_known
}

// Gives the gate any new opt-outs. Nobody may be contacted if this returns false, which means that
// the file can't be read.
pub fn refresh(job: Job) -> Bool {
  claim if result {
    (any io.stat(_) returned some(stat) { OptOutFile.is_current(stat) returned true })
      or any Job.read_opt_outs(_) returned keys { Gate.add_opt_outs(keys) called }
  }

  // The file isn't taken as read until the gate has all that was in it.
  claim before OptOutFile.mark_read(_) {
    any Job.read_opt_outs(_) returned keys { Gate.add_opt_outs(keys) called }
  }

  claim before io.stat(_) { Job.read_opt_outs never called }

  // This comes before the read, so that a change during the read is noticed the next time. If it
  // fails, the file is just read again.
  stat = io.stat(job.opt_out_path()) catch _ { none }
  if stat is some(found) and OptOutFile.is_current(found) { return true }

  keys = job.read_opt_outs() catch e {
    if tasks.is_canceled() { return false }
    if OptOutFile.mark_unreadable() { io.print_error("sending is paused: {e.message}") }
    return false
  }

  Gate.add_opt_outs(keys)
  OptOutFile.mark_read(stat)
  true
}
