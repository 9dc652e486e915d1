// What a message's tries say about its address, within a run and after a restart.
//
// A run follows each try, while a restart has only the journal's count of drops. They agree about
// an address that's dropped every time. These differences are known, and kept:
// - A try that's cut off has a kind of its own in a run. The journal has it as a drop if it had
//   named the address, and as no drop if it hadn't.
// - A try that's broken off by stopping the run isn't recorded as a drop.
// - A run forgets an address's drops once it's merely deferred. The count never goes down, even
//   after a release.
// - The count takes in every failure from before drops were recorded (`Entry.counts_as_drop`).
import ./pace { Feedback }

// Messages of an earlier kind are *likelier* to be accepted, and a message that fails again doesn't
// hold them up.
pub type Past =
  | untried
  | put_off  // it was deferred, or the try failed before its address was named
  | cut_off  // to make room
  | dropped  // its address got a 421, a hang-up or silence
  | dropped_again

// All that the schedule is told of how a try ended.
pub data Answer {
  feedback: Feedback,
  will_retry: Bool,
  was_named: Bool,  // The server knew the recipient, so its answer may be about them alone.
}

fn Answer.is_drop(self) -> Bool { @was_named and @feedback is :hard_pushback }

// A message's kind for the rest of this run.
pub fn Past.after(self, answer: Answer, was_cut_off: Bool) -> Past {
  if was_cut_off { return :cut_off }
  if answer.is_drop() {
    return if self is :untried | :put_off { :dropped } else { :dropped_again }
  }

  // A try that ends before the address is named says nothing about it.
  if not answer.was_named and self is :dropped | :dropped_again { self } else { :put_off }
}

// What the journal is told. A try that this run's own stop broke off says nothing about the
// address.
pub fn Answer.is_recorded_as_drop(self, is_run_stopped: Bool) -> Bool {
  @is_drop() and not is_run_stopped
}

// The kind of a message that the journal has as unsent, with this many drops.
pub table after_restart(drops: Int) -> Past {
  ..1  => :put_off
  1    => :dropped
  else => :dropped_again
}

// Another drop does the same to a message whether or not there's a restart after it.
claim every drops: Size, answer: Answer {
  if answer.is_recorded_as_drop(false) {
    after_restart(drops).after(answer, false) == after_restart(drops + 1)
  }
}
