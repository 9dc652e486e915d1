// A wait for a server that hasn't been handed its message, which may be cut off to make room.
import error
import tasks

// Whoever holds a conversation provides this for it.
pub port Waits {
  // Returns a key that's woken if this wait is to be cut off.
  begin() -> tasks.Notify

  // Says whether it was.
  end() -> Bool
}

// A wait that's cut off fails as if it had timed out. That's so even if the answer came in the same
// instant, since the conversation has been promised to another domain.
pub fn unless_cut_off<R, E>(wait: fn() -> R fails E | error.Error) -> R {
  // The schedule always learns that the wait is over.
  claim after Waits.begin() returned _ { Waits.end called }

  answer = tasks.cancel_on_wake(Waits.begin(), wait) catch failure {
    end_wait()
    fail failure
  }

  end_wait()
  answer
}

fn end_wait() {
  if Waits.end() { fail error.new_with_cause(504, "no reply", :timed_out) }
}
