// How fast one domain is sent to. It starts with one conversation, and earns more.

// What a conversation says about its domain.
pub type Feedback =
  | accepted
  | neutral        // such as a mailbox that doesn't exist, or is full
  | mild_pushback  // it put off this message, which may be greylisting
  | hard_pushback  // it's busy, unreachable or broken

const first_gap = 1s
const shortest_gap = 100ms

// Greylisting puts off every first try, so a longer gap would never get through a large domain.
const longest_mild_gap = 2s
const longest_gap = 5m

pub data Pace {
  window: Int = 1,     // how many conversations it may have at once
  gap: Duration = 0s,  // how long it rests between them
} where window >= 1, 0s <= gap <= longest_gap

pub fn Pace.is_slowed(self) -> Bool { @gap > 0s }

// It earns no more conversations than `per_domain`.
pub fn Pace.after(self, feedback: Feedback, per_domain: Int) -> Pace {
  claim result.window <= max(@window, per_domain)
  claim if feedback is :mild_pushback | :hard_pushback {
    result.window == 1 and result.gap >= 1s and result.gap >= @gap
  }

  // A domain that accepts again isn't kept slow.
  claim if feedback is :accepted { result.gap.micros() * 2 <= @gap.micros() }

  match feedback {
    :neutral => self
    :mild_pushback => @slower(longest_mild_gap)
    :hard_pushback => @slower(longest_gap)
    :accepted if @is_slowed() => Pace { gap: if @gap / 2 < shortest_gap { 0s } else { @gap / 2 } }
    :accepted if @window < per_domain => Pace { window: @window + 1 }
    :accepted => self
  }
}

fn Pace.slower(self, ceiling: Duration) -> Pace {
  Pace { window: 1, gap: max(@gap, (@gap * 2).clamp(first_gap, ceiling)) }
}

const first_retry_delay = 2s
const longest_retry_delay = 15m

// How long a message waits before its next try, given its last wait, which is 0s at first.
pub fn next_retry_delay(last: Duration) -> Duration {
  (last * 2).clamp(first_retry_delay, longest_retry_delay)
}
