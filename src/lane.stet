// One domain's messages, and when each may go.
part of schedule

// A lane goes to the back of the line when it takes a turn, and its retries go every other time.
data LastTurn { started: Duration = 0s, was_retry: Bool = false }

data Retry { due: Duration, customer: Int, delay: Duration }

type Lane {
  pace: Pace = Pace {},
  untried: Deque<Int> = Deque(),
  retries: Heap<Retry> = Heap(),
  cut_off: Heap<Retry> = Heap(),  // the retries whose last try was cut off
  last_turn: LastTurn = LastTurn {},
  was_last_quiet: Bool = false,
  speed: Speed = :slowest,
  active: Int = 0,
  rests_until: Duration = 0s,
}

spec fn Lane.copies(self, customer: Int) -> Int {
  claim result >= 0

  @untried.items().count(other => other == customer)
    + copies_in(@retries, customer)
    + copies_in(@cut_off, customer)
}

spec fn Lane.is_empty(self) -> Bool { @untried.size + @retries.size + @cut_off.size == 0 }

spec fn copies_in(retries: Heap<Retry>, customer: Int) -> Int {
  retries.items().count(retry => retry.customer == customer)
}

spec fn Lane.is_free(self, now: Duration) -> Bool {
  @rests_until <= now and @last_turn.started <= now and @active < @pace.window
}

spec fn Lane.has_message_for(self, now: Duration) -> Bool {
  if @untried.is_empty() { @retries.peek() is some(retry) and retry.due <= now } else { now >= 0s }
}

fn Lane.tier(self) -> Tier {
  if not @pace.is_slowed() { :healthy } else if @was_last_quiet { :silent } else { :slowed }
}

fn Lane.due(self, tier: Tier) -> Duration? {
  if @active >= @pace.window { return none }

  cut_off = if tier is :silent { @cut_off.peek()?.due } else { none }
  usual = if tier != @tier() {
    none
  } else if @untried.is_empty() {
    @retries.peek()?.due
  } else {
    0s
  }

  max(max(@rests_until, @last_turn.started), try earlier(cut_off, usual))
}

// Retries and untried messages take turns, so that neither can starve the other. A message that was
// cut off goes before both, since it has had only part of a try.
fn Lane.start(edit self, tier: Tier, now: Duration) -> (Int, Duration) {
  claim @active == old @active + 1
  claim identical(@cut_off, old @cut_off)
    or (tier is :silent and every customer: Int {
      copies_in(@cut_off, customer)
        == copies_in(old @cut_off, customer) - if customer == result.0 { 1 } else { 0 }
    })

  claim every customer: Int {
    @copies(customer) == (old self).copies(customer) - if customer == result.0 { 1 } else { 0 }
  }

  @active += 1
  @last_turn.started = now

  if tier is :silent and is_due(@cut_off, now) { return pop_due(edit @cut_off) }

  @last_turn.was_retry = is_due(@retries, now) and (@untried.is_empty() or not @last_turn.was_retry)
  if @last_turn.was_retry { return pop_due(edit @retries) }
  (@untried.pop_front() else panic("a lane that's due has a message"), 0s)
}

fn is_due(retries: Heap<Retry>, now: Duration) -> Bool {
  retries.peek() is some(retry) and retry.due <= now
}

fn pop_due(edit retries: Heap<Retry>) -> (Int, Duration) {
  claim every customer: Int {
    copies_in(retries, customer)
      == copies_in(old retries, customer) - if customer == result.0 { 1 } else { 0 }
  }

  retry = retries.pop(is_sooner) else panic("a retry is due")
  (retry.customer, retry.delay)
}

fn earlier(a: Duration?, b: Duration?) -> Duration? {
  first = a else return b
  min(first, b else first)
}

fn is_sooner(a: Retry, b: Retry) -> Bool { (a.due, a.customer) < (b.due, b.customer) }
