// One domain's messages, and when each may go.
part of schedule

// A retry that fails doesn't add to its domain's gap, so the next waits for this many gaps. A
// domain that fails everyone then gets few more connections than its pace allows.
const gaps_between_failed_retries = 5

// `delay` is how long it has had to wait since its last try.
data Message { customer: Int, due: Duration = 0s, delay: Duration = 0s }

// A domain's messages of one kind. Their pace and their rest come on top of the domain's.
type Queue {
  waiting: Heap<Message> = Heap(),
  active: Size = 0,
  pace: Pace = Pace {},
  rests_until: Duration = 0s,
}

// A lane's retries and its untried messages take turns.
data Rotation { was_last_untried: Bool = false, last_retry_started: Duration = 0s }

type Lane {
  limits: Limits,
  queues: [Queue; 5] = [Queue {}, Queue {}, Queue {}, Queue {}, Queue {}],  // by past
  pace: Pace = Pace {},
  rests_until: Duration = 0s,
  rotation: Rotation = Rotation {},
  has_accepted: Bool = false,

  // Its place in line, since it's never due before this. Taking a turn sends it to the back.
  in_line_since: Duration = 0s,

  // These go by the last try that counted for the domain's pace.
  was_last_pushback: Bool = false,
  was_last_quiet: Bool = false,
  speed: Speed = :slowest,
}

spec fn Lane.copies(self, customer: Int) -> Int {
  claim result >= 0

  @copies_in(:untried, customer)
    + @copies_in(:put_off, customer)
    + @copies_in(:cut_off, customer)
    + @copies_in(:dropped, customer)
    + @copies_in(:dropped_again, customer)
}

spec fn Lane.copies_in(self, past: Past, customer: Int) -> Int {
  @queue(past).waiting.items().count(message => message.customer == customer)
}

spec fn Lane.is_empty(self) -> Bool {
  every past: Past { @queue(past).waiting.size == 0 }
}

spec fn Lane.is_idle(self) -> Bool {
  every past: Past { @queue(past).active == 0 }
}

// It has the same messages, waiting and under way.
spec fn Lane.has_messages_of(self, other: Lane) -> Bool {
  every past: Past {
    identical(@queue(past).waiting, other.queue(past).waiting)
      and @queue(past).active == other.queue(past).active
  }
}

// It has rested, and its pace allows another turn.
spec fn Lane.is_free(self, now: Duration) -> Bool {
  @rests_until <= now and @in_line_since <= now and @active() < @pace.window
}

// Or it would be free but for its retries, the last of which began 5 s ago.
spec fn Lane.may_have_turn(self, now: Duration) -> Bool {
  @is_free(now)
    or (@rests_until <= now
      and @queue(:untried).active < @pace.window
      and @active() < @limits.at_one_domain()
      and @rotation.last_retry_started + 5s <= now)
}

// The likeliest kind that it has is due.
spec fn Lane.has_message_for(self, now: Duration) -> Bool {
  any past: Past {
    past is not :cut_off
      and not @has_likelier(past)
      and @queue(past).rests_until <= now
      and @queue(past).waiting.peek() is some(message)
      and message.due <= now
  }
}

fn Lane.queue(self, past: Past) -> edit Queue { @queues[Int(past)] }
fn Lane.active(self) -> Int { @queues.sum(queue => queue.active) }

fn Lane.has_likelier(self, past: Past) -> Bool {
  @queues[..Int(past)].any(queue => queue.active > 0 or not queue.waiting.is_empty())
}

fn Lane.tier_of(self, past: Past) -> Tier {
  if past is :cut_off { return :spared }
  if not @pace.is_slowed() { :healthy } else if @was_last_quiet { :spared } else { :slowed }
}

// The schedule gives this to its lines after each change to the lane.
fn Lane.readiness(self) -> Readiness {
  claim every tier: Tier { result.due(tier) == @due(tier) }

  Readiness { healthy: @due(:healthy), slowed: @due(:slowed), spared: @due(:spared), speed: @speed }
}

fn Lane.due(self, tier: Tier) -> Duration? {
  claim result is none or any past: Past { @due_for(past, tier) == result }
  claim every past: Past {
    if @due_for(past, tier) is some(due) { result is some(first) and first <= due }
  }

  var first: Duration? = none
  for past in Past.all { first = earlier(first, @due_for(past, tier)) }
  first
}

// When a message of this kind can have a turn in this tier.
fn Lane.due_for(self, past: Past, tier: Tier) -> Duration? {
  claim every now: Duration {
    if result is some(due) and due <= now { @may_have_turn(now) and not @is_empty() }
  }

  // The likeliest kind never waits for anything but the pace and its own time.
  claim if @queue(past).waiting.peek() is some(message)
      and @tier_of(past) == tier
      and not @has_likelier(past)
      and @active() < @pace.window {
    result == max(max(message.due, @queue(past).rests_until), max(@rests_until, @in_line_since))
  }

  queue = @queue(past)
  message = try queue.waiting.peek()
  if @tier_of(past) != tier or @must_yield(past) { return none }

  max(max(message.due, queue.rests_until), max(try @room_for(past), @in_line_since))
}

// A retry may wait minutes for an address that's never answered. So while there are likelier
// messages, each kind has one conversation.
fn Lane.must_yield(self, past: Past) -> Bool {
  if not @has_likelier(past) { return false }
  if @queue(past).active > 0 { return true }
  if past is :put_off or @queue(:untried).waiting.is_empty() { return false }

  // Nor is the last conversation taken from untried messages, unless they're failing too.
  retries = @active() - @queue(:untried).active
  retries + 1 >= @limits.at_one_domain() and not (@was_last_pushback and @active() == 0)
}

// When the pace allows a message of this kind a conversation. Less likely ones stop counting after
// a few seconds, unless the whole domain seems to be silent.
fn Lane.room_for(self, past: Past) -> Duration? {
  if @active() < @pace.window { return @rests_until }
  if @active() >= @limits.at_one_domain() or (@was_last_quiet and not @has_accepted) { return none }

  as_likely = @queues[..=Int(past)].sum(queue => queue.active)
  if as_likely >= @pace.window { return none }
  max(@rests_until, @rotation.last_retry_started + quiet_after)
}

// Retries and untried messages take turns, so that neither can starve the other. A message that was
// cut off goes before both, since it has had only part of a try.
fn Lane.next_kind(self, tier: Tier, now: Duration) -> Past {
  claim @due_for(result, tier) is some(due) and due <= now
  claim result is not :cut_off or tier is :spared

  ready = Past.all.filter(past => @due_for(past, tier) is some(due) and due <= now)
  if ready.has(:cut_off) { return :cut_off }
  if ready.has(:untried) and (not @rotation.was_last_untried or ready.size == 1) { return :untried }

  // The retry that has been due longest goes, but one drop goes ahead of several.
  retries = ready.filter(past => {
    past is not :untried and not (past is :dropped_again and ready.has(:dropped))
  })

  retries.min_by(past => @queue(past).waiting.peek()?.due else now)
    else panic("a lane that's due has a message")
}

fn Lane.add(edit self, past: Past, message: Message) {
  claim every other: Past, customer: Int {
    @copies_in(other, customer)
      == (old self).copies_in(other, customer)
        + if other == past and customer == message.customer { 1 } else { 0 }
  }

  claim every customer: Int {
    @copies(customer)
      == (old self).copies(customer) + if customer == message.customer { 1 } else { 0 }
  }

  @queue(past).waiting.push(message, is_sooner)
}

fn Lane.start(edit self, past: Past, now: Duration) -> Message {
  claim every other: Past {
    @queue(other).active == (old self).queue(other).active + if other == past { 1 } else { 0 }
  }

  claim every other: Past, customer: Int {
    @copies_in(other, customer)
      == (old self).copies_in(other, customer)
        - if other == past and customer == result.customer { 1 } else { 0 }
  }

  @in_line_since = now
  @rotation.was_last_untried = past is :untried
  if past is not :untried { @rotation.last_retry_started = now }
  @queue(past).active += 1
  @queue(past).waiting.pop(is_sooner) else panic("a kind that's due has a message")
}

// An address that has failed before says little about its domain by failing again. But once there's
// nobody likelier to ask, its answers are all that there is to go by.
fn Lane.is_excused(self, past: Past, answer: Answer) -> Bool {
  answer.was_named and answer.feedback is not :accepted and @has_likelier(past)
}

// Slows the messages that are no likelier than this one.
fn Lane.slow_retries(edit self, call: Call, feedback: Feedback, now: Duration) {
  claim @has_messages_of(old self)
  claim @pace == old @pace and @rests_until == old @rests_until
  claim call.past is :untried
    or @queue(:untried).rests_until == (old self).queue(:untried).rests_until

  pace = @queue(call.past).pace.after(feedback, 1)
  @queue(call.past).pace = pace

  // A silent domain's gap is little beside the time that each try takes.
  gap = @pace.gap + if @was_last_quiet { now - call.started } else { 0s }
  rests_until = now + max(pace.gap, gap * gaps_between_failed_retries)
  for edit queue in @queues[Int(call.past)..] {
    queue.rests_until = max(queue.rests_until, rests_until)
  }
}

// Gives the lane back the place in line that it had before this turn.
fn Lane.regain_place(edit self, call: Call) { @in_line_since = call.was_in_line_since }

fn Lane.set_pace(edit self, call: Call, feedback: Feedback, now: Duration) {
  claim @has_messages_of(old self)
  claim @pace == (old @pace).after(feedback, @limits.per_domain)
  claim @rests_until == max(old @rests_until, now + @pace.gap)

  @speed = speed_of((now - call.started).ms())
  @was_last_quiet = call.longest_wait >= quiet_after
  @was_last_pushback = feedback is :mild_pushback | :hard_pushback
  @pace = @pace.after(feedback, @limits.per_domain)
  @rests_until = max(@rests_until, now + @pace.gap)

  // The domain isn't failing everyone, so its retries needn't wait for each other.
  if feedback is :accepted {
    @has_accepted = true
    for edit queue in @queues {
      queue.pace = Pace {}
      queue.rests_until = 0s
    }
  }
}

fn earlier(a: Duration?, b: Duration?) -> Duration? {
  first = a else return b
  min(first, b else first)
}

fn is_sooner(a: Message, b: Message) -> Bool { (a.due, a.customer) < (b.due, b.customer) }
