// Decides whose message goes next. Times are measured from the start of the run.
import sorted { SortedSet }
import ./pace { Feedback, Pace }

// One try at one customer's message. Each is passed back to `finish`.
pub type Turn { pub readonly customer: Int, lane: Int, retry_delay: Duration, is_slow: Bool }

data Retry { due: Duration, customer: Int, delay: Duration }

// One domain's messages.
type Lane {
  pace: Pace = Pace {},
  untried: Deque<Int> = Deque(),
  retries: Heap<Retry> = Heap(),
  was_last_a_retry: Bool = false,
  active: Int = 0,
  rests_until: Duration = 0s,
}

// The lanes that could take a turn, by when they can and then by their position.
type Line = SortedSet<(Duration, Int)>

pub type Schedule {
  lanes: List<Lane>,
  healthy: Line = SortedSet.new(),
  slowed: Line = SortedSet.new(),
  active: Int = 0,
  active_slow: Int = 0,
  max_slow: Int,
  max_per_domain: Int,
}

// Takes each customer's position and domain. The caller has at most `conversations` turns at once.
pub fn Schedule.new(messages: [(Int, Text)], conversations: Int, max_per_domain: Int) -> Schedule {
  var lanes = Map<Text, Lane>()
  for (customer, domain) in messages {
    lanes.get_or_insert(domain, Lane {}).untried.push_back(customer)
  }

  // A slowed domain may stall for minutes, so half of the conversations are kept for the others.
  max_slow = max(conversations / 2, 1)
  var schedule = Schedule { lanes: lanes.values(), max_slow, max_per_domain }
  for lane in 0..lanes.size { schedule.join_line(lane) }
  schedule
}

pub fn Schedule.is_finished(self) -> Bool {
  @active == 0 and @healthy.is_empty() and @slowed.is_empty()
}

// When the next turn can start, or none if that has to wait for one to finish.
pub fn Schedule.next_due(self) -> Duration? { @first_in_line()?.0 }

pub fn Schedule.start(edit self, now: Duration) -> Turn? {
  (due, lane) = try @first_in_line()
  if due > now { return none }

  @leave_line(lane)
  (customer, retry_delay) = @lanes[lane].start(now)
  @join_line(lane)

  is_slow = @lanes[lane].pace.is_slowed()
  @active += 1
  if is_slow { @active_slow += 1 }
  Turn { customer, lane, retry_delay, is_slow }
}

pub fn Schedule.finish(edit self, turn: Turn, feedback: Feedback, will_retry: Bool, now: Duration) {
  @active -= 1
  if turn.is_slow { @active_slow -= 1 }

  @leave_line(turn.lane)
  edit lane = @lanes[turn.lane]
  lane.active -= 1
  lane.pace = lane.pace.after(feedback, @max_per_domain)
  lane.rests_until = max(lane.rests_until, now + lane.pace.gap)
  if will_retry {
    delay = pace.next_retry_delay(turn.retry_delay)
    lane.retries.push(Retry { due: now + delay, customer: turn.customer, delay }, is_sooner)
  }

  @join_line(turn.lane)
}

fn Schedule.first_in_line(self) -> (Duration, Int)? {
  if @active_slow >= @max_slow { return @healthy.first() }
  slowed = @slowed.first() else return @healthy.first()
  min(slowed, @healthy.first() else slowed)
}

// A lane's place in line comes from its state, so it leaves before a change and joins after it.
fn Schedule.leave_line(edit self, lane: Int) {
  due = @lanes[lane].due() else return
  edit line = if @lanes[lane].pace.is_slowed() { @slowed } else { @healthy }
  _ = line.remove((due, lane))
}

fn Schedule.join_line(edit self, lane: Int) {
  due = @lanes[lane].due() else return
  edit line = if @lanes[lane].pace.is_slowed() { @slowed } else { @healthy }
  _ = line.add((due, lane))
}

fn Lane.due(self) -> Duration? {
  if @active >= @pace.window { return none }
  if not @untried.is_empty() { return @rests_until }
  max(@rests_until, try @retries.peek()?.due)
}

// Retries and untried messages take turns, so that neither can starve the other.
fn Lane.start(edit self, now: Duration) -> (Int, Duration) {
  @active += 1
  @rests_until = now  // This sends it to the back of the line.

  is_retry_due = @retries.peek() is some(retry) and retry.due <= now
  @was_last_a_retry = is_retry_due and (@untried.is_empty() or not @was_last_a_retry)
  if not @was_last_a_retry {
    return (@untried.pop_front() else panic("a lane that's due has a message"), 0s)
  }

  retry = @retries.pop(is_sooner) else panic("a retry is due")
  (retry.customer, retry.delay)
}

fn is_sooner(a: Retry, b: Retry) -> Bool { (a.due, a.customer) < (b.due, b.customer) }
