// Decides whose message goes next. Times are measured from the start of the run.
import sorted { SortedSet }
import ./pace { Feedback, Pace }

// A conversation is quiet while its server has owed it a reply for this long, unless it has handed
// its message over.
const quiet_after = 5s

// One try at one customer's message. Each is passed back to `finish`.
pub type Turn { pub readonly customer: Int, lane: Int, retry_delay: Duration }

// Which line a message waits in. One that was cut off waits with the slowed, even if its domain has
// recovered, and those turns aren't cut off. So a slow server or mailbox still gets its mail.
type Tier = healthy | slowed

// A turn that's under way.
type Call {
  lane: Int,
  tier: Tier,
  waiting_since: Duration? = none,  // The wait for the answer to a message doesn't count.
  is_cut_off: Bool = false,
}

data Retry { due: Duration, customer: Int, delay: Duration }

// One domain's messages.
type Lane {
  pace: Pace = Pace {},
  untried: Deque<Int> = Deque(),
  retries: Heap<Retry> = Heap(),
  cut_off: Heap<Retry> = Heap(),  // the retries whose last try was cut off
  was_last_a_retry: Bool = false,
  active: Int = 0,
  rests_until: Duration = 0s,
}

// When a lane can take a turn, and its position.
type Place = (Duration, Int)
type Line = SortedSet<Place>

pub type Schedule {
  lanes: List<Lane>,
  lines: List<Line> = Tier.all.map(_ => Line.new()),
  calls: Map<Int, Call> = Map(),  // by customer
  conversations: Int,
  max_per_domain: Int,
}

// Takes each customer's position and domain. The caller has at most `conversations` turns at once.
pub fn Schedule.new(messages: [(Int, Text)], conversations: Int, max_per_domain: Int) -> Schedule {
  var lanes = Map<Text, Lane>()
  for (customer, domain) in messages {
    lanes.get_or_insert(domain, Lane {}).untried.push_back(customer)
  }

  var schedule = Schedule { lanes: lanes.values(), conversations, max_per_domain }
  for lane in 0..lanes.size { schedule.join_line(lane) }
  schedule
}

pub fn Schedule.is_finished(self) -> Bool {
  @calls.is_empty() and @lines.all(line => line.is_empty())
}

pub fn Schedule.is_full(self) -> Bool { @calls.size >= @conversations }

// When the next turn can start, or none if that has to wait for one to finish.
pub fn Schedule.next_due(self, now: Duration) -> Duration? { @first_in_line(now)?.1.0 }

pub fn Schedule.start(edit self, now: Duration) -> Turn? {
  (tier, (due, lane)) = try @first_in_line(now)
  if due > now { return none }

  @leave_line(lane)
  (customer, retry_delay) = @lanes[lane].start(tier, now)
  @join_line(lane)

  @calls[customer] = Call { lane, tier }
  Turn { customer, lane, retry_delay }
}

pub fn Schedule.begin_wait(edit self, turn: Turn, now: Duration) {
  @calls[turn.customer].waiting_since = now
}

// Says whether the wait was cut off.
pub fn Schedule.end_wait(edit self, turn: Turn) -> Bool {
  edit call = @calls[turn.customer]
  call.waiting_since = none
  call.is_cut_off
}

// If another domain lacks only a conversation, cuts off quiet ones, the longest waiting first,
// until the laggards are down to their share. Returns their customers.
pub fn Schedule.make_room(edit self, now: Duration) -> List<Int> {
  if not @is_full() { return [] }

  candidates = @calls.filter_map((customer, call) => {
    can_go = call.is_quiet(now) and call.tier is :healthy and not call.is_cut_off
    if can_go and @is_another_ready(call.lane, now) {
      (try call.waiting_since, customer)
    } else {
      none
    }
  })

  excess = max(@laggards(now) - @slow_share(), 0)
  customers = candidates.sorted().first_items(excess).map(((_, customer)) => customer)
  for customer in customers { @calls[customer].is_cut_off = true }
  customers
}

pub fn Schedule.finish(edit self, turn: Turn, feedback: Feedback, will_retry: Bool, now: Duration) {
  call = @calls.swap_remove(turn.customer) else panic("a turn is finished once")

  @leave_line(turn.lane)
  edit lane = @lanes[turn.lane]
  lane.active -= 1
  lane.pace = lane.pace.after(feedback, @max_per_domain)
  lane.rests_until = max(lane.rests_until, now + lane.pace.gap)
  if will_retry {
    delay = pace.next_retry_delay(turn.retry_delay)
    edit retries = if call.is_cut_off { lane.cut_off } else { lane.retries }
    retries.push(Retry { due: now + delay, customer: turn.customer, delay }, is_sooner)
  }

  @join_line(turn.lane)
}

// A quiet or slowed domain may stall for minutes, so the other half is kept for the rest.
fn Schedule.slow_share(self) -> Int { max(@conversations / 2, 1) }

// Counts the conversations that are quiet or belong to a slowed domain, and aren't on their way
// out.
fn Schedule.laggards(self, now: Duration) -> Int {
  @calls.count((_, call) => {
    not call.is_cut_off and (call.is_quiet(now) or @lanes[call.lane].pace.is_slowed())
  })
}

fn Call.is_quiet(self, now: Duration) -> Bool {
  @waiting_since is some(since) and now - since >= quiet_after
}

// Says whether a domain that isn't slowed, other than this one, has a message ready.
fn Schedule.is_another_ready(self, lane: Int, now: Duration) -> Bool {
  @lines[Int(Tier.healthy)].iter().first_where(place => place.1 != lane) is some((due, _))
    and due <= now
}

fn Schedule.first_in_line(self, now: Duration) -> (Tier, Place)? {
  // The last tier wins a tie, or a busy domain would never get to its messages that were cut off.
  Tier.all.reversed()
    .filter_map(tier => {
      place = try @lines[Int(tier)].first()
      if @may_start(tier, now) { (tier, place) } else { none }
    })
    .min_by(((_, place)) => place)
}

fn Schedule.may_start(self, tier: Tier, now: Duration) -> Bool {
  if tier is :healthy { return true }
  if @calls.count((_, call) => call.tier is not :healthy) >= @slow_share() { return false }

  // Room that was made for a healthy domain mustn't go to a slowed one.
  is_healthy_ready = @lines[Int(Tier.healthy)].first() is some((due, _)) and due <= now
  not is_healthy_ready or @laggards(now) < @slow_share()
}

// A lane's places in line come from its state, so it leaves before a change and joins after it.
fn Schedule.leave_line(edit self, lane: Int) {
  for tier in Tier.all {
    if @lanes[lane].due(tier) is some(due) { _ = @lines[Int(tier)].remove((due, lane)) }
  }
}

fn Schedule.join_line(edit self, lane: Int) {
  for tier in Tier.all {
    if @lanes[lane].due(tier) is some(due) { _ = @lines[Int(tier)].add((due, lane)) }
  }
}

fn Lane.tier(self) -> Tier {
  if @pace.is_slowed() { :slowed } else { :healthy }
}

fn Lane.due(self, tier: Tier) -> Duration? {
  if @active >= @pace.window { return none }

  cut_off = if tier is :slowed { @cut_off.peek()?.due } else { none }
  usual = if tier != @tier() {
    none
  } else if @untried.is_empty() {
    @retries.peek()?.due
  } else {
    0s
  }

  max(@rests_until, try earlier(cut_off, usual))
}

// Retries and untried messages take turns, so that neither can starve the other. A message that was
// cut off goes before both, since it has had only part of a try.
fn Lane.start(edit self, tier: Tier, now: Duration) -> (Int, Duration) {
  @active += 1
  @rests_until = now  // This sends it to the back of the line.

  if tier is :slowed and is_due(@cut_off, now) { return pop_due(edit @cut_off) }

  @was_last_a_retry = is_due(@retries, now) and (@untried.is_empty() or not @was_last_a_retry)
  if @was_last_a_retry { return pop_due(edit @retries) }
  (@untried.pop_front() else panic("a lane that's due has a message"), 0s)
}

fn is_due(retries: Heap<Retry>, now: Duration) -> Bool {
  retries.peek() is some(retry) and retry.due <= now
}

fn pop_due(edit retries: Heap<Retry>) -> (Int, Duration) {
  retry = retries.pop(is_sooner) else panic("a retry is due")
  (retry.customer, retry.delay)
}

fn earlier(a: Duration?, b: Duration?) -> Duration? {
  first = a else return b
  min(first, b else first)
}

fn is_sooner(a: Retry, b: Retry) -> Bool { (a.due, a.customer) < (b.due, b.customer) }
