// The messages that are waiting or under way, from the start of each turn to its end. Times are
// measured from the start of the run.
//
// lane.stet has one domain's messages, turn_order.stet says which lane goes next, and room.stet
// cuts quiet conversations off.
part lane, turn_order, room

import ./lines { LaneId, Lines, Place, Readiness, Speed, Tier, speed_of }
import ./pace { Feedback, Pace }
import ./past { Answer, Past }

// How many conversations may be open at once, in all and for each domain.
pub data Limits { conversations: Int, per_domain: Int }

// A domain's pace may grow to `per_domain` even if the run has fewer conversations than that, so
// this is the most that it can really hold.
fn Limits.at_one_domain(self) -> Int { min(@per_domain, @conversations) }

// One try at one customer's message. Each is passed back to `finish` or `skip`.
pub type Turn { pub readonly customer: Int, retry_delay: Duration }

// A turn that's under way.
type Call {
  lane_id: LaneId,
  past: Past,
  tier: Tier,
  started: Duration,
  waiting_since: Duration? = none,  // The wait for the answer to a message doesn't count.
  longest_wait: Duration = 0s,      // of those that are over
  is_cut_off: Bool = false,

  // What its lane had before, in case the turn doesn't count.
  was_in_line_since: Duration,
  previous_rotation: Rotation,
}

pub type Schedule {
  lanes: List<Lane>,
  lines: Lines,
  calls: Map<Int, Call> = Map(),  // by customer
  limits: Limits,
  slowest_reply: Duration = quiet_after,  // that any server has been seen to give
}
  claim @calls.size <= @limits.conversations
  claim every method { @limits == old @limits }
  claim every lane in @lanes { lane.limits == @limits }

  // The lines are up to date with every lane, and each lane counts its own turns.
  claim @lines.readiness.size == @lanes.size
  claim every lane_id, lane in @lanes {
    every tier: Tier { @lines.readiness[lane_id].due(tier) == lane.due(tier) }
  }

  claim every _, call in @calls { 0 <= call.lane_id < @lanes.size }
  claim every lane_id, lane in @lanes {
    every past: Past {
      lane.queue(past).active
        == @calls.values().count(call => call.lane_id == lane_id and call.past == past)
    }
  }

  // A message is never in two places, and only the end of its turn takes one out.
  claim every customer: Int { @copies(customer) <= 1 }
  claim every method except [finish, skip] {
    every customer: Int { @copies(customer) == (old self).copies(customer) }
  }

  // Once a message has been cut off, it's spared until its next turn is over.
  claim every method except [finish, skip] {
    every customer: Int {
      if (old self).is_spared(customer) { @is_spared(customer) }
    }
  }

  // Only `finish` changes a pace, and a rest is never shortened.
  claim every method except [finish] {
    @lanes.size == old @lanes.size and every lane_id, lane in @lanes {
      was = (old @lanes)[lane_id]
      lane.pace == was.pace and lane.rests_until >= was.rests_until
    }
  }

  // Only `make_room` cuts a turn off.
  claim every method except [make_room] {
    every customer, call in @calls {
      if call.is_cut_off { (old @calls).get(customer)?.is_cut_off == true }
    }
  }

// How many times the customer's message is waiting or under way.
spec fn Schedule.copies(self, customer: Int) -> Int {
  @lanes.sum(lane => lane.copies(customer)) + if @calls.has(customer) { 1 } else { 0 }
}

// It's waiting after being cut off, or it's under way in the tier that isn't cut off.
spec fn Schedule.is_spared(self, customer: Int) -> Bool {
  @lanes.sum(lane => lane.copies_in(:cut_off, customer)) > 0
    or @calls.get(customer)?.tier == :spared
}

pub spec fn times_listed(messages: [(Int, Text)], customer: Int) -> Int {
  messages.count(message => message.0 == customer)
}

// Takes each customer's position and domain, and the past of each whom an earlier run has tried.
pub fn Schedule.new(messages: [(Int, Text)], limits: Limits, pasts: Map<Int, Past>) -> Schedule {
  require limits.conversations >= 1
  proved require every customer: Int { times_listed(messages, customer) <= 1 }
  claim every customer: Int { result.copies(customer) == times_listed(messages, customer) }
  claim result.limits == limits and result.calls.is_empty()

  lanes = lanes_for(messages, pasts, limits)
  lines = Lines.new(lanes.map(lane => lane.readiness()))
  Schedule { lanes, lines, limits }
}

fn lanes_for(messages: [(Int, Text)], pasts: Map<Int, Past>, limits: Limits) -> List<Lane> {
  claim every lane in result { lane.is_idle() and lane.limits == limits }
  claim every customer: Int {
    result.sum(lane => lane.copies(customer)) == times_listed(messages, customer)
  }

  var lanes = Map<Text, Lane>()
  for at, (customer, domain) in messages {
    invariant every _, lane in lanes { lane.is_idle() and lane.limits == limits }
    invariant every other: Int {
      lanes.values().sum(lane => lane.copies(other)) == times_listed(messages[..at], other)
    }

    edit lane = lanes.get_or_insert_by(domain, () => Lane { limits })
    lane.add(pasts.get(customer) else :untried, Message { customer })
  }

  lanes.values()
}

pub fn Schedule.is_finished(self) -> Bool {
  claim every customer: Int {
    if result { @copies(customer) == 0 }
  }

  // With no turn under way, a lane that has a message is in some line.
  prove every lane_id, lane in @lanes {
    if @calls.is_empty() and @lines.are_empty() { lane.is_empty() }
  } by {
    prove every tier: Tier {
      if lane.due(tier) is some(due) { @lines.has(tier, (due, lane_id)) }
    }
  }

  @calls.is_empty() and @lines.are_empty()
}

pub fn Schedule.is_full(self) -> Bool { @calls.size >= @limits.conversations }

pub fn Schedule.start(edit self, now: Duration) -> Turn? {
  claim if result is some(turn) {
    @calls.has(turn.customer) and @calls.size == old @calls.size + 1
  }

  // A domain gets a turn only once it has rested, and while its pace allows another.
  claim if result is some(turn) {
    (old @lanes)[@calls[turn.customer].lane_id].may_have_turn(now)
  }

  // The others carry on, whatever the slowed ones are doing.
  claim every lane in old @lanes {
    if old @calls.size < @limits.conversations
        and lane.is_free(now)
        and lane.pace.gap == 0s
        and lane.has_message_for(now) {
      result is not none
    }
  }

  if @is_full() { return none }
  (tier, lane_id) = try @next_lane(now)

  spec before = @lanes
  edit lane = @lanes[lane_id]
  (was_in_line_since, previous_rotation) = (lane.in_line_since, lane.rotation)
  past = lane.next_kind(tier, now)
  Message { customer, delay, .. } = lane.start(past, now)
  @lines.update(lane_id, lane.readiness())

  // The message was waiting in this lane, so it wasn't under way.
  prove before[lane_id].copies(customer) >= 1
  prove before.sum(each => each.copies(customer)) >= 1
  prove not @calls.has(customer)
  @calls[customer] = Call {
    lane_id,
    past,
    tier,
    started: now,
    was_in_line_since,
    previous_rotation,
  }

  Turn { customer, retry_delay: delay }
}

pub fn Schedule.finish(edit self, turn: Turn, answer: Answer, now: Duration) {
  // The message stays exactly if it's to be retried, and every other one stays.
  claim every customer: Int {
    @copies(customer)
      == if customer == turn.customer and not answer.will_retry {
        0
      } else {
        (old self).copies(customer)
      }
  }

  claim if answer.will_retry and (old @calls)[turn.customer].is_cut_off {
    @is_spared(turn.customer)
  }

  claim every other: Int {
    if other != turn.customer and (old self).is_spared(other) { @is_spared(other) }
  }

  // The answer sets the pace and the rest of its own domain, unless it's excused, and of no other.
  claim every lane_id, lane in @lanes {
    was = (old @lanes)[lane_id]
    call = (old @calls)[turn.customer]
    if lane_id != call.lane_id {
      identical(lane, was)
    } else if was.is_excused(call.past, answer) {
      lane.pace == was.pace and lane.rests_until == was.rests_until
    } else {
      lane.pace == was.pace.after(answer.feedback, @limits.per_domain)
        and lane.rests_until >= now + lane.pace.gap
        and lane.rests_until >= was.rests_until
    }
  }

  // A first try always counts, and so does an acceptance, or a try that never named the address.
  claim if (old @calls)[turn.customer].past is :untried
      or answer.feedback is :accepted
      or not answer.was_named {
    lane_id = (old @calls)[turn.customer].lane_id
    @lanes[lane_id].pace == (old @lanes)[lane_id].pace.after(answer.feedback, @limits.per_domain)
  }

  // An address that fails again costs those that are waiting for a first try no time.
  claim every lane_id, was in old @lanes {
    if (old @calls)[turn.customer].past is not :untried
        and answer.was_named
        and answer.feedback is not :accepted
        and was.queue(:untried).waiting.size > 0 {
      lane = @lanes[lane_id]
      lane.pace == was.pace
        and lane.rests_until == was.rests_until
        and lane.queue(:untried).rests_until == was.queue(:untried).rests_until
    }
  }

  call = @calls.swap_remove(turn.customer) else panic("a turn is ended once")
  if answer.feedback is not :hard_pushback {
    @slowest_reply = max(@slowest_reply, call.longest_wait)
  }

  edit lane = @lanes[call.lane_id]
  if lane.is_excused(call.past, answer) {
    lane.slow_retries(call, answer.feedback, now)
    lane.regain_place(call)
  } else {
    lane.set_pace(call, answer.feedback, now)
  }

  lane.queue(call.past).active -= 1
  if answer.will_retry {
    past = call.past.after(answer, call.is_cut_off)
    delay = pace.next_retry_delay(turn.retry_delay)
    lane.add(past, Message { customer: turn.customer, due: now + delay, delay })
  }

  @lines.update(call.lane_id, lane.readiness())
}

// Ends a turn in which nobody was contacted, and drops its message.
pub fn Schedule.skip(edit self, turn: Turn) {
  claim every customer: Int {
    @copies(customer) == if customer == turn.customer { 0 } else { (old self).copies(customer) }
  }

  claim every other: Int {
    if other != turn.customer and (old self).is_spared(other) { @is_spared(other) }
  }

  // It costs no domain a rest.
  claim every lane_id, lane in @lanes { lane.rests_until == (old @lanes)[lane_id].rests_until }

  call = @calls.swap_remove(turn.customer) else panic("a turn is ended once")

  edit lane = @lanes[call.lane_id]
  lane.queue(call.past).active -= 1
  lane.rotation = call.previous_rotation
  lane.regain_place(call)
  @lines.update(call.lane_id, lane.readiness())
}
