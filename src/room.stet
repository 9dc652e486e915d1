// Making room: which conversations have gone quiet, and which of them are cut off for another
// domain.
part of schedule

// A conversation is quiet while its server has owed it a reply for this long, unless it has handed
// its message over.
const quiet_after = 5s

fn Call.waited(self, now: Duration) -> Duration { now - (@waiting_since else now) }
fn Call.is_quiet(self, now: Duration) -> Bool { @waited(now) >= quiet_after }

pub fn Schedule.begin_wait(edit self, turn: Turn, now: Duration) {
  @calls[turn.customer].waiting_since = now
}

// Says whether the wait was cut off.
pub fn Schedule.end_wait(edit self, turn: Turn, now: Duration) -> Bool {
  claim result == @calls[turn.customer].is_cut_off
  claim @calls[turn.customer].waiting_since is none

  edit call = @calls[turn.customer]
  call.longest_wait = max(call.longest_wait, call.waited(now))
  call.waiting_since = none
  call.is_cut_off
}

// If another domain lacks only a conversation, cuts off quiet ones until the laggards are down to
// their share. Returns their customers.
pub fn Schedule.make_room(edit self, now: Duration) -> List<Int> {
  // Nobody is cut off while a conversation is free, or unless they've been in one wait for 5 s.
  claim if @calls.size < @limits.conversations { result.is_empty() }
  claim every customer in result {
    (old @calls).get(customer) is some(call)
      and call.waiting_since is some(since)
      and now - since >= 5s
      and not (old self).is_spared(customer)
  }

  claim every customer, call in @calls {
    call.is_cut_off == ((old @calls)[customer].is_cut_off or result.has(customer))
  }

  // It's always for the sake of another domain, which has a message and whose pace allows a turn.
  claim every customer in result {
    any lane_id, lane in old @lanes {
      lane_id != (old @calls)[customer].lane_id and lane.may_have_turn(now) and not lane.is_empty()
    }
  }

  // A message that's under way isn't also waiting for its retry.
  prove every customer, _ in @calls {
    @lanes.sum(lane => lane.copies_in(:cut_off, customer)) == 0
  } by {
    prove @copies(customer) <= 1
    sum_le(@lanes, lane => lane.copies_in(:cut_off, customer), lane => lane.copies(customer))
  }

  if not @is_full() { return [] }

  ready = @ready_lanes(:healthy, now) + @ready_lanes(:slowed, now)
  candidates = @calls.filter_map((customer, call) => {
    can_go = call.is_quiet(now) and call.tier is not :spared and not call.is_cut_off
    is_wanted = ready.any(lane_id => lane_id != call.lane_id)
    if can_go and is_wanted { (call.started, customer) } else { none }
  })

  excess = max(@laggards(now) - @slow_share(), 0)
  oldest_first = candidates.sorted().map(((_, customer)) => customer)
  customers = copy @in_cutting_order(oldest_first, now).first_items(excess)
  for at, customer in customers {
    invariant every other, call in @calls {
      (old @calls).has(other)
        and call.is_cut_off == ((old @calls)[other].is_cut_off or customers[..at].has(other))
    }

    @calls[customer].is_cut_off = true
  }

  customers
}

// The first two lanes in this line that lack only a conversation. Two are enough to tell whether a
// lane other than any given one does.
fn Schedule.ready_lanes(self, tier: Tier, now: Duration) -> List<LaneId> {
  claim every lane_id in result {
    @lanes.get(lane_id) is some(lane) and lane.may_have_turn(now) and not lane.is_empty()
  }

  due = @lines.due_lanes(tier, 2, now)
  if due.is_empty() or @may_start(tier, now) { due } else { [] }
}

// If the oldest always went first, a slow server with many domains would never get to answer. If
// they never did, silent domains would keep the whole share. So the oldest is waited for, and each
// next one for less time. The last in the share is given a little more than the slowest reply so
// far.
fn Schedule.in_cutting_order(self, oldest_first: [Int], now: Duration) -> List<Int> {
  claim every customer in result { oldest_first.has(customer) }

  share = @slow_share()
  var overdue = List<Int>(), awaited = List<Int>()
  for elders, customer in oldest_first {
    if elders < share and @calls[customer].waited(now) * elders < @slowest_reply * share {
      awaited.push(customer)
    } else {
      overdue.push(customer)
    }
  }

  overdue + awaited.reversed()
}
