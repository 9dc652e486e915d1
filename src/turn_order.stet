// Which lane has the next turn, so that neither slowed nor slow domains take every conversation.
part of schedule

// A slowed domain may get its turn because others have gone quiet, which nothing announces.
const recheck_interval = 1s

// When a turn may next be able to start, or none if that has to wait for one to finish.
pub fn Schedule.next_due(self, now: Duration) -> Duration? {
  recheck = @lines.first(:slowed).map(((due, _)) => max(due, now + recheck_interval))
  earlier(@first_in_line(now)?.1.0, recheck)
}

// The lane whose turn it is now, and the tier that it's due in.
fn Schedule.next_lane(self, now: Duration) -> (Tier, LaneId)? {
  claim if result is some((tier, lane_id)) {
    @lanes.get(lane_id) is some(lane) and lane.due(tier) is some(due) and due <= now
  }

  claim every lane in @lanes {
    if lane.due(:healthy) is some(due) and due <= now { result is not none }
  }

  prove every lane_id, lane in @lanes {
    if lane.due(:healthy) is some(due) { @lines.has(:healthy, (due, lane_id)) }
  }

  (tier, (due, first)) = try @first_in_line(now)
  if due > now { return none }
  (tier, if tier is :healthy { @overtaker(now) else first } else { first })
}

fn Schedule.first_in_line(self, now: Duration) -> (Tier, Place)? {
  claim if result is some((tier, place)) { @lines.has(tier, place) }
  claim every place: Place {
    if @lines.has(:healthy, place) { result is some((_, first)) and first.0 <= place.0 }
  }

  // The last tier wins a tie, or a busy domain would never get to its messages that were cut off.
  Tier.all.reversed()
    .filter_map(tier => {
      place = try @lines.first(tier)
      if @may_start(tier, now) { (tier, place) } else { none }
    })
    .min_by(((_, place)) => place)
}

fn Schedule.may_start(self, tier: Tier, now: Duration) -> Bool {
  if tier is :healthy { return true }

  // If the share is all held by quiet conversations, a domain that answers gets one beyond it.
  has_share = @calls.count((_, call) => call.tier is not :healthy) < @slow_share()
    or (tier is :slowed and @calls.all((_, call) => call.tier is :healthy or call.is_quiet(now)))
  if not has_share { return false }

  // Room that was made for one tier mustn't go to a later one.
  is_any_ahead =
    Tier.all[..Int(tier)].any(ahead => { @lines.first(ahead) is some((due, _)) and due <= now })

  not is_any_ahead or @laggards(now) < @slow_share()
}

// A quiet or slowed domain may stall for minutes, so the other half is kept for the rest.
fn Schedule.slow_share(self) -> Int { max(@limits.conversations / 2, 1) }

// Counts the conversations that are quiet or belong to a slowed domain, and aren't on their way
// out.
fn Schedule.laggards(self, now: Duration) -> Int {
  @calls.count((_, call) => {
    not call.is_cut_off and (call.is_quiet(now) or @lanes[call.lane_id].pace.is_slowed())
  })
}

// If domains only took turns, slow servers would hold nearly every conversation. So the fastest
// lane that's ready goes to the front of the healthy line while slower ones hold the greater part.
fn Schedule.overtaker(self, now: Duration) -> LaneId? {
  claim if result is some(lane_id) {
    @lanes.get(lane_id) is some(lane) and lane.due(:healthy) is some(due) and due <= now
  }

  lane_id = try @lines.fastest_due(now)
  if @is_outnumbered(@lanes[lane_id].speed, now) { lane_id } else { none }
}

// Laggards don't count as slower, or they could use up the part that's kept for slow servers.
fn Schedule.is_outnumbered(self, speed: Speed, now: Duration) -> Bool {
  speeds = @calls.filter_map((_, call) => {
    if call.tier is :healthy and not call.is_quiet(now) { @lanes[call.lane_id].speed } else { none }
  })

  speeds.count(other => Int(other) > Int(speed)) * 2 > speeds.size
}
