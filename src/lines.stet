// The lines in which lanes wait for a turn, each in the order that its lanes come due.
import sorted { SortedMap }

// A lane's position in the schedule's list of them.
pub type LaneId = Int

// Which line a message waits in. Room is made for the first two. Turns from the last aren't cut
// off, so a slow server or mailbox still gets its mail.
pub type Tier =
  | healthy
  | slowed  // its domain has pushed back, but answers promptly
  | spared  // it was cut off, or its domain is slowed and went quiet in its last conversation

// How long a domain's last conversation took. It's rough, so that similar domains just take turns.
pub type Speed = fastest | fast | slow | slowest

pub table speed_of(milliseconds: Int) -> Speed {
  ..200      => :fastest
  200..1000  => :fast
  1000..5000 => :slow
  else       => :slowest
}

// All that decides a lane's places: when it can take a turn in each tier, and how fast it is.
pub data Readiness {
  healthy: Duration? = none,
  slowed: Duration? = none,
  spared: Duration? = none,
  speed: Speed = :slowest,
}

pub fn Readiness.due(self, tier: Tier) -> Duration? {
  match tier {
    :healthy => @healthy
    :slowed => @slowed
    :spared => @spared
  }
}

// When a lane can take a turn, and which lane it is.
pub type Place = (Duration, LaneId)

type Line = SortedMap<Place, ()>

pub type Lines {
  pub readonly readiness: List<Readiness>,  // by lane
  by_tier: List<Line>,

  // The lanes of the healthy line again. The slowest can't overtake, so they have no line.
  by_speed: List<Line>,
}
  claim are_lines(@by_tier)

  // The lines hold just the places that the lanes were last given.
  claim every tier: Tier, place: Place {
    @has(tier, place) == (@readiness.get(place.1) is some(lane) and lane.due(tier) == place.0)
  }

pub spec fn Lines.has(self, tier: Tier, place: Place) -> Bool { is_in_line(@by_tier, tier, place) }

spec fn are_lines(lines: [Line]) -> Bool {
  lines.size == 3 and every line in lines { line.is_valid() }
}

spec fn is_in_line(lines: [Line], tier: Tier, place: Place) -> Bool {
  lines.get(Int(tier)) is some(line) and line.has(place)
}

pub fn Lines.new(lanes: [Readiness]) -> Lines {
  claim result.readiness == lanes

  var lines = Lines {
    readiness: List.filled(lanes.size, Readiness {}),
    by_tier: List.filled_by(Tier.all.size, _ => Line.new()),
    by_speed: List.filled_by(Int(Speed.slowest), _ => Line.new()),
  }

  for lane_id, readiness in lanes { lines.update(lane_id, readiness) }
  lines
}

// Takes the lane out of the places that it had, and gives it those that it has now.
pub fn Lines.update(edit self, lane_id: LaneId, new: Readiness) {
  claim @readiness.size == old @readiness.size and every other, readiness in @readiness {
    readiness == if other == lane_id { new } else { (old @readiness)[other] }
  }

  leave(edit @by_tier, edit @by_speed, lane_id, @readiness[lane_id])
  join(edit @by_tier, edit @by_speed, lane_id, new)
  @readiness[lane_id] = new
}

fn leave(edit by_tier: List<Line>, edit by_speed: List<Line>, lane_id: LaneId, lane: Readiness) {
  proved require are_lines(by_tier)
  claim are_lines(by_tier)
  claim every tier: Tier, place: Place {
    is_in_line(by_tier, tier, place)
      == (is_in_line(old by_tier, tier, place)
        and not (place.1 == lane_id and lane.due(tier) == place.0))
  }

  for tier in Tier.all {
    if lane.due(tier) is some(due) { _ = by_tier[Int(tier)].remove((due, lane_id)) }
  }

  if lane.speed is not :slowest and lane.healthy is some(due) {
    _ = by_speed[Int(lane.speed)].remove((due, lane_id))
  }
}

fn join(edit by_tier: List<Line>, edit by_speed: List<Line>, lane_id: LaneId, lane: Readiness) {
  proved require are_lines(by_tier)
  claim are_lines(by_tier)
  claim every tier: Tier, place: Place {
    is_in_line(by_tier, tier, place)
      == (is_in_line(old by_tier, tier, place)
        or (place.1 == lane_id and lane.due(tier) == place.0))
  }

  for tier in Tier.all {
    if lane.due(tier) is some(due) { _ = by_tier[Int(tier)].put((due, lane_id), ()) }
  }

  if lane.speed is not :slowest and lane.healthy is some(due) {
    _ = by_speed[Int(lane.speed)].put((due, lane_id), ())
  }
}

pub fn Lines.are_empty(self) -> Bool {
  claim every tier: Tier, place: Place {
    if result { not @has(tier, place) }
  }

  @by_tier.all(line => line.is_empty())
}

pub fn Lines.first(self, tier: Tier) -> Place? {
  claim if result is some(first) { @has(tier, first) }
  claim every place: Place {
    if @has(tier, place) { result is some(first) and first.0 <= place.0 }
  }

  @by_tier[Int(tier)].first()?.key
}

// The lanes at the front of this line that are due, up to `count` of them.
pub fn Lines.due_lanes(self, tier: Tier, count: Int, now: Duration) -> List<LaneId> {
  claim every lane_id in result {
    @readiness.get(lane_id)?.due(tier) is some(due) and due <= now
  }

  var found = List<LaneId>()
  for entry in @by_tier[Int(tier)].iter() {
    (due, lane_id) = entry.key
    if due > now or found.size == count { break }
    found.push(lane_id)
  }

  found
}

// The first of the fastest lanes that are due in the healthy line, leaving out the slowest.
pub fn Lines.fastest_due(self, now: Duration) -> LaneId? {
  claim if result is some(lane_id) { @readiness.get(lane_id)?.healthy is some(due) and due <= now }

  for line in @by_speed {
    (_, lane_id) = line.first()?.key else continue
    due = @readiness[lane_id].healthy else panic("a lane that's ranked by speed is healthy")
    if due <= now { return lane_id }
  }

  none
}

test "a lane keeps only its latest places" {
  var lines = Lines.new([Readiness { healthy: 2s }, Readiness { healthy: 1s, spared: 3s }])
  expect lines.first(:healthy) == (1s, 1) and lines.due_lanes(:healthy, 2, 2s) == [1, 0]

  lines.update(1, Readiness { slowed: 4s })
  expect Tier.all.map(tier => lines.first(tier)) == [some((2s, 0)), some((4s, 1)), none]

  for lane_id in 0..2 { lines.update(lane_id, Readiness {}) }
  expect lines.are_empty()
}

test "the fastest lane is found among those that are due" {
  var lines = Lines.new([
    Readiness { healthy: 0s, speed: :slowest },
    Readiness { healthy: 1s, speed: :slow },
    Readiness { healthy: 2s, speed: :fastest },
  ])
  expect [0s, 1s, 2s].map(now => lines.fastest_due(now)) == [none, some(1), some(2)]

  lines.update(2, Readiness { slowed: 2s, speed: :fastest })
  expect lines.fastest_due(2s) == 1
}
