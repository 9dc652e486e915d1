// The rules about making room, checked against a plain record of each domain and conversation.
import ./pace { Feedback, Pace }
import ./past { Answer }
import ./schedule { Limits, Schedule, Turn }

const domain_count = 4

type Conversations = Int where 1 <= it <= 6
type Seconds = Int where 1 <= it <= 7
type Which = Int where 0 <= it < 6

type Event = pause(Seconds) | reply(Which) | hand_over(Which) | end(Which, Feedback)

data Talk {
  turn: Turn,
  domain: Int,
  waiting_since: Duration?,
  began_slowed: Bool,
  retried_at: Duration?,
}

data Domain { pace: Pace = Pace {}, rests_until: Duration = 0s }

type World {
  schedule: Schedule,
  conversations: Int,
  now: Duration = 0s,
  talks: List<Talk> = [],
  domains: List<Domain> = List.filled(domain_count, Domain {}),
  tried: Set<Int> = Set(),
  was_last_cut_off: Set<Int> = Set(),
}

fn World.is_quiet(self, talk: Talk) -> Bool {
  talk.waiting_since is some(since) and @now - since >= 5s
}

fn World.is_slowed(self, domain: Int) -> Bool { @domains[domain].pace.gap > 0s }

// Every domain has more messages than a story can use.
fn World.is_ready(self, domain: Int) -> Bool {
  @domains[domain].rests_until <= @now
    and @talks.count(talk => talk.domain == domain) < @domains[domain].pace.window
}

// Or it's kept only by retries that have had five seconds, and needn't wait for those.
fn World.may_go(self, domain: Int) -> Bool {
  talks = @talks.filter(talk => talk.domain == domain)
  @is_ready(domain)
    or (@domains[domain].rests_until <= @now
      and talks.size < 3
      and talks.count(talk => talk.retried_at is none) < @domains[domain].pace.window
      and talks.filter_map(talk => talk.retried_at).all(at => @now - at >= 5s))
}

fn World.fill(edit self) {
  while @talks.size < @conversations and @schedule.start(@now) is some(turn) {
    domain = turn.customer % domain_count
    expect @may_go(domain)
    retried_at = if @tried.add(turn.customer) { none } else { @now }
    began_slowed = @is_slowed(domain) or @was_last_cut_off.has(turn.customer)
    @schedule.begin_wait(turn, @now)
    @talks.push(Talk { turn, domain, waiting_since: @now, began_slowed, retried_at })
  }
}

fn World.end(edit self, position: Int, feedback: Feedback) {
  talk = @talks.remove(position)
  if @schedule.end_wait(talk.turn, @now) {
    @was_last_cut_off.add(talk.turn.customer)
  } else {
    @was_last_cut_off.swap_remove(talk.turn.customer)
  }

  will_retry = feedback is :mild_pushback | :hard_pushback
  @schedule.finish(talk.turn, Answer { feedback, will_retry, was_named: false }, @now)
  edit domain = @domains[talk.domain]
  domain.pace = domain.pace.after(feedback, 3)
  domain.rests_until = max(domain.rests_until, @now + domain.pace.gap)
}

// Returns false if nothing was cut off.
fn World.make_room(edit self) -> Bool {
  customers = @schedule.make_room(@now)
  for talk in @talks.filter(talk => customers.has(talk.turn.customer)) {
    expect @is_quiet(talk) and not @was_last_cut_off.has(talk.turn.customer)
    expect @talks.size == @conversations
    expect List.filled_by(domain_count, other => other != talk.domain and @may_go(other)).has(true)
  }

  for customer in customers {
    position = @talks.find_where(talk => talk.turn.customer == customer) else panic("it's open")
    @end(position, :hard_pushback)
  }

  not customers.is_empty()
}

fn World.expect_fair_to(self, waiting: Int) {
  half = max(@conversations / 2, 1)
  quiet = @talks.filter(talk => talk.domain != waiting and @is_quiet(talk))
  expect @talks.size == @conversations and quiet.size <= half

  // A slowed domain's conversation can't be ended until it's quiet, so only those may be too many.
  held = @talks.count(talk => @is_quiet(talk) or @is_slowed(talk.domain))
  expect held <= half or quiet.all(talk => talk.began_slowed)
}

fn World.play(edit self, event: Event) {
  match event {
    :pause(seconds) => @now += 1s * seconds
    :end(which, feedback) => if which < @talks.size { @end(which, feedback) }
    :reply(which) | :hand_over(which) => if which < @talks.size {
      edit talk = @talks[which]
      expect not @schedule.end_wait(talk.turn, @now)
      talk.waiting_since = if event is :reply(_) { @now } else { none }
      if event is :reply(_) { @schedule.begin_wait(talk.turn, @now) }
    }
  }
}

test "whatever the servers do, room is made when it's owed, and only then" (
  story: List<Event>,
  conversations: Conversations,
) {
  count = (story.size + 1) * conversations * domain_count * 2
  messages = List.filled_by(count, customer => (customer, "{customer % domain_count}"))
  schedule = Schedule.new(messages, Limits { conversations, per_domain: 3 }, Map())
  var world = World { schedule, conversations }
  for event in story {
    world.play(event)
    world.fill()
    while world.make_room() { world.fill() }

    for domain in 0..domain_count {
      if world.is_ready(domain) and not world.is_slowed(domain) { world.expect_fair_to(domain) }
    }
  }
}
