// Each letter is one customer's domain.
fn schedule_of(domains: Str, conversations: Int = 4) -> Schedule {
  messages = List.filled_by(domains.size, customer => (customer, "{Char(domains[customer])}"))
  Schedule.new(messages, Limits { conversations, per_domain: 3 }, Map())
}

fn Schedule.expect_start(edit self, now: Duration, customer: Int) -> Turn {
  turn = @start(now) else panic("no turn is due")
  expect turn.customer == customer
  turn
}

// Answers to a try that never named its address.
fn settled_by(feedback: Feedback) -> Answer {
  Answer { feedback, will_retry: false, was_named: false }
}

fn retried_after(feedback: Feedback) -> Answer {
  Answer { ..settled_by(feedback), will_retry: true }
}

fn Answer.named(self) -> Answer { Answer { ..self, was_named: true } }

test "a domain has one conversation until it accepts a message" {
  var schedule = schedule_of("aaaa")
  first = schedule.expect_start(0s, 0)
  expect schedule.start(1s) is none

  schedule.finish(first, settled_by(:accepted), 1s)
  _ = schedule.expect_start(1s, 1)
  _ = schedule.expect_start(1s, 2)
  expect schedule.start(1s) is none
}

test "a domain that pushes back rests while another carries on" {
  var schedule = schedule_of("aabb")
  schedule.finish(schedule.expect_start(0s, 0), retried_after(:hard_pushback), 0s)
  schedule.finish(schedule.expect_start(0s, 2), settled_by(:accepted), 0s)
  schedule.finish(schedule.expect_start(0s, 3), settled_by(:accepted), 0s)
  expect schedule.start(999ms) is none and schedule.next_due(999ms) == 1s

  schedule.finish(schedule.expect_start(1s, 1), settled_by(:accepted), 1s)
  expect schedule.next_due(1s) == 2s
  schedule.finish(schedule.expect_start(2s, 0), settled_by(:accepted), 2s)
  expect schedule.is_finished()
}

test "slowed domains can't take more than half of the conversations" {
  var schedule = schedule_of("abcdd")
  for customer in 0..3 {
    schedule.finish(schedule.expect_start(0s, customer), retried_after(:hard_pushback), 0s)
  }

  healthy = schedule.expect_start(0s, 3)
  _ = schedule.expect_start(5s, 0)
  _ = schedule.expect_start(5s, 1)
  expect schedule.start(5s) is none

  schedule.finish(healthy, settled_by(:accepted), 6s)
  _ = schedule.expect_start(6s, 4)
}

test "no turn starts while every conversation is in use" {
  var schedule = schedule_of("abc", conversations: 2)
  first = schedule.expect_start(0s, 0)
  _ = schedule.expect_start(0s, 1)
  expect schedule.start(1h) is none

  schedule.finish(first, settled_by(:accepted), 1h)
  _ = schedule.expect_start(1h, 2)
}

test "retries and untried messages take turns" {
  var schedule = schedule_of("aaa")
  for hour, customer in [0, 0, 1, 0, 2, 1] {
    schedule.finish(
      schedule.expect_start(1h * hour, customer),
      retried_after(:mild_pushback),
      1h * hour,
    )
  }
}

// Starts the turn, and has it wait for its server.
fn Schedule.expect_wait(edit self, now: Duration, customer: Int) -> Turn {
  turn = @expect_start(now, customer)
  @begin_wait(turn, now)
  turn
}

test "the youngest make room, once they've waited five seconds for one reply" {
  var schedule = schedule_of("abcde")
  turns = List.filled_by(4, customer => schedule.expect_wait(0s, customer))
  expect not schedule.end_wait(turns[3], 1s)
  schedule.begin_wait(turns[3], 1s)
  expect schedule.make_room(4999ms).is_empty()
  expect schedule.make_room(5s) == [2]
  expect schedule.make_room(6s) == [3]
  expect schedule.make_room(1m).is_empty()
}

test "an older one goes first once it's overdue, which depends on the slowest reply so far" {
  (reply, feedback, now, expected) = each(
    (1s, Feedback.accepted, 9s, [3, 4]),
    (1s, Feedback.accepted, 10s, [2, 3]),
    (8s, Feedback.accepted, 15s, [3, 4]),
    (8s, Feedback.accepted, 16s, [2, 3]),
    (8s, Feedback.hard_pushback, 15s, [2, 3]),
  )
  var schedule = schedule_of("abcdef")
  first = schedule.expect_wait(0s, 0)
  _ = schedule.end_wait(first, reply)
  schedule.finish(first, settled_by(feedback), reply)
  for customer in 1..5 { _ = schedule.expect_wait(10s, customer) }
  expect schedule.make_room(10s + now) == expected
}

test "a domain's own messages don't cut off its conversations" {
  var schedule = schedule_of("aaaaa", conversations: 2)
  for customer in 0..2 {
    schedule.finish(schedule.expect_start(0s, customer), settled_by(:accepted), 0s)
  }

  for customer in 2..4 { _ = schedule.expect_wait(0s, customer) }
  expect schedule.next_due(1m) == 0s and schedule.make_room(1m).is_empty()
}

test "a message that was cut off isn't cut off again, though its domain has recovered" {
  var schedule = schedule_of("bacaaaacc", conversations: 2)
  first = schedule.expect_wait(0s, 0)
  second = schedule.expect_wait(0s, 1)
  expect schedule.make_room(5s) == [1]
  schedule.finish(second, retried_after(:hard_pushback), 5s)
  schedule.finish(first, settled_by(:accepted), 5s)

  third = schedule.expect_start(5s, 2)
  for number, at in [6s, 6500ms, 6750ms, 6875ms] {
    schedule.finish(schedule.expect_start(at, 3 + number), settled_by(:accepted), at)
  }

  expect not schedule.lanes[1].pace.is_slowed()
  _ = schedule.expect_wait(7s, 1)
  schedule.finish(third, settled_by(:accepted), 7s)
  _ = schedule.expect_wait(7s, 7)
  expect schedule.next_due(1m) == 7s and schedule.make_room(1m).is_empty()
}

test "a slowed domain that answers gets one conversation beyond a share that's all quiet" {
  var schedule = schedule_of("abcde")
  for turn in List.filled_by(3, customer => schedule.expect_wait(0s, customer)) {
    _ = schedule.end_wait(turn, 5s)
    schedule.finish(turn, retried_after(:hard_pushback), 5s)
  }

  for customer in 3..5 {
    schedule.finish(schedule.expect_start(6s, customer), retried_after(:mild_pushback), 6s)
  }

  for customer in 0..2 { _ = schedule.expect_wait(7s, customer) }
  expect schedule.start(11s) is none and schedule.next_due(11s) == 12s

  _ = schedule.expect_wait(12s, 3)
  expect schedule.start(16s) is none
}

test "nothing is cut off while a conversation is free" {
  var schedule = schedule_of("abcd")
  for customer in 0..3 { _ = schedule.expect_wait(0s, customer) }
  expect schedule.make_room(1m).is_empty()
}

test "room that's made for a healthy domain doesn't go to a silent one" {
  var schedule = schedule_of("abccc", conversations: 2)
  _ = schedule.expect_wait(0s, 0)
  second = schedule.expect_wait(0s, 1)
  expect schedule.make_room(5s) == [1]
  schedule.finish(second, retried_after(:hard_pushback), 5s)

  // The retry has been due for longer than the healthy domain's next message.
  schedule.finish(schedule.expect_start(5s, 2), settled_by(:accepted), 10s)
  _ = schedule.expect_start(10s, 3)
}

test "a message that was cut off doesn't wait for the rest of its domain's" {
  var schedule = schedule_of("bacaaaaaa", conversations: 2)
  first = schedule.expect_wait(0s, 0)
  second = schedule.expect_wait(0s, 1)
  expect schedule.make_room(5s) == [1]
  schedule.finish(second, retried_after(:hard_pushback), 5s)
  schedule.finish(first, settled_by(:accepted), 5s)
  schedule.finish(schedule.expect_start(5s, 2), settled_by(:accepted), 5s)

  for number, at in [6s, 6500ms, 6750ms, 6875ms] {
    schedule.finish(schedule.expect_start(at, 3 + number), settled_by(:accepted), at)
  }

  schedule.finish(schedule.expect_start(6875ms, 7), settled_by(:accepted), 8s)
  _ = schedule.expect_start(8s, 1)
}

test "the fastest domain overtakes only while slower ones hold the greater part" {
  var schedule = schedule_of("abcdefaaa")
  first = schedule.expect_start(0s, 0)
  slow = List.filled_by(3, at => schedule.expect_start(0s, at + 1))
  schedule.finish(first, settled_by(:accepted), 10ms)
  _ = schedule.expect_start(10ms, 6)

  for at, next in [7, 4] {
    schedule.finish(slow[at], settled_by(:accepted), 20s)
    _ = schedule.expect_start(20s, next)
  }
}

test "a fast domain's retry overtakes once it's due, and not before" {
  var schedule = schedule_of("abcde", conversations: 2)
  first = schedule.expect_start(0s, 0)
  _ = schedule.expect_start(0s, 1)
  schedule.finish(first, retried_after(:neutral), 0s)
  schedule.finish(schedule.expect_start(0s, 2), settled_by(:accepted), 2s)
  _ = schedule.expect_start(2s, 0)
}

test "a slowed domain doesn't overtake, however fast it is" {
  var schedule = schedule_of("abcda", conversations: 2)
  first = schedule.expect_start(0s, 0)
  _ = schedule.expect_start(0s, 1)
  schedule.finish(first, retried_after(:mild_pushback), 0s)
  _ = schedule.expect_start(2s, 2)
}

test "a fast domain doesn't take what silent ones leave from those that are untried" {
  var schedule = schedule_of("abcda", conversations: 3)
  first = schedule.expect_start(0s, 0)
  for customer in 1..3 { _ = schedule.expect_wait(0s, customer) }
  schedule.finish(first, settled_by(:accepted), 10ms)
  _ = schedule.expect_start(5s, 3)
}

// One domain, whose first customers were dropped in an earlier run.
fn after_drops(dropped: Int, count: Int, per_domain: Int = 3) -> Schedule {
  pasts =
    Map.of(List.filled_by(dropped, customer => customer), customer => (customer, Past.dropped))
  Schedule.new(
    List.filled_by(count, customer => (customer, "a")),
    Limits { conversations: 4, per_domain },
    pasts,
  )
}

test "a retry that fails adds no gap, and the next waits five gaps or for an acceptance" {
  var schedule = after_drops(2, 5)
  schedule.finish(schedule.expect_start(0s, 2), settled_by(:mild_pushback).named(), 0s)
  schedule.finish(schedule.expect_start(1s, 0), retried_after(:hard_pushback).named(), 1s)
  (feedback, now, next) =
    each((Feedback.neutral, 5999ms, 4), (Feedback.neutral, 6s, 1), (Feedback.accepted, 1500ms, 1))
  schedule.finish(schedule.expect_start(1s, 3), settled_by(feedback).named(), 1s)
  _ = schedule.expect_start(now, next)
}

test "a retry that isn't answered has the only conversation for five seconds" {
  var schedule = after_drops(2, 4)
  schedule.finish(schedule.expect_start(0s, 2), settled_by(:neutral).named(), 0s)
  _ = schedule.expect_wait(0s, 0)
  expect schedule.start(4999ms) is none
  _ = schedule.expect_start(5s, 3)
}

test "dropped addresses are retried one at a time until nobody likelier is left" {
  var schedule = after_drops(3, 6)
  schedule.finish(schedule.expect_start(0s, 3), settled_by(:accepted), 0s)
  _ = schedule.expect_wait(0s, 0)
  schedule.finish(schedule.expect_start(0s, 4), settled_by(:accepted), 0s)
  last = schedule.expect_start(0s, 5)
  expect schedule.start(1m) is none

  schedule.finish(last, settled_by(:accepted), 1m)
  for customer in 1..3 { _ = schedule.expect_start(1m, customer) }
}

test "a domain's last conversation goes to a dropped address only after a first try has failed" {
  var schedule = after_drops(1, 3, per_domain: 1)
  (feedback, next) = each((Feedback.accepted, 2), (Feedback.hard_pushback, 0))
  schedule.finish(schedule.expect_start(0s, 1), settled_by(feedback).named(), 0s)
  _ = schedule.expect_start(1s, next)
}

table Domain | letter: Str {
  a          | "a"
  b          | "b"
  c          | "c"
}

type Step = start | finish(which: u8, Answer) | wait(seconds: u8)

test "whatever the answers, each message is tried until it's settled, and never after" (
  domains: List<Domain>,
  steps: List<Step>,
) {
  var schedule = schedule_of(domains.map(domain => domain.letter).join(""))
  var now = 0s, turns = List<Turn>(), settled = List<Int>()
  for step in steps {
    match step {
      :wait(seconds) => now += 1s * Int(seconds)
      :start => if schedule.start(now) is some(turn) {
        expect not settled.has(turn.customer) and turns.all(t => t.customer != turn.customer)
        expect turns.count(t => domains[t.customer] == domains[turn.customer]) < 3
        turns.push(turn)
      }
      :finish(which, answer) => if not turns.is_empty() {
        turn = turns.remove(Int(which) % turns.size)
        schedule.finish(turn, answer, now)
        if not answer.will_retry { settled.push(turn.customer) }
      }
    }
  }

  while not schedule.is_finished() {
    now += 1h
    turn = turns.pop() else schedule.start(now) else panic("the schedule is stuck")
    schedule.finish(turn, settled_by(:accepted), now)
    settled.push(turn.customer)
  }

  expect settled.sorted() == List.filled_by(domains.size, customer => customer)
}

type Leavers = Int where 0 <= it <= 3

test "wherever people opt out, those behind them go as if they had never been on the list" (
  drawn: List<(Domain, Leavers)>,
  steps: List<Step>,
) {
  var all = List<(Int, Text)>(), staying = List<(Int, Text)>()
  for (domain, leavers) in Domain.all.map(domain => (domain, Leavers(0))) + drawn {
    for _ in 0..=leavers { all.push((all.size, domain.letter)) }
    staying.push((all.size - 1, domain.letter))
  }

  limits = Limits { conversations: 2, per_domain: 3 }
  var schedule = Schedule.new(all, limits, Map()), plain = Schedule.new(staying, limits, Map())
  var now = 0s, turns = List<Turn>()
  for step in steps.flat_map(step => [:start, step]) {
    match step {
      :wait(seconds) => now += 100ms * Int(seconds)
      :start => {
        var next = schedule.start(now)
        while next is some(turn) and not staying.any(message => message.0 == turn.customer) {
          schedule.skip(turn)
          next = schedule.start(now)
        }

        expect next == plain.start(now)
        if next is some(turn) { turns.push(turn) }
      }
      :finish(which, answer) => if not turns.is_empty() {
        turn = turns.remove(Int(which) % turns.size)
        schedule.finish(turn, answer, now)
        plain.finish(turn, answer, now)
      }
    }
  }
}
