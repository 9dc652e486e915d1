// A run: several conversations at once, until every message is settled or the deadline has passed.
import io
import semaphore
import tasks
import ./address { Address, AddressKey }
import ./conversation { Outcome }
import ./delivery { JournalEnd, JournalTurn }
import ./gate { Gate, GateState }
import ./job { Job }
import ./journal
import ./ledger { Row }
import ./opt_out_watch { OptOutFile, OptOutTurn }
import ./past { Past }
import ./schedule { Limits, Schedule, Turn }
import ./waits { Waits }

// The date can jump while a timer runs, so a long wait looks at the deadline this often.
const longest_wait = 1m

const opt_out_retry_delay = 5s

// How often room is looked for while every conversation is in use.
const room_check_interval = 100ms

// A task that stops looking for a turn wakes one idle task to look in its place. So if any are
// idle, one of them has seen the latest schedule, and a finished turn doesn't have to wake them
// all.
const next_to_look = tasks.Notify.new()

const filled_up = tasks.Notify.new()
const cut_off = tasks.Notify.new()

shared port Turns = Schedule {
  start,
  begin_wait,
  end_wait,
  make_room,
  finish,
  skip,
  next_due,
  is_full,
  is_finished,
}

// Tells the schedule when one turn is waiting for its server.
type TurnWaits { turn: Turn, started: MonotonicTime }

TurnWaits is Waits {
  fn begin(self) -> tasks.Notify {
    Turns.begin_wait(@turn, Clock.monotonic() - @started)
    cut_off_key(@turn.customer)
  }

  fn end(self) -> Bool {
    claim last Turns.end_wait(@turn, _) returned result

    Turns.end_wait(@turn, Clock.monotonic() - @started)
  }
}

// A key that isn't local to its core may be woken for no reason.
fn cut_off_key(customer: Int) -> tasks.Notify { cut_off.core_local().derive(customer) }

// The run was canceled before it had finished.
pub data Stopped {}

fn is_stopped() -> Bool { tasks.is_canceled() }

// Returns the closing ledger. The caller has to hold the job's lock.
pub fn run(job: Job) -> List<Row> {
  // The gate starts from what the journal and the opt-out list say.
  claim before GateState.new(history, opted_out) {
    last journal.recover returned recovered
      and last journal.merge(recovered.history, job.aliases) returned history
      and Job.read_opt_outs returned opted_out
  }

  // The schedule starts with everyone who's waiting, and with the job's limits.
  claim before Schedule.new(messages, limits, _) {
    limits.conversations == job.config.conversations
      and limits.per_domain == job.config.conversations_per_domain
      and last ledger.rows(_, _, _, _, is_over) returned rows
      and not is_over
      and lists_the_waiting(messages, rows)
  }

  // The closing ledger covers the whole list, and goes by the journal as it is after the last turn.
  claim if succeeds {
    last ledger.rows(list, notice, opted_out, history, is_over) returned rows
      and GateState.all_opt_outs returned opted_out
      and identical(rows, result)
      and identical(list, job.customers[..])
      and notice == job.notice
      and is_over
      and last journal.read_back returned recorded
      and last journal.merge(recorded, job.aliases) returned history
  }

  claim before delivery.deliver(_, _, _) { journal.read_back never called }

  opted_out = job.read_opt_outs()
  recovered = journal.recover(job.journal_path(), job.read_ledger(), job.aliases)
  history = journal.merge(take recovered.history, job.aliases)
  io.remove(job.ledger_path())  // It would be out of date if this run didn't finish.

  opening = ledger.rows(job.customers, job.notice, opted_out, history, is_over: false)
  for row in opening {
    if row.is_held() or row.is_changed {
      io.print_error("line {row.lines[0]}: {row.address}: {row.detail()}")
    }
  }

  messages = waiting_messages(job, opening)
  config = job.config
  limits = Limits {
    conversations: config.conversations,
    per_domain: config.conversations_per_domain,
  }

  turns = Schedule.new(messages, limits, pasts_of(job, opening, recovered.drops))
  with Turns = turns,
      Gate = GateState.new(history, opted_out),
      OptOutFile = opt_out_watch.new(),
      OptOutTurn = semaphore.Semaphore.new(1),
      JournalEnd = delivery.End { size: recovered.whole_size },
      JournalTurn = semaphore.Semaphore.new(1) {
    started = Clock.monotonic()
    tasks.cancel_when(
      () => tasks.each_index(
        min(config.conversations, messages.size),
        _ => take_turns(job, started),
      ),
      () => keep_making_room(job, started),
    )

    if is_stopped() { fail Stopped {} }

    // Someone may have opted out since the last turn. If that can't be read, what's known will do.
    _ = opt_out_watch.refresh(job)

    // The ledger says only what's on the disk, which is what a later run would go by.
    recorded = journal.merge(journal.read_back(job.journal_path(), JournalEnd.get()), job.aliases)
    ledger.rows(job.customers, job.notice, Gate.all_opt_outs(), recorded, is_over: true)
  }
}

spec fn lists_the_waiting(messages: [(Int, Text)], rows: [Row]) -> Bool {
  every customer: Int {
    is_waiting = rows.get(customer)?.status == :waiting
    schedule.times_listed(messages, customer) == if is_waiting { 1 } else { 0 }
  }
}

// Returns the position and the domain of each customer who's waiting.
fn waiting_messages(job: Job, rows: [Row]) -> List<(Int, Text)> {
  claim lists_the_waiting(result, rows)

  var messages = List<(Int, Text)>()
  for position, row in rows {
    if row.status is :waiting {
      messages.push((position, Text(address_of(job, position).domain)))
    }
  }

  messages
}

// What earlier runs have learned about those who are still waiting, by position. Drops under a
// customer's other names don't count.
fn pasts_of(job: Job, rows: [Row], drops: Map<AddressKey, Int>) -> Map<Int, Past> {
  var pasts = Map<Int, Past>()
  for position, row in rows {
    if row.status is :waiting and row.last_entry is not none {
      pasts[position] = past.after_restart(drops.get(address_of(job, position).address_key) else 0)
    }
  }

  pasts
}

fn take_turns(job: Job, started: MonotonicTime) {
  claim if succeeds { last next_turn returned none }
  claim before take_turn(_, turn, _) { last Turns.start returned some(given) and given == turn }

  while next_turn(job, started) is some(turn) {
    next_to_look.wake_one()
    if Turns.is_full() { filled_up.wake_all() }
    take_turn(job, turn, started)
  }

  next_to_look.wake_one()
}

fn take_turn(job: Job, turn: Turn, started: MonotonicTime) {
  // The address and the values in the notice are one customer's, whose turn this is.
  claim before delivery.deliver(_, to, notice) {
    job.customers.get(turn.customer) is some(customer)
      and customer.address == to
      and job.notice.fill(customer.rows) == notice
  }

  // A turn has one try, and is only given back once that's over.
  claim delivery.deliver.calls.size <= 1 and Turns.finish.calls.size + Turns.skip.calls.size <= 1
  claim if succeeds { Turns.finish called or Turns.skip called }

  // Someone who isn't contacted is skipped, and has no say in their domain's pace.
  claim before Turns.skip(skipped) { skipped == turn and delivery.deliver returned none }
  claim before Turns.finish(finished, _, _) {
    finished == turn and delivery.deliver returned some(_)
  }

  // The message goes back to the schedule exactly if it surely wasn't taken, and wasn't refused.
  claim before Turns.finish(_, answer, _) {
    answer.will_retry == delivery.deliver returned some(Outcome { standing: :unsent, .. })
      and every delivery.deliver(_, _, _) returned outcome {
        if outcome is some(known) {
          answer.feedback == known.feedback and answer.was_named == known.was_named
        }
      }
  }

  to = address_of(job, turn.customer)
  notice = job.notice.fill(job.customers[turn.customer].rows) catch _ {
    panic("a held message isn't scheduled")
  }

  tried = with Waits = TurnWaits { turn, started } { delivery.deliver(job, to, notice) }
  outcome = tried else return Turns.skip(turn)
  report(to, outcome)
  Turns.finish(turn, outcome.answer(), Clock.monotonic() - started)
}

// Waits for a turn, or returns none once there will be no more.
fn next_turn(job: Job, started: MonotonicTime) -> Turn? {
  claim if result is not none { last Turns.start returned result }

  // It gives up only when nobody is left, the deadline has passed or the run is stopped.
  claim if result is none {
    last Turns.is_finished returned true
      or (last Clock.now returned now and now >= job.config.deadline)
      or is_stopped returned true
  }

  claim before Turns.start(_) {
    last opt_out_watch.refresh returned true and last Job.time_left returned left and left > 0s
  }

  while job.time_left() > 0s and not Turns.is_finished() and not is_stopped() {
    if not opt_out_watch.refresh(job) {
      _ = tasks.sleep(min(opt_out_retry_delay, job.time_left()))
      continue
    }

    now = Clock.monotonic() - started
    if Turns.start(now) is some(turn) { return turn }

    until_due = if Turns.next_due(now) is some(due) { due - now } else { longest_wait }
    _ = next_to_look.wait(min(min(until_due, job.time_left()), longest_wait))
  }

  none
}

// Runs until it's canceled. The tasks that take turns can't do this, since they're all busy when
// it's needed.
fn keep_making_room(job: Job, started: MonotonicTime) {
  while filled_up.wait_until(() => Turns.is_full()) and tasks.sleep(room_check_interval) is :woke {
    // Room is no use to anyone after the deadline, or while sending is paused.
    if job.time_left() <= 0s or not opt_out_watch.refresh(job) {
      _ = tasks.sleep(opt_out_retry_delay)
      continue
    }

    for customer in Turns.make_room(Clock.monotonic() - started) {
      cut_off_key(customer).wake_all()
    }
  }
}

fn address_of(job: Job, customer: Int) -> read Address {
  job.customers[customer].address else panic("a row with no address isn't scheduled")
}

fn report(to: Address, outcome: Outcome) {
  news = match outcome.standing {
    :accepted => return
    :unsent => "not sent yet"
    :refused => "refused"
    :in_doubt => "uncertain"
  }

  io.print_error("{to.envelope.as_str()}: {news}: {outcome.detail}")
}
