// The command line, what it prints, and its exit codes.
import cli
import io
import net
import settings
import smtp
import sockets
import ./conversation
import ./customers
import ./delivery
import ./gate { Gate }
import ./job { Busy, Config, Job, LostJournal, Unusable }
import ./journal
import ./ledger
import ./mailing
import ./release
import ./stand_in
import ./status
import ./template { Notice }

// `delivery.deliver` is the only way to call a server, or to complete a message.
claim never uses net.connect except [conversation.begin]
claim never uses smtp.Client.end_data except [conversation.Conversation.finish]
claim never uses conversation.begin except [delivery.deliver]
claim never uses conversation.Conversation.finish except [delivery.deliver]

// It's only called in a customer's turn, and only `begin` gives a server any text.
claim never uses delivery.deliver except [mailing.take_turn]
claim never uses mailing.take_turn except [mailing.take_turns]
claim never uses smtp.Client.write_data except [conversation.begin]

// Apart from that, only a person's `release` can make an address sendable again.
claim never uses Gate.reopen except [delivery.deliver]
claim never uses journal.append except [delivery.deliver, release.by_hand]

// The journal is compared with the last ledger before anything is added to it.
claim before journal.recover(_, listed, _) {
  any Job.read_ledger(_) returned found { identical(listed, found[..]) }
}

const not_everyone_told: u8 = 1
const nothing_to_preview: u8 = 1
const unusable_input: u8 = 2
const unfinished: u8 = 3

// How long a run that's told to stop may wait for the answers to messages that it has handed over.
const stop_grace = 30s

// Sends a personalized notice, once, to a fixed list.
type Command =
  | send(job: cli.File)    // send what's still to be sent, and write the closing ledger
  | status(job: cli.File)  // print where each address stands, and send nothing
  // print the notice that an address would get, and send nothing
  | preview(job: cli.File, address: Text)
  // let the next send retry uncertain or refused addresses
  | release(job: cli.File, addresses: Addresses)
  | stand_in(StandIn)  // run a mail server that delivers nothing, to try a job against

type Addresses = List<Text> where it.size > 0

data StandIn {
  listen: net.Address,         // where to listen
  rules: List<stand_in.Rule>,  // WHO:STAGE:ACTION[:TIMES], as in slow.example:recipient:defer:3
  show: Bool,                  // print each message that's kept
}

Command is cli.Cli
StandIn is cli.Cli { rules as "RULE" }

fn read_job(folder: cli.File) -> Job {
  // This closure can't capture anything, so it reads the command line again.
  config = settings.load(() => match cli.given<Command>() {
    :send(named) | :status(named) | :preview(named, _) | :release(named, _) =>
      settings.read_json<Config>("{named.path()}/job.json")
    :stand_in(_) => panic("a stand-in has no job")
  }) catch e {
    fail Unusable { message: "{e}" }
  }

  Job.read(folder.path(), config)
}

fn send(job: Job) -> u8 {
  claim before mailing.run(_) { Job.lock returned _ }

  // The last ledger is kept by a run that can't start, and is gone before it can be out of date.
  claim before io.remove(_, _) { journal.recover returned _ and Job.read_opt_outs returned _ }
  claim before delivery.deliver(_, _, _) { io.remove returned _ }

  // The ledger's file is made from all of the run's rows.
  claim before ledger.to_csv(rows) {
    any mailing.run(_) returned closing { identical(rows, closing[..]) }
  }

  claim if succeeds {
    any ledger.to_csv(_) returned text { io.save(_, text.bytes) returned _ }
  }

  _lock = job.lock()
  (rows, _) = sockets.until_signal([:int, :term, :hup], stop_grace, () => mailing.run(job))
  io.save(job.ledger_path(), ledger.to_csv(rows))
  Console.print(ledger.summary(rows))
  if rows.all(row => row.is_done()) { 0 } else { not_everyone_told }
}

fn print_status(job: Job) -> u8 {
  rows = status.current_ledger(job)
  io.write_stdout(ledger.to_csv(rows))
  io.print_error(ledger.summary(rows))
  0
}

fn preview(job: Job, address: Str) -> u8 {
  claim never uses network
  claim never uses files except [files.read]

  // It prints the notice that a turn would hand over, and only if that customer could still get
  // one.
  claim before io.write_stdout(text) {
    last customers.position_of(_, address, job.aliases) returned some(at)
      and last ledger.rows returned rows
      and rows.get(at)?.status is some(:waiting | :expired)
      and job.customers.get(at) is some(customer)
      and text == preview_text(customer.written, job.notice.fill(customer.rows)).bytes
  }

  rows = status.current_ledger(job)
  at = customers.position_of(job.customers, address, job.aliases)
    else fail Unusable { message: "{address} isn't on the list" }
  if rows[at].status is not :waiting | :expired {
    io.print_error("{rows[at].status.name}: {rows[at].detail()}")
    return nothing_to_preview
  }

  customer = job.customers[at]
  notice = job.notice.fill(customer.rows) catch _ { panic("a held message is suppressed") }
  io.write_stdout(preview_text(customer.written, notice))
  0
}

fn preview_text(to: Str, notice: Notice) -> Text {
  "To: {to}\nSubject: {notice.subject}\n\n{notice.text_as_received()}"
}

fn print_release(job: Job, addresses: [Text]) -> u8 {
  Console.print("{release.by_hand(job, addresses)} released")
  0
}

fn run_stand_in(options: StandIn) -> u8 {
  listener = net.listen(options.listen.host, options.listen.port) catch e {
    return io.report(unusable_input, "mailer: {e}")
  }

  io.print_error("listening on {options.listen}")
  stand_in.serve(listener, options.rules, event => event.print(with_message: options.show))
  0
}

fn run(command: Command) -> u8 {
  match command {
    :send(folder) => send(read_job(folder))
    :status(folder) => print_status(read_job(folder))
    :preview(folder, address) => preview(read_job(folder), address)
    :release(folder, addresses) => print_release(read_job(folder), addresses)
    :stand_in(options) => run_stand_in(options)
  }
}

fn main() -> u8 {
  command = cli.read<Command>("mailer") catch e { return cli.report(e) }
  run(command) catch failure {
    match failure {
      Unusable(e) => io.report(unusable_input, "mailer: {e.message}")
      Busy(_) => io.report(unfinished, "mailer: another run is working on this job")
      mailing.Stopped(_) => io.report(unfinished, "mailer: stopped, and safe to run again")
      LostJournal(e) => io.report(unfinished, "mailer: {e}")
      journal.Damaged(e) => io.report(unfinished, "mailer: out/journal: {e}")
      journal.Mismatched(e) => io.report(unfinished, "mailer: out/journal: {e}")
      io.Error(e) => io.report(unfinished, "mailer: {e}")
    }
  }
}
