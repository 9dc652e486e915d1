// The command line, what it prints, and its exit codes.
import cli
import io
import settings
import ./job { Config, Job, Unusable }
import ./journal
import ./ledger

const unusable_input: u8 = 2
const storage_failed: u8 = 3

// Sends a personalized notice, once, to a fixed list.
type Command =
  | status(job: cli.File)  // print where each address stands, and send nothing

Command is cli.Cli

fn read_job(folder: cli.File) -> Job {
  // This closure can't capture anything, so it reads the command line again.
  config = settings.load(() => match cli.given<Command>() {
    :status(named) => settings.read_json<Config>("{named.path()}/job.json")
  }) catch e {
    fail Unusable { message: "{e}" }
  }

  Job.read(folder.path(), config)
}

fn print_status(job: Job) -> u8 {
  history = journal.read(job.journal_path())
  is_over = Clock.now() >= job.config.deadline
  rows = ledger.rows(job.customers, job.notice, job.read_opt_outs(), history, is_over)
  io.write_stdout(ledger.to_csv(rows))
  io.print_error(ledger.summary(rows))
  0
}

fn run(command: Command) -> u8 {
  match command {
    :status(folder) => print_status(read_job(folder))
  }
}

fn main() -> u8 {
  command = cli.read<Command>("mailer") catch e { return cli.report(e) }
  run(command) catch failure {
    match failure {
      Unusable(e) => io.report(unusable_input, "mailer: {e.message}")
      journal.Damaged(e) => io.report(storage_failed, "mailer: out/journal: {e}")
      io.Error(e) => io.report(storage_failed, "mailer: {e}")
    }
  }
}
