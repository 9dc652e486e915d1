// Where each customer stands right now. This takes no lock and writes nothing, so it works during a
// run.
import ./job { Job }
import ./journal { AddressHistory }
import ./ledger

pub fn current_ledger(job: Job) -> List<ledger.Row> {
  history = journal.merge(read_history_unlocked(job), job.aliases)
  is_over = job.time_left() <= 0s
  ledger.rows(job.customers, job.notice, job.read_opt_outs(), history, is_over)
}

// Without the lock, another command may remove the ledger and add to the journal between the two
// reads. So they only disagree if the ledger is still the same afterward.
fn read_history_unlocked(job: Job) -> AddressHistory {
  listed = job.read_ledger()
  journal.read(job.journal_path(), listed, job.aliases) catch journal.Mismatched(e) {
    if job.read_ledger() == listed { fail e }
    journal.read(job.journal_path(), [], job.aliases)
  }
}
