// Releasing a customer, which is the only way that a message which may have been accepted is sent
// again.
import io
import ./address { Address, CustomerKey }
import ./aliases { Aliases }
import ./job { Job, Unusable }
import ./journal { CustomerHistory, Entry }

// Returns how many customers were released.
pub fn by_hand(job: Job, addresses: [Text]) -> Int {
  // It takes only addresses that were named, under any of their names, and that the journal has as
  // uncertain or refused.
  claim before journal.append(_, _, entry) {
    entry.standing is :unsent
      and (any text in addresses {
        Address.read(text, job.aliases)?.customer_key == entry.address.customer(job.aliases)
      })
      and last journal.recover returned recovered
      and can_release(recovered.history.get(entry.address))
  }

  claim before journal.recover(_, _, _) { Job.lock returned _ }

  _lock = job.lock()
  journal.Parsed { history, whole_size, .. } =
    journal.recover(job.journal_path(), job.read_ledger(), job.aliases)
  keys = keys_to_release(journal.merge(copy history, job.aliases), addresses, job.aliases)
  io.remove(job.ledger_path())

  var size = whole_size
  for address, last in history {
    // A customer may have been tried under several names, and any of those would hold them back.
    if last.standing is not :in_doubt | :refused { continue }
    if not keys.has(address.customer(job.aliases)) { continue }

    entry = Entry {
      address,
      standing: :unsent,
      detail: "released by hand",
      at: Clock.now(),
      was_dropped: false,
    }

    size = journal.append(job.journal_path(), size, entry)
  }

  keys.size
}

spec fn can_release(last: Entry?) -> Bool {
  last is some(entry) and (entry.standing == :in_doubt or entry.standing == :refused)
}

// Returns the customers' keys, and fails unless every one of them can be released.
fn keys_to_release(
  merged: CustomerHistory,
  addresses: [Text],
  aliases: Aliases,
) -> Set<CustomerKey> {
  claim succeeds == every text in addresses {
    Address.read(text, aliases) is some(address) and can_release(merged.get(address.customer_key))
  }

  claim if succeeds {
    every key in result {
      any text in addresses { Address.read(text, aliases)?.customer_key == key }
    }
  }

  var keys = Set<CustomerKey>()
  for text in addresses {
    address = Address.read(text, aliases) else fail Unusable { message: "{text} isn't an address" }
    if merged.get(address.customer_key)?.standing is not some(:in_doubt | :refused) {
      fail Unusable { message: "{text} isn't uncertain or refused, so nobody was released" }
    }

    keys.add(address.customer_key)
  }

  keys
}
