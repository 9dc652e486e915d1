// Who may be contacted right now. Every conversation has to get through here first, so a slip in
// the schedule can't mail anyone twice, or mail someone who has opted out.
import ./address { CustomerKey }
import ./journal { CustomerHistory }

pub shared port Gate = GateState { admit, reopen, add_opt_outs, has_opted_out, all_opt_outs }

pub type GateState {
  // Those whose message is settled, in doubt, or being sent now.
  pub readonly taken: Set<CustomerKey>,
  pub readonly opted_out: Set<CustomerKey>,
}
  claim every method {
    every key in (old self).opted_out { @opted_out.has(key) }
  }
  claim every method except [reopen] {
    every key in (old self).taken { @taken.has(key) }
  }

pub fn GateState.new(history: CustomerHistory, take opted_out: Set<CustomerKey>) -> GateState {
  claim every key, entry in history {
    if entry.standing is not :unsent { result.taken.has(key) }
  }

  claim result.opted_out == old opted_out

  var taken = Set<CustomerKey>()
  for key, entry in history {
    if entry.standing is not :unsent { taken.add(key) }
  }

  GateState { taken, opted_out }
}

// If this returns true, it won't for that customer again until `reopen` is called.
pub fn GateState.admit(edit self, key: CustomerKey) -> Bool {
  claim result == (not (old @opted_out).has(key) and not (old @taken).has(key))
  claim if result { @taken.has(key) }

  not @opted_out.has(key) and @taken.add(key)
}

// This is only for a customer whose conversation surely left no message behind.
pub fn GateState.reopen(edit self, key: CustomerKey) {
  claim every other: CustomerKey {
    @taken.has(other) == (other != key and (old @taken).has(other))
  }

  @taken.swap_remove(key)
}

// Nobody is taken off during a run, since a file that's being rewritten may be read half empty.
pub fn GateState.add_opt_outs(edit self, keys: Set<CustomerKey>) {
  claim every key in keys { @opted_out.has(key) }

  @opted_out.add_all(keys)
}

pub fn GateState.has_opted_out(self, key: CustomerKey) -> Bool {
  claim result == @opted_out.has(key)

  @opted_out.has(key)
}

pub fn GateState.all_opt_outs(self) -> Set<CustomerKey> { @opted_out }

test "an address is admitted once, unless it's reopened" {
  ann = CustomerKey("ann@a.example")
  var gate = GateState.new(Map(), Set())
  expect gate.admit(ann) and not gate.admit(ann)
  gate.reopen(ann)
  expect gate.admit(ann)
}

test "only an unsent message is admitted after a restart" {
  (ann, mailed) = (CustomerKey("ann@a.example"), address.AddressKey("ann@a.example"))
  standing = each(journal.Standing.all)
  entry = journal.Entry { address: mailed, standing, detail: "", at: Moment.epoch() }
  var gate = GateState.new(Map.of_pairs([(ann, entry)]), Set())
  expect gate.admit(ann) == (standing == :unsent)
}
