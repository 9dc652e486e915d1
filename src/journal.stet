// The journal, which is all that one run tells the next. After a heading, each line is a checksum
// and an entry in JSON. An address's last entry says where it stands.
import crc
import io
import json { Json }
import ./address { AddressKey, CustomerKey }
import ./aliases { Aliases }

const heading = "mailer journal 1\n"

pub type Standing =
  | unsent    // no server has the message, so it's safe to send
  | in_doubt  // a server may have accepted it
  | accepted
  | refused

pub data Entry {
  address: AddressKey,
  standing: Standing,
  detail: Text,
  at: Moment,

  // Earlier versions didn't record these.
  fingerprint: u64? = none,   // of the notice that was tried
  was_dropped: Bool? = none,  // by `Answer.is_recorded_as_drop`
}

Entry is Json { is_saved = true }

// An earlier version didn't say whether a failure was a drop, so any of its failures may have been.
fn Entry.counts_as_drop(self) -> Bool { @standing is :unsent and @was_dropped != false }

// The last entry of each address.
pub type AddressHistory = Map<AddressKey, Entry>

// The entry that counts for each customer, as `merge` chooses it.
pub type CustomerHistory = Map<CustomerKey, Entry>

pub data Parsed {
  history: AddressHistory,
  whole_size: Size,  // where the next entry goes
  // how many of each address's tries were dropped, or may have been
  drops: Map<AddressKey, Int> = Map(),
}

pub data Damaged { line: Int }

Damaged is Shown {
  fn text(self) -> LogLine {
    "line {@line} is damaged, so it's unknown who has had the notice"
  }
}

// An address that the last ledger lists as accepted, refused or uncertain.
pub data Listed { written: Text, address: AddressKey, standing: Standing }

// The journal isn't the one that the ledger was made from, as when a backup has been restored.
// It looks the same if the ledger relied on an alias that has gone.
pub data Mismatched { example: Text }

Mismatched is Shown {
  fn text(self) -> LogLine {
    remedy: LogLine = "Put back the newest journal, and any alias that was taken out of job.json"
    "it disagrees with out/ledger.csv about {@example}. {remedy}"
  }
}

// A row may show another name than the one that was mailed. But a name that has a row of its own
// wasn't merged when the ledger was made, so it can't account for a second.
spec fn agrees(history: AddressHistory, ledger: [Listed], aliases: Aliases) -> Bool {
  every row in ledger {
    history.get(row.address)?.standing == row.standing or any key, entry in history {
      entry.standing == row.standing
        and key.customer(aliases) == row.address.customer(aliases)
        and every other in ledger { other.address != key }
    }
  }
}

// Reads the journal without changing it, which is safe while another run adds to it.
pub fn read(path: Path, ledger: [Listed], aliases: Aliases) -> AddressHistory {
  claim if succeeds { agrees(result, ledger, aliases) }

  history = parse(contents_of(path)).history
  compare(history, ledger, aliases)
  history
}

// Reads a journal that this run has left at `size`, and fails if any of it has been lost.
pub fn read_back(path: Path, size: Size) -> AddressHistory {
  Parsed { history, whole_size, .. } = parse(io.read(path))
  if whole_size != size { fail io.error(path, :changed) }
  history
}

// Reads the journal, and readies it for `append`. The caller has to keep other writers out.
pub fn recover(path: Path, ledger: [Listed], aliases: Aliases) -> Parsed {
  claim if succeeds { agrees(result.history, ledger, aliases) }
  claim before io.save(_, _) { compare returned _ }

  contents = contents_of(path)
  parsed = parse(contents)
  compare(parsed.history, ledger, aliases)

  // Saving it afresh drops a torn end, and makes all that was read durable before it's acted on.
  io.save(path, contents[..parsed.whole_size])
  parsed
}

// Adds to a journal that this run has left at `size`. Returns its new size, and only once the entry
// would outlast a power cut.
pub fn append(path: Path, size: Size, entry: Entry) -> Size {
  claim if succeeds { io.Appender.add returned _ }
  claim if succeeds {
    after io.Appender.add(_, _) returned _ { io.Appender.sync returned _ }
  }

  var log = io.open_appender(path)

  // The journal has been removed or replaced, or a failed write left part of a line.
  if log.size != size { fail io.error(path, :changed) }

  log.add(line_for(entry, log.size))
  log.sync()
  log.size
}

// Gives each customer one entry, whichever of their names were mailed.
pub fn merge(take history: AddressHistory, aliases: Aliases) -> CustomerHistory {
  // Nothing that may have arrived is hidden, and nothing settled is taken for unsent.
  claim every key, entry in old history {
    result.get(key.customer(aliases)) is some(chosen) and match entry.standing {
      :accepted => chosen.standing is :accepted
      :in_doubt => chosen.standing is :accepted | :in_doubt
      :refused => chosen.standing is not :unsent
      :unsent => true
    }
  }

  // Nobody is given someone else's entry.
  claim every customer, chosen in result {
    any key, entry in old history { key.customer(aliases) == customer and entry == chosen }
  }

  var merged = CustomerHistory()
  merged.reserve(history.size)
  for key, entry in take history {
    customer = key.customer(aliases)
    if merged.get(customer) is some(other) and other.outranks(entry) { continue }
    merged[customer] = entry
  }

  merged
}

fn Entry.outranks(self, other: Entry) -> Bool {
  (rank_of(@standing), @at) > (rank_of(other.standing), other.at)
}

// What became of one name's message mustn't hide that another's may have arrived.
table rank_of(standing: Standing) -> Int {
  :unsent   => 0
  :refused  => 1
  :in_doubt => 2
  :accepted => 3
}

fn compare(history: AddressHistory, ledger: [Listed], aliases: Aliases) {
  claim succeeds == agrees(history, ledger, aliases)

  unmatched = ledger.filter(row => history.get(row.address)?.standing != row.standing)
  if unmatched.is_empty() { return }

  listed = Set.of(ledger.map(row => row.address))
  var unlisted = Set<(CustomerKey, Standing)>()
  for key, entry in history {
    if not listed.has(key) { unlisted.add((key.customer(aliases), entry.standing)) }
  }

  prove every pair in unlisted {
    any key, entry in history {
      pair == (key.customer(aliases), entry.standing) and not listed.has(key)
    }
  }

  prove every key, entry in history {
    listed.has(key) or unlisted.has((key.customer(aliases), entry.standing))
  }

  prove every row in ledger { listed.has(row.address) }
  prove every key in listed {
    any row in ledger { row.address == key }
  }

  for row in unmatched {
    if not unlisted.has((row.address.customer(aliases), row.standing)) {
      fail Mismatched { example: row.written }
    }
  }
}

fn contents_of(path: Path) -> List<u8> {
  io.read(path) catch io.Error { reason: :missing, .. } { copy heading.bytes }
}

fn parse(contents: [u8]) -> Parsed {
  if not contents.starts_with(heading) { fail Damaged { line: 1 } }

  var history = AddressHistory(), drops = Map<AddressKey, Int>()
  var offset: Size = heading.size, number = 2
  while not is_torn_end(contents[offset..]) {
    (line, _) = contents[offset..].cut('\n')
    entry = entry_in(line, offset) else fail Damaged { line: number }
    if entry.counts_as_drop() { drops.increment(entry.address) }
    history[entry.address] = entry
    offset += line.size + 1
    number += 1
  }

  Parsed { history, whole_size: offset, drops }
}

// Each line is synced before the next is written, so a crash can only cut the last one short, or
// leave zeros in it. Its `append` never returned, so nothing was sent on the strength of it.
fn is_torn_end(rest: [u8]) -> Bool {
  (line, after) = rest.cut('\n')
  (after else return true).is_empty() and line.has(0)
}

fn line_for(entry: Entry, offset: Int) -> Text {
  encoded = json.encode(entry)
  "{checksum(encoded, offset)} {encoded}\n"
}

fn entry_in(line: [u8], offset: Int) -> Entry? {
  (sum, some(encoded)) = line.cut(' ') else return none
  if sum != checksum(encoded, offset).bytes { return none }
  json.try_decode<Entry>(try encoded.utf8())
}

// This covers the line's place too, so that a line that was removed or moved is noticed.
fn checksum(encoded: [u8], offset: Int) -> Text {
  Int(crc.crc32c(crc.crc32c(0, "{offset} "), encoded)).hex(8)
}
