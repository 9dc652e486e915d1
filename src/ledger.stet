// What has become of each address, and why.
import csv
import ./address { Address, CustomerKey, address_key_for }
import ./customers { Customer }
import ./journal { CustomerHistory, Listed, Standing }
import ./template { Hold, Template }

pub type Status =
  | accepted
  | refused
  | suppressed
  | expired
  | uncertain
  | waiting  // only while the job is unfinished

// Why a customer mustn't be mailed.
pub type Obstacle = invalid_address | opted_out | held(Hold)

pub data Row {
  address: Text,
  status: Status,
  obstacle: Obstacle?,  // only if it's suppressed
  is_changed: Bool,     // it may have arrived, and isn't what would be sent now
  last_entry: journal.Entry?,
  lines: List<Int>,
}

// What has happened to a message outranks what would stop it now, so someone who opts out after
// their notice went is still listed as accepted.
pub table status_of(standing: Standing, has_obstacle: Bool, is_over: Bool) -> Status {
  :accepted | _     | _     => :accepted
  :refused  | _     | _     => :refused
  :in_doubt | _     | _     => :uncertain
  :unsent   | true  | _     => :suppressed
  :unsent   | false | true  => :expired
  :unsent   | false | false => :waiting
}

fn obstacle_for(customer: Customer, notice: Template, opted_out: Set<CustomerKey>) -> Obstacle? {
  claim (result is not none) == is_barred(customer, notice, opted_out)
  claim (result is some(:opted_out))
    == (customer.address is some(address) and opted_out.has(address.customer_key))

  address = customer.address else return :invalid_address
  if opted_out.has(address.customer_key) { return :opted_out }
  :held(try notice.hold_for(customer.rows))
}

// Opting out isn't a change, and doesn't hide one.
fn has_changed(customer: Customer, notice: Template, entry: journal.Entry) -> Bool {
  if entry.standing is :unsent | :refused { return false }
  sent = entry.fingerprint else return false
  if customer.address is none { return true }
  current = notice.fill(customer.rows) catch _ { return true }
  current.fingerprint() != sent
}

// The journal says which notice may have arrived, and the customer's rows no longer make that one.
spec fn is_out_of_date(customer: Customer, notice: Template, history: CustomerHistory) -> Bool {
  key = customer.key else return false
  entry = history.get(key) else return false
  sent = entry.fingerprint else return false
  entry.standing is :accepted | :in_doubt
    and not (customer.address is not none
      and notice.fill(customer.rows) returns current
      and current.fingerprint() == sent)
}

spec fn stands(customer: Customer, history: CustomerHistory, standing: Standing) -> Bool {
  customer.key is some(key) and history.get(key) is some(entry) and entry.standing == standing
}

// The row is this customer's, and neither hides nor invents a message that may have arrived.
spec fn is_true_of(row: Row, customer: Customer, history: CustomerHistory) -> Bool {
  row.address == customer.written
    and (row.status is :accepted) == stands(customer, history, :accepted)
    and (row.status is :uncertain) == stands(customer, history, :in_doubt)
    and (row.status is :refused) == stands(customer, history, :refused)
}

// There's no valid address, or they've opted out, or their rows don't make a notice.
spec fn is_barred(customer: Customer, notice: Template, opted_out: Set<CustomerKey>) -> Bool {
  address = customer.address else return true
  opted_out.has(address.customer_key) or not notice.is_filled_by(customer.rows)
}

spec fn is_unsent(customer: Customer, history: CustomerHistory) -> Bool {
  not stands(customer, history, :accepted)
    and not stands(customer, history, :in_doubt)
    and not stands(customer, history, :refused)
}

pub fn rows(
  list: [Customer],
  notice: Template,
  opted_out: Set<CustomerKey>,
  history: CustomerHistory,
  is_over: Bool,
) -> List<Row> {
  claim result.size == list.size
  claim every at in 0..list.size { is_true_of(result[at], list[at], history) }

  claim every at in 0..list.size {
    result[at].is_changed == is_out_of_date(list[at], notice, history)
  }

  // The rest are suppressed if they mustn't be mailed, and otherwise wait until the job is over.
  claim every at in 0..list.size {
    if is_unsent(list[at], history) {
      result[at].status
        == if is_barred(list[at], notice, opted_out) {
          :suppressed
        } else if is_over {
          :expired
        } else {
          :waiting
        }
    }
  }

  claim if is_over {
    every row in result { row.status is not :waiting }
  }

  list.map(customer => row_for(customer, notice, opted_out, history, is_over))
}

fn row_for(
  customer: Customer,
  notice: Template,
  opted_out: Set<CustomerKey>,
  history: CustomerHistory,
  is_over: Bool,
) -> Row {
  obstacle = obstacle_for(customer, notice, opted_out)
  last_entry = if customer.key is some(key) { history.get(key) } else { none }
  status = status_of(last_entry?.standing else :unsent, obstacle is not none, is_over)
  Row {
    address: customer.written,
    status,
    obstacle: if status is :suppressed { obstacle } else { none },
    is_changed: last_entry is some(entry) and has_changed(customer, notice, entry),
    last_entry,
    lines: customer.lines(),
  }
}

pub fn Row.detail(self) -> Text {
  if @is_changed { "changed since sent: {@usual_detail()}" } else { @usual_detail() }
}

fn Row.usual_detail(self) -> Text {
  match @obstacle {
    some(:invalid_address) => "held back: not a valid address"
    some(:opted_out) => "opted out"
    some(:held(:unfilled(fields))) => "held back: no value for {fields.join(", ")}"
    some(:held(:disputed(fields))) => "held back: rows disagree on {fields.join(", ")}"
    some(:held(:blank_in_section(fields, line))) =>
      "held back: no value for {fields.join(", ")} on line {line}"
    none => @last_entry?.detail else "not tried"
  }
}

// Says whether the message is held back by a mistake in the list, which someone could mend.
pub fn Row.is_held(self) -> Bool { @obstacle is some(:invalid_address | :held(_)) }

// Says whether nobody has to do anything more about this customer.
pub fn Row.is_done(self) -> Bool {
  (@status is :accepted and not @is_changed) or @obstacle is some(:opted_out)
}

pub fn to_csv(ledger: [Row]) -> Text {
  // A server chooses the detail, so a spreadsheet mustn't run it as a formula.
  var writer = csv.Writer.for_people(',', line_ending: :lf)
  writer.write_row(["address", "status", "detail", "time", "lines"])
  for row in ledger {
    time = if row.last_entry is some(entry) { "{entry.at}" } else { "" }
    lines = row.lines.map(line => "{line}").join(" ")
    writer.write_row([row.address, row.status.name, row.detail(), time, lines])
  }

  writer.take_text()
}

// Reads back the rows that only the journal can account for. Text that isn't a ledger has none.
pub fn listed_in(text: Str) -> List<Listed> {
  cells = csv.decode<Cells>(text, ',', csv.RecordOptions { unescape_formulas: true }) catch _ {
    return []
  }

  cells.filter_map(row => {
    standing = try standing_behind(try Status.from_name(row.status))
    Listed { written: row.address, address: try address_key_for(row.address), standing }
  })
}

data Cells { address: Text, status: Text }
Cells is csv.Csv

table standing_behind(status: Status) -> Standing? {
  :accepted                           => :accepted
  :refused                            => :refused
  :uncertain                          => :in_doubt
  :suppressed or :expired or :waiting => none
}

// Counts the rows of each status that has any, as in "2 accepted, 1 refused".
pub fn summary(ledger: [Row]) -> Text {
  counts = Status.all.filter_map(status => {
    count = ledger.count(row => row.status == status)
    if count > 0 { "{count} {status.name}" } else { none }
  })

  if counts.is_empty() { "nobody is on the list" } else { counts.join(", ") }
}
