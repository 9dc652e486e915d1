// Drawn lists and notices, which are edited between runs, and compared with a plain model of the
// rules for a customer's rows.
import csv
import server/scenarios { CommandResult, run_command, write_file }
import ../aliases { Aliases }
import ../customers
import ../ledger
import ../template { Template }
import ./helpers/accounts
import ./helpers/job_files { Settings, write_settings }
import ./helpers/scene { Server, messages_to, with_job }

with scenarios, Server = scene.new_diary()

// Most cells are the same, or nearly every notice would be held back.
table Cell | written: Str | value: Str {
  one      | "1"          | "1"
  spaced   | " 1 "        | "1"
  tabbed   | "1\t"        | "1"
  quoted   | "\"1\""      | "1"
  eleven   | "11"         | "11"
  letter   | "é"          | "é"
  blank    | "\u{200b}"   | ""
}

type Person = ann | bo
type Column = a | b | c

data Account { person: Person, a: Cell, b: Cell, c: Cell }
data Line { is_section: Bool, first: Column, second: Column }

type Accounts = List<Account> where it.size <= 6
type Lines = List<Line> where 1 <= it.size <= 3

data Draft { accounts: Accounts, lines: Lines, first_wins: List<Column> }

type Drafts = List<Draft> where it.size <= 3

fn Account.value(self, column: Column) -> Text {
  match column {
    :a => @a.value
    :b => @b.value
    :c => @c.value
  }
}

fn Draft.list(self) -> Text {
  rows = @accounts.map(row => {
    "{row.person.name}@a.example,{row.a.written},{row.b.written},{row.c.written}\n"
  })

  "email,a,b,c\n{rows.join("")}"
}

fn Draft.notice(self) -> Text {
  lines = @lines.map(line => {
    text = "\{\{{line.first.name}}}\{\{{line.second.name}}}\n"
    if line.is_section { "\{\{#rows}}\n{text}\{\{/rows}}\n" } else { text }
  })

  "Subject: Hi\n\n{lines.join("")}"
}

fn Draft.write(self) {
  write_file("job/recipients.csv", @list())
  write_file("job/notice.txt", @notice())
  write_settings(Settings { first_wins: @first_wins.map(column => "{column.name}") })
}

fn Draft.columns(self, is_section: Bool) -> List<Column> {
  var columns = List<Column>()
  for line in @lines.filter(line => line.is_section == is_section) {
    columns.push_unique(line.first)
    columns.push_unique(line.second)
  }

  columns
}

fn Draft.values(self, person: Person, column: Column) -> List<Text> {
  @accounts
    .filter(row => row.person == person)
    .map(row => row.value(column))
    .filter(value => value != "")
}

fn named(columns: [Column]) -> Text { columns.map(column => column.name).join(", ") }

fn Draft.reason_to_hold(self, person: Person) -> Text? {
  missing = @columns(false).filter(column => @values(person, column).is_empty())
  if not missing.is_empty() { return "no value for {named(missing)}" }

  disputed = @columns(false).filter(column => {
    Set.of(@values(person, column)).size > 1 and not @first_wins.has(column)
  })

  if not disputed.is_empty() { return "rows disagree on {named(disputed)}" }
  for at, row in @accounts {
    blank = @columns(true).filter(column => row.value(column) == "")
    if row.person == person and not blank.is_empty() {
      return "no value for {named(blank)} on line {at + 2}"
    }
  }

  none
}

fn Draft.message_for(self, person: Person) -> Text? {
  if @reason_to_hold(person) is not none { return none }

  var message = "Subject: Hi\n\n"
  for line in @lines {
    var pairs = List<(Text, Text)>()
    if line.is_section {
      for row in @accounts.filter(row => row.person == person) {
        pairs.push_unique((row.value(line.first), row.value(line.second)))
      }
    } else {
      pairs.push((@values(person, line.first)[0], @values(person, line.second)[0]))
    }

    for (first, second) in pairs { message.add("{first}{second}\n") }
  }

  message
}

test "each customer's rows make the model's notice, or its reason to hold it" (draft: Draft) {
  list = customers.read(draft.list(), Aliases.empty())
  template = Template.read(draft.notice(), draft.first_wins.map(column => "{column.name}"))
  for at, row in ledger.rows(list, template, Set(), Map(), is_over: false) {
    person = Person.from_name(row.address.trim_suffix("@a.example")) else panic("that's a person")
    if draft.reason_to_hold(person) is some(reason) {
      expect row.detail() == "held back: {reason}"
    } else {
      expect draft.message_for(person) == "Subject: Hi\n\n{template.fill(list[at].rows).body}"
    }
  }
}

fn expect_preview(draft: Draft, person: Person) {
  address = "{person.name}@a.example"
  expected = if draft.reason_to_hold(person) is some(reason) {
    CommandResult { exit_code: 1, stderr: "suppressed: held back: {reason}\n" }
  } else {
    CommandResult { stdout: "To: {address}\n{draft.message_for(person) else panic("it's whole")}" }
  }

  expect run_command("preview job {address}") == expected
}

test "whatever is edited, each customer gets one notice, as previewed, and changes are marked" (
  drafts: Drafts,
) {
  with_job("", ["bo@a.example:end:hang_up"], () => {
    var sent = Map<Person, Text>()

    // Going back to the first draft undoes the changes.
    for draft in drafts + drafts.first_items(1) {
      draft.write()
      listed = Set.of(draft.accounts.map(row => row.person)).keys()
      for person in listed.filter(person => not sent.has(person)) {
        expect_preview(draft, person)
        if draft.message_for(person) is some(message) { sent[person] = message }
      }

      is_changed = listed.map(person => {
        sent.has(person) and sent.get(person) != draft.message_for(person)
      })

      is_done = listed.is_empty() or (listed == [:ann] and sent.has(:ann) and not is_changed[0])
      expect run_command("send job").exit_code == if is_done { 0 } else { 1 }
      rows = csv.rows(run_command("status job").stdout, ',')[1..]
      expect rows.map(row => row[2].starts_with("changed since sent: ")) == is_changed
      for person in Person.all {
        expected: List<Text> = if sent.get(person) is some(message) { [message] } else { [] }
        expect messages_to("{person.name}@a.example") == expected
      }
    }
  })
}
