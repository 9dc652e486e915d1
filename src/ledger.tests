import ./address { AddressKey }
import ./aliases { Aliases }
import ./opt_outs

const no_aliases = Aliases.empty()

// A customer who has been tried at just this address, which is also their key.
fn tried(key: Str, standing: Standing, detail: Str = "") -> (CustomerKey, journal.Entry) {
  (
    CustomerKey(key),
    journal.Entry { address: AddressKey(key), standing, detail, at: Moment.epoch() },
  )
}

const list = """
  email,name
  ann@a.example,Ann
  bo@a.example,Bo
  cy@a.example,Cy
  di@a.example,Di
  ed@a.example,Ed
  flo@a.example,
  gus,Gus
  hal@a.example,Hal
  ANN@a.example,Ann
  """

fn ledger_with(opt_out_list: Str, is_over: Bool) -> List<Row> {
  history = Map.of_pairs([
    tried("ann@a.example", :accepted, "250 ok"),
    tried("bo@a.example", :refused, "=1+1"),
    tried("cy@a.example", :in_doubt, "no reply"),
    tried("di@a.example", :unsent, "451 later"),
  ])

  notice = Template.read("Subject: Terms\n\nDear \{\{name}}")
  rows(
    customers.read(list, no_aliases),
    notice,
    opt_outs.read(opt_out_list, no_aliases),
    history,
    is_over,
  )
}

test "the closing ledger has a row for each address" {
  ledger = ledger_with("ed@a.example", is_over: true)
  expect to_csv(ledger) == """
    address,status,detail,time,lines
    "ann@a.example","accepted","250 ok","1970-01-01T00:00:00.000Z","2 10"
    "bo@a.example","refused","'=1+1","1970-01-01T00:00:00.000Z","3"
    "cy@a.example","uncertain","no reply","1970-01-01T00:00:00.000Z","4"
    "di@a.example","expired","451 later","1970-01-01T00:00:00.000Z","5"
    "ed@a.example","suppressed","opted out","","6"
    "flo@a.example","suppressed","held back: no value for name","","7"
    gus,suppressed,held back: not a valid address,,8
    "hal@a.example","expired","not tried","","9"

    """
  expect summary(ledger) == "1 accepted, 1 refused, 3 suppressed, 2 expired, 1 uncertain"
  expect ledger.filter(row => row.is_held()).map(row => row.address) == ["flo@a.example", "gus"]
  expect ledger.filter(row => row.is_done()).map(row => row.address)
    == ["ann@a.example", "ed@a.example"]
}

test "nothing has expired while the job is unfinished" {
  expect summary(ledger_with("", is_over: false))
    == "1 accepted, 1 refused, 2 suppressed, 1 uncertain, 3 waiting"
}

test "a late opt-out doesn't hide what was sent" {
  ledger = ledger_with("ann@a.example\ncy@a.example\ndi@a.example", is_over: true)
  expect ledger[..4].map(row => row.status) == [:accepted, :refused, :uncertain, :suppressed]
}

test "a row that was mailed before it became invalid is still accepted" {
  history = Map.of_pairs([tried("ａnn@a.example", :accepted)])
  notice = Template.read("Subject: Terms\n\nThey change.")
  ledger = rows(customers.read("email\nＡnn@a.example", no_aliases), notice, Set(), history, true)
  expect summary(ledger) == "1 accepted"
}

// Spellings that some version has mailed, and the keys that its journal has for them.
table Mailed | written: Str         | key: Str {
  plain      | "Ann@A.example."     | "ann@a.example"
  accented   | "ZOË@müller.example" | "zoë@xn--mller-kva.example"
  full_width | "ann@Ａ.example"     | "ann@ａ.example"
  half_width | "ann@ｶﾀ.example"     | "ann@ｶﾀ.example"
  ligature   | "ﬁona@a.example"     | "fiona@a.example"
  curly      | "O’Neil@a.example"   | "o’neil@a.example"
}

test "the ledger goes by the journal, whether or not an address would be mailed today" {
  mailed = each(Mailed.all)
  (standing, status) =
    each((Standing.accepted, Status.accepted), (:in_doubt, :uncertain), (:refused, :refused))
  history = Map.of_pairs([tried(mailed.key, standing)])
  notice = Template.read("Subject: Terms\n\nThey change.")
  twice = customers.read("email\n{mailed.written}\n{mailed.written}", no_aliases)
  expect rows(twice, notice, Set(), history, true).map(row => row.status) == [status]
}

// Says whether the customer is left alone once their cell in the ledger is the opt-out list.
fn is_spared_by_own_cell(written: Str) -> Bool {
  listed = customers.read("email\n\"{written}\"", no_aliases)
  notice = Template.read("Subject: Terms\n\nThey change.")
  cell = csv.rows(to_csv(rows(listed, notice, Set(), Map(), false)), ',')[1][0]
  opted_out = opt_outs.read(cell, no_aliases) catch _ {
    // The job is refused, which is right only for what might be meant as a whole domain.
    return listed[0].address is none
      or listed[0].key == CustomerKey("*@a.example")
      or listed[0].key == CustomerKey("**@a.example")
  }

  rows(listed, notice, opted_out, Map(), false)[0].status is :suppressed
}

test "whatever an address begins with, copying it from the ledger opts it out" {
  starts: List<Text> =
    ["", "\u{200b}", "\u{200b}\t", "É"] + "aZ1'+-=@#$&*/?^_`\{|}~.".char_list().map(c => "{c}")
  for first in starts {
    for second in starts {
      for rest in ["", "ann"] {
        expect is_spared_by_own_cell("{first}{second}{rest}@a.example")
      }
    }
  }
}

test "however long an address is, copying it from the ledger opts it out" {
  for size in 0..330 {
    expect is_spared_by_own_cell("+{"a".repeat(size)}@a.example")
  }
}
