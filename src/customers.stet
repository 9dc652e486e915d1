// The list of customers, with the rows of each address merged.
import csv
import unicode
import ./address { Address, CustomerKey, customer_key_for }
import ./aliases { Aliases }
import ./template { ListRow, address_column }

pub data Customer {
  written: Text,      // the address as its first valid row spells it, or else its first row
  key: CustomerKey?,  // none if that doesn't have an address's form
  address: Address?,  // none if that isn't a valid address
  rows: List<ListRow>,
} where address is none or key == address?.customer_key

pub fn Customer.lines(self) -> List<Int> { @rows.map(row => row.line) }

pub data NoAddressColumn {}

NoAddressColumn is Shown {
  fn text(self) -> LogLine { "its first row has to name a column \"email\"" }
}

// The reader has no names yet when it reads the heading.
spec fn has_every_row(customers: [Customer], aliases: Aliases) -> Bool {
  every csv.Reader.next(reader) returned found {
    if found
        and not reader.names.is_empty()
        and not reader.row.all(cell => template.is_blank(cell)) {
      any customer in customers {
        customer.key == key_in(reader, aliases) and any row in customer.rows {
          row.line == reader.line and row.values == values_in(reader.names, reader.row)
        }
      }
    }
  }
}

spec fn is_listed(customer: Customer, aliases: Aliases) -> Bool {
  customer.address == Address.read(customer.written, aliases)
    and any csv.Reader.next(reader) returned true { written_in(reader) == customer.written }
}

spec fn written_in(reader: csv.Reader) -> Str? {
  unicode.trim(try reader.row.get(try reader.names.find("email")))
}

spec fn key_in(reader: csv.Reader, aliases: Aliases) -> CustomerKey? {
  customer_key_for(try written_in(reader), aliases)
}

// Returns one customer for each address, in the order of their first rows.
pub fn read(text: Str, aliases: Aliases) -> List<Customer> {
  claim if succeeds {
    every i in 0..result.size {
      every j in 0..i { result[i].key is none or result[i].key != result[j].key }
    }
  }

  // The list is read to its end, and every row that isn't empty is given to a customer, whole.
  claim if succeeds {
    last csv.Reader.next returned false and has_every_row(result, aliases)
  }

  // Each customer's address is one that a row has.
  claim if succeeds {
    every customer in result { is_listed(customer, aliases) }
  }

  var rows = reader_for(text)
  column = rows.names.find(address_column) else fail NoAddressColumn {}

  var customers = List<Customer>(), positions = Map<CustomerKey, Int>()
  while rows.next() {
    invariant has_every_row(customers, aliases)
    invariant every customer in customers { is_listed(customer, aliases) }
    invariant every at, customer in customers {
      if customer.key is some(known) { positions.get(known) == at }
    }

    invariant every known, at in positions { customers.get(at)?.key == known }

    if rows.row.all(cell => template.is_blank(cell)) { continue }
    written = unicode.trim(rows.row[column])
    address = Address.read(written, aliases)
    key = address?.customer_key else customer_key_for(written, aliases)
    prove written_in(rows) == written
    prove key == customer_key_for(written, aliases)
    prove key == key_in(rows, aliases)

    // Rows with no key aren't merged, since nothing says that they're one person.
    var position = customers.size
    if key is some(known) { position = positions.get_or_insert(known, customers.size) }

    if position == customers.size {
      customers.push(Customer { written, key, address, rows: [] })
    } else if customers[position].address is none and address is not none {
      edit customer = customers[position]
      customer = Customer { ..customer, written, address }
    }

    prove customers[position].key == key_in(rows, aliases)
    customers[position].add_row(rows.line, rows.names, rows.row)
    prove customers[position].key == key_in(rows, aliases) and any row in customers[position].rows {
      row.line == rows.line and row.values == values_in(rows.names, rows.row)
    }
  }

  customers
}

// Finds a customer by any spelling of their address, even one that isn't valid.
pub fn position_of(list: [Customer], address: Str, aliases: Aliases) -> Int? {
  if customer_key_for(address, aliases) is some(key) {
    return list.find_where(customer => customer.key == key)
  }

  name = unicode.name_key(address)
  list.find_where(customer => customer.key is none and unicode.name_key(customer.written) == name)
}

// Returns the name of each column, as a field would have it.
pub fn columns(text: Str) -> List<Text> { reader_for(text).names }

fn reader_for(text: Str) -> csv.Reader {
  var rows = csv.named_reader(text, ',')
  rows.rename_columns(name => template.field_name(name))
  rows
}

fn Customer.add_row(edit self, line: Int, names: [Text], cells: [Text]) {
  claim @rows == old @rows + [ListRow { line, values: values_in(names, cells) }]
  claim @key == old @key and @written == old @written and @address == old @address

  @rows.push(ListRow { line, values: values_in(names, cells) })
}

fn values_in(names: [Text], cells: [Text]) -> Map<Text, Text> {
  var values = Map<Text, Text>()
  for column, name in names {
    value = unicode.trim(cells[column])
    if not template.is_blank(value) { values[name] = value }
  }

  values
}
