import sim
import system { FakeDisk }

with Fs, Disk, FileInfo, FileControl = FakeDisk.new()

const ann = AddressKey("ann@example.com")
const bo = AddressKey("bo@example.com")

fn entry(address: AddressKey, standing: Standing) -> Entry {
  Entry { address, standing, detail: "250 fine\nthanks \u{0}", at: Moment.epoch() }
}

// The job has no ledger and no aliases.
fn recovered() -> Parsed { recover("journal", [], Aliases.empty()) }
fn history_on_disk() -> AddressHistory { read("journal", [], Aliases.empty()) }

fn add(added: Entry) { _ = append("journal", io.read("journal").size, added) }

fn write_three_entries() -> List<u8> {
  expect recovered().history.is_empty()
  add(entry(ann, :in_doubt))
  add(entry(ann, :accepted))
  add(entry(bo, :in_doubt))
  io.read("journal")
}

test "an address's last entry counts" {
  _ = write_three_entries()
  expect history_on_disk()
    == Map.of_pairs([(ann, entry(ann, :accepted)), (bo, entry(bo, :in_doubt))])
}

test "a torn last line is dropped, and the journal goes on" {
  var contents = write_three_entries()
  if each(true, false) {
    contents.truncate(contents.size - each(1, 2, 50))
  } else {
    contents[contents.size - 20] = 0
  }

  io.save("journal", contents)
  expect recovered().history.keys() == [ann]
  add(entry(bo, :refused))
  expect history_on_disk().get(bo) == entry(bo, :refused)
}

test "a changed byte is noticed anywhere before the last line break" {
  contents = write_three_entries()
  for at in 0..contents.size - 1 {
    var damaged = copy contents
    damaged[at] ^= 1
    expect parse(damaged) fails Damaged { .. }
  }
}

test "a line that was removed is noticed" {
  var lines = write_three_entries().utf8_lossy().lines().map(line => "{line}\n")
  _ = lines.remove(2)
  expect parse(lines.join("")) fails Damaged { line: 3 }
}

test "an emptied journal isn't taken for a new one" {
  io.save("journal", "")
  expect recovered() fails Damaged { line: 1 }
}

test "nothing is added to a journal that was removed or torn during the run" {
  contents = write_three_entries()
  if each(true, false) { io.remove("journal") } else { io.save("journal", contents[..40]) }
  expect append("journal", contents.size, entry(bo, :accepted)) fails io.Error {
    reason: :changed,
    ..,
  }
}

type Entries = List<(Bool, Standing, Text)> where it.size <= 5

test "a journal that's cut anywhere gives the last whole entry of each address" (drawn: Entries) {
  var histories: List<AddressHistory> = [recovered().history]
  var sizes: List<Int> = [heading.size]
  for (is_ann, standing, detail) in drawn {
    added = Entry { ..entry(if is_ann { ann } else { bo }, standing), detail }
    add(added)
    var history = histories[histories.size - 1]
    history[added.address] = added
    histories.push(history)
    sizes.push(io.read("journal").size)
  }

  contents = io.read("journal")
  cut = heading.size + Sim.below(contents.size - heading.size + 1)
  whole = sizes.count(size => size <= cut) - 1
  parsed = parse(contents[..cut])
  expect parsed.history == histories[whole] and parsed.whole_size == sizes[whole]
}

test "zeros in any line but the last are damage" {
  var contents = write_three_entries()
  contents[heading.size + each(0, 8, 20)] = 0
  expect parse(contents) fails Damaged { line: 2 }
}

test "an address's drops are counted, and so are the failures that earlier versions recorded" {
  _ = recovered()
  tries: List<Bool?> = [true, false, none, false]
  for was_dropped in tries { add(Entry { ..entry(ann, :unsent), was_dropped }) }
  add(entry(bo, :in_doubt))
  add(Entry { ..entry(bo, :unsent), was_dropped: false })
  expect recovered().drops == Map.of_pairs([(ann, 2)])
}
