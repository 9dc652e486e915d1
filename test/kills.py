#!/usr/bin/env python3
"""Sends a large list with the built program, killing it again and again, and then compares the
ledger with what the server kept. The argument is how many customers there are."""
import collections, csv, subprocess, sys, time
from harness import job, journal_size, kept, new_job, opt_outs, program, stand_in, write_list

count = int(sys.argv[1]) if len(sys.argv) > 1 else 3000
conversations, kills = 16, 8

# Half are at three large domains, and the rest at small ones.
customers = [f"c{n}@d{n % 3 if n % 2 else n % 997}.example" for n in range(count)]
opted_out, blank = set(customers[::50]), set(customers[7::100])
rows = [f"{c},{'' if c in blank else 'Name'}" for c in customers]
rows += [f"{c.upper()}," for c in customers[::10]]

new_job("Subject: Terms\n\nDear {{name}},\n" + "The terms change.\n" * 100,
        conversations=conversations)
write_list("email,name", rows)
opt_outs.write_text("\n".join(c.title() for c in opted_out))

rules = ["d4.example:end:defer:2", "d5.example:data:hang_up:1", "d6.example:end:hang_up:1"]
with stand_in(*rules):
    for kill in range(1, kills + 1):
        run = subprocess.Popen([program, "send", "job"], stderr=subprocess.DEVNULL)
        # A finished journal has over 250 bytes for each customer.
        while journal_size() < count * 10 * kill:
            assert run.poll() is None, "the run ended before it was killed"
            time.sleep(0.002)
        run.kill()
        run.wait()

    started = time.monotonic()
    last = subprocess.run([program, "send", "job"], stderr=subprocess.DEVNULL, timeout=1800)
    print(f"the last run took {time.monotonic() - started:.1f} s")
    assert last.returncode == 1

copies = collections.Counter(kept())
ledger = list(csv.DictReader(open(job / "out" / "ledger.csv")))
assert [row["address"] for row in ledger] == customers
for row in ledger:
    found = (row["status"], copies[row["address"]])
    if row["address"] in opted_out or row["address"] in blank:
        assert found == ("suppressed", 0), row
    else:
        assert found in [("accepted", 1), ("uncertain", 1), ("uncertain", 0)], (row, found)

assert sum(row["status"] == "uncertain" for row in ledger) <= kills * conversations + 1
