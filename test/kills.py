#!/usr/bin/env python3
"""Sends a large list with the built program, killing it again and again, and then compares the
ledger with what the server kept. The argument is how many customers there are."""
import collections, csv, json, os, pathlib, subprocess, sys, time

program, address = os.environ["PROGRAM"], f"127.0.0.1:{os.environ['PORT']}"
count = int(sys.argv[1]) if len(sys.argv) > 1 else 3000
conversations, kills = 16, 8

# Half are at three large domains, and the rest at small ones.
customers = [f"c{n}@d{n % 3 if n % 2 else n % 997}.example" for n in range(count)]
opted_out, blank = set(customers[::50]), set(customers[7::100])
rows = [f"{c},{'' if c in blank else 'Name'}" for c in customers]
rows += [f"{c.upper()}," for c in customers[::10]]

job = pathlib.Path("job")
job.mkdir()
(job / "recipients.csv").write_text("email,name\n" + "\n".join(rows))
(job / "opt-out.txt").write_text("\n".join(c.title() for c in opted_out))
(job / "notice.txt").write_text("Subject: Terms\n\nDear {{name}},\n" + "The terms change.\n" * 100)
(job / "job.json").write_text(json.dumps({
    "from": "shop@shop.example", "deadline": "2099-01-01T00:00:00Z", "server": address,
    "conversations": conversations,
}))

rules = ["d4.example:end:defer:2", "d5.example:data:hang_up:1", "d6.example:end:hang_up:1"]
with open("server.out", "w") as log:
    server = subprocess.Popen([program, "stand-in", "--listen", address, *rules],
                              stdout=log, stderr=subprocess.PIPE)
try:
    assert b"listening" in server.stderr.readline()
    journal = job / "out" / "journal"
    for kill in range(1, kills + 1):
        run = subprocess.Popen([program, "send", "job"], stderr=subprocess.DEVNULL)
        # A finished journal has over 250 bytes for each customer.
        while not journal.exists() or journal.stat().st_size < count * 10 * kill:
            assert run.poll() is None, "the run ended before it was killed"
            time.sleep(0.002)
        run.kill()
        run.wait()

    started = time.monotonic()
    last = subprocess.run([program, "send", "job"], stderr=subprocess.DEVNULL, timeout=1800)
    print(f"the last run took {time.monotonic() - started:.1f} s")
    assert last.returncode == 1
    time.sleep(0.5)  # The server prints once it's idle.
finally:
    server.terminate()
    server.wait()

kept = collections.Counter(line.split()[1] for line in open("server.out") if line.startswith("kept"))
ledger = list(csv.DictReader(open(job / "out" / "ledger.csv")))
assert [row["address"] for row in ledger] == customers
for row in ledger:
    found = (row["status"], kept[row["address"]])
    if row["address"] in opted_out or row["address"] in blank:
        assert found == ("suppressed", 0), row
    else:
        assert found in [("accepted", 1), ("uncertain", 1), ("uncertain", 0)], (row, found)

assert sum(row["status"] == "uncertain" for row in ledger) <= kills * conversations + 1
