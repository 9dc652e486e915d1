#!/usr/bin/env python3
"""Runs the built program on a large list whose customers each have rows under two names. Some are
mailed before the aliases are set. The argument is how many are mailed in all."""
import csv, json, os, pathlib, subprocess, sys, time

program, address = os.environ["PROGRAM"], f"127.0.0.1:{os.environ['PORT']}"
count = int(sys.argv[1]) if len(sys.argv) > 1 else 2000
aliases = {f"old{n}.example": f"main{n % 7}.example" for n in range(7000)}

job = pathlib.Path("job")
job.mkdir()
(job / "opt-out.txt").write_text("")
(job / "notice.txt").write_text("Subject: Terms\n\nThey change.\n")


def names(kind, domains, size):
    return [f"c{n}@{kind}{n % domains}.example" for n in range(size)]


def run(command, addresses, aliases):
    (job / "recipients.csv").write_text("email\n" + "\n".join(addresses))
    (job / "job.json").write_text(json.dumps({
        "from": "shop@shop.example", "deadline": "2099-01-01T00:00:00Z", "server": address,
        "aliases": aliases,
    }))
    started = time.monotonic()
    printed = subprocess.run([program, command, "job"], stdout=subprocess.PIPE, encoding="utf-8",
                             timeout=600, check=True).stdout
    print(f"{command} of {len(addresses)} rows took {time.monotonic() - started:.1f} s")
    return printed


old, main = names("old", 7000, 125_000), names("main", 7, 125_000)
rows = list(csv.DictReader(run("status", old + main, aliases).splitlines()))
assert [(row["address"], row["lines"]) for row in rows] == [
    (name, f"{n + 2} {n + 2 + len(old)}") for n, name in enumerate(old)]

old, main, early = old[:count], main[:count], count // 2
with open("server.out", "w") as log:
    server = subprocess.Popen([program, "stand-in", "--listen", address],
                              stdout=log, stderr=subprocess.PIPE)
try:
    assert b"listening" in server.stderr.readline()
    assert run("send", old[:early], {}) == f"{early} accepted\n"
    for _ in range(2):
        assert run("send", main + old, aliases) == f"{count} accepted\n"
    time.sleep(0.5)  # The server prints once it's idle.
finally:
    server.terminate()
    server.wait()

kept = [line.split()[1] for line in open("server.out")]
assert sorted(kept) == sorted(old[:early] + main[early:])
