#!/usr/bin/env python3
"""Runs the built program on a large list whose customers each have rows under two names. Some are
mailed before the aliases are set. The argument is how many are mailed in all."""
import csv, sys, time
from harness import kept, new_job, run, stand_in, write_list, write_settings

count = int(sys.argv[1]) if len(sys.argv) > 1 else 2000
aliases = {f"old{n}.example": f"main{n % 7}.example" for n in range(7000)}
new_job()


def names(kind, domains, size):
    return [f"c{n}@{kind}{n % domains}.example" for n in range(size)]


def run_on(command, addresses, aliases):
    write_list("email", addresses)
    write_settings(aliases=aliases)
    started = time.monotonic()
    printed = run(command)
    print(f"{command} of {len(addresses)} rows took {time.monotonic() - started:.1f} s")
    return printed


old, main = names("old", 7000, 125_000), names("main", 7, 125_000)
rows = list(csv.DictReader(run_on("status", old + main, aliases).splitlines()))
assert [(row["address"], row["lines"]) for row in rows] == [
    (name, f"{n + 2} {n + 2 + len(old)}") for n, name in enumerate(old)]

old, main, early = old[:count], main[:count], count // 2
with stand_in():
    assert run_on("send", old[:early], {}) == f"{early} accepted\n"
    for _ in range(2):
        assert run_on("send", main + old, aliases) == f"{count} accepted\n"

assert sorted(kept()) == sorted(old[:early] + main[early:])
