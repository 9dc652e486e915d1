#!/usr/bin/env python3
"""Sends a list with the built program while a large opt-out list keeps changing, which has to take
about as long as when it doesn't. The argument is how many opt-outs there are."""
import datetime, subprocess, sys, time
from harness import job, journal_size, new_job, opt_outs, program, stand_in, write_list

count = int(sys.argv[1]) if len(sys.argv) > 1 else 500_000
customers = [f"c{n}@d{n % 50}.example" for n in range(5000)]
strangers = [f"x{n}@other{n % 1000}.example\n" for n in range(count)]


def append(lines, line):
    with open(opt_outs, "a") as file:
        file.write(line)


def replace(lines):
    (job / "new").write_text("".join(lines))
    (job / "new").replace(opt_outs)


def prepend(lines, line):
    lines.insert(0, line)
    replace(lines)


def export_again(lines, line):
    """Changes both ends and the middle, and moves every line."""
    lines.insert(len(lines) // 2, line)
    lines.reverse()
    replace([f"# {len(lines)} addresses\n"] + lines)


def send(change, limit):
    """Returns how long the run took. Each second from the first try on, `change` adds an opt-out.
    The first is the last customer's."""
    deadline = datetime.datetime.now(datetime.timezone.utc) + datetime.timedelta(seconds=limit)
    new_job(deadline=deadline.isoformat())
    write_list("email", customers)
    lines = strangers.copy()
    opt_outs.write_text("".join(lines))

    started = time.monotonic()
    run = subprocess.Popen([program, "send", "job"], stdout=subprocess.PIPE, encoding="utf-8")
    while run.poll() is None and journal_size() <= 100:
        time.sleep(0.002)

    added = customers[-1]
    while change and run.poll() is None:
        change(lines, added + "\n")
        added = "z" + added
        try:
            run.wait(1)
        except subprocess.TimeoutExpired:
            pass

    summary = run.communicate()[0]
    took = time.monotonic() - started
    print(f"{change.__name__ if change else 'no change'}: {took:.1f} s, {summary}", end="")
    assert summary == ("4999 accepted, 1 suppressed\n" if change else "5000 accepted\n")
    return took


with stand_in():
    unchanged = send(None, limit=300)
    for change in [append, prepend, export_again]:
        send(change, limit=2 * unchanged + 10)
