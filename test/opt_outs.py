#!/usr/bin/env python3
"""Sends a list with the built program while a large opt-out list keeps changing, which has to take
about as long as when it doesn't. The argument is how many opt-outs there are."""
import datetime, json, os, pathlib, shutil, subprocess, sys, time

program, address = os.environ["PROGRAM"], f"127.0.0.1:{os.environ['PORT']}"
count = int(sys.argv[1]) if len(sys.argv) > 1 else 500_000
customers = [f"c{n}@d{n % 50}.example" for n in range(5000)]
strangers = [f"x{n}@other{n % 1000}.example\n" for n in range(count)]
job = pathlib.Path("job")
opt_outs = job / "opt-out.txt"


def append(lines, line):
    with open(opt_outs, "a") as file:
        file.write(line)


def replace(lines):
    (job / "new").write_text("".join(lines))
    (job / "new").replace(opt_outs)


def prepend(lines, line):
    lines.insert(0, line)
    replace(lines)


def export_again(lines, line):
    """Changes both ends and the middle, and moves every line."""
    lines.insert(len(lines) // 2, line)
    lines.reverse()
    replace([f"# {len(lines)} addresses\n"] + lines)


def send(change, limit):
    """Returns how long the run took. Each second from the first try on, `change` adds an opt-out.
    The first is the last customer's."""
    shutil.rmtree(job, ignore_errors=True)
    job.mkdir()
    lines = strangers.copy()
    opt_outs.write_text("".join(lines))
    (job / "recipients.csv").write_text("email\n" + "\n".join(customers))
    (job / "notice.txt").write_text("Subject: Terms\n\nThey change.\n")
    deadline = datetime.datetime.now(datetime.timezone.utc) + datetime.timedelta(seconds=limit)
    (job / "job.json").write_text(json.dumps({
        "from": "shop@shop.example", "deadline": deadline.isoformat(), "server": address,
    }))

    started, journal = time.monotonic(), job / "out" / "journal"
    run = subprocess.Popen([program, "send", "job"], stdout=subprocess.PIPE, encoding="utf-8")
    while run.poll() is None and not (journal.exists() and journal.stat().st_size > 100):
        time.sleep(0.002)

    added = customers[-1]
    while change and run.poll() is None:
        change(lines, added + "\n")
        added = "z" + added
        try:
            run.wait(1)
        except subprocess.TimeoutExpired:
            pass

    summary = run.communicate()[0]
    took = time.monotonic() - started
    print(f"{change.__name__ if change else 'no change'}: {took:.1f} s, {summary}", end="")
    assert summary == ("4999 accepted, 1 suppressed\n" if change else "5000 accepted\n")
    return took


server = subprocess.Popen([program, "stand-in", "--listen", address],
                          stdout=subprocess.DEVNULL, stderr=subprocess.PIPE)
try:
    assert b"listening" in server.stderr.readline()
    unchanged = send(None, limit=300)
    for change in [append, prepend, export_again]:
        send(change, limit=2 * unchanged + 10)
finally:
    server.terminate()
    server.wait()
