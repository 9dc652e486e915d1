#!/usr/bin/env python3
"""Sends and previews large billing lists, which have a row for each account, with the built
program."""
import email, email.policy, json, os, pathlib, random, subprocess, time

program, address = os.environ["PROGRAM"], f"127.0.0.1:{os.environ['PORT']}"
job = pathlib.Path("job")
job.mkdir()
(job / "opt-out.txt").write_text("")
(job / "notice.txt").write_text(
    "Subject: New terms for {{name}}\n\nDear {{name}},\n"
    "{{#rows}}\nAccount {{account}} will cost {{price}}.\n{{/rows}}\nThe Shop\n")
(job / "job.json").write_text(json.dumps(
    {"from": "shop@shop.example", "deadline": "2099-01-01T00:00:00Z", "server": address}))


def write_list(owners):
    """Lists an account for each owner, shuffled, and returns the text that each address is owed."""
    accounts = list(enumerate(owners))
    random.Random(1).shuffle(accounts)
    rows, lines = [], {}
    for account, owner in accounts:
        rows.append(f"{owner},Zoë,{account},{account * 7}.50\n")
        lines.setdefault(owner, []).append(f"Account {account} will cost {account * 7}.50.\n")
    (job / "recipients.csv").write_text("email,name,account,price\n" + "".join(rows), "utf-8")
    return {owner: f"Dear Zoë,\n{''.join(own)}The Shop\n" for owner, own in lines.items()}


def run(*arguments, timeout=600):
    return subprocess.run([program, *arguments], stdout=subprocess.PIPE, encoding="utf-8",
                          timeout=timeout, check=True).stdout


with open("server.out", "w") as log:
    server = subprocess.Popen([program, "stand-in", "--listen", address, "--show"],
                              stdout=log, stderr=subprocess.PIPE)
try:
    assert b"listening" in server.stderr.readline()
    owed = write_list(["big@a.example"] * 50_000)
    assert run("preview", "job", "big@a.example", timeout=10) == (
        "To: big@a.example\nSubject: New terms for Zoë\n\n" + owed["big@a.example"])
    assert not (job / "out").exists()
    assert run("send", "job") == "1 accepted\n"

    customers = [f"c{n}@d{n % 7}.example" for n in range(5000)]
    owed |= write_list(customers + random.Random(2).choices(customers, k=718))
    assert run("send", "job") == "5000 accepted\n"
    time.sleep(0.5)  # The server prints once it's idle.
finally:
    server.terminate()
    server.wait()

kept = ("\n" + pathlib.Path("server.out").read_text()).split("\nkept ")[1:]
for shown in kept:
    recipient, *lines = shown.splitlines()
    message = email.message_from_string("".join(f"{line[2:]}\n" for line in lines),
                                        policy=email.policy.default)
    assert message["subject"] == "New terms for Zoë"
    assert message.get_content() == owed.pop(recipient), recipient

assert not owed
