#!/usr/bin/env python3
"""Sends and previews large billing lists, which have a row for each account, with the built
program."""
import email, email.policy, random
from harness import job, new_job, run, server_log, stand_in, write_list

new_job("Subject: New terms for {{name}}\n\nDear {{name}},\n"
        "{{#rows}}\nAccount {{account}} will cost {{price}}.\n{{/rows}}\nThe Shop\n")


def list_accounts(owners):
    """Lists an account for each owner, shuffled, and returns the text that each address is owed."""
    accounts = list(enumerate(owners))
    random.Random(1).shuffle(accounts)
    rows, lines = [], {}
    for account, owner in accounts:
        rows.append(f"{owner},Zoë,{account},{account * 7}.50")
        lines.setdefault(owner, []).append(f"Account {account} will cost {account * 7}.50.\n")
    write_list("email,name,account,price", rows)
    return {owner: f"Dear Zoë,\n{''.join(own)}The Shop\n" for owner, own in lines.items()}


with stand_in("--show"):
    owed = list_accounts(["big@a.example"] * 50_000)
    assert run("preview", "big@a.example", timeout=10) == (
        "To: big@a.example\nSubject: New terms for Zoë\n\n" + owed["big@a.example"])
    assert not (job / "out").exists()
    assert run("send") == "1 accepted\n"

    customers = [f"c{n}@d{n % 7}.example" for n in range(5000)]
    owed |= list_accounts(customers + random.Random(2).choices(customers, k=718))
    assert run("send") == "5000 accepted\n"

kept = ("\n" + server_log.read_text()).split("\nkept ")[1:]
for shown in kept:
    recipient, *lines = shown.splitlines()
    message = email.message_from_string("".join(f"{line[2:]}\n" for line in lines),
                                        policy=email.policy.default)
    assert message["subject"] == "New terms for Zoë"
    assert message.get_content() == owed.pop(recipient), recipient

assert not owed
