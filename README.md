# mailer

Sends a personalized notice, once, to a fixed list. It merges duplicate addresses, leaves out those
who opted out, holds several SMTP conversations at once, and slows down for domains that push back.
You can kill it and run it again: a message that may have been accepted is never sent again unless
you ask.

## Try it
Build it with `stet build`, which writes tmp/main. Start a stand-in server that misbehaves:

    tmp/main stand-in --listen 127.0.0.1:2525 --show \
      busy.example:recipient:defer:2 gone@fine.example:recipient:refuse flaky.example:end:hang_up:1

Then, in another terminal:

    tmp/main status example    # sends nothing, and shows what would be held back
    tmp/main send example      # 3 accepted, 1 refused, 2 suppressed, 1 uncertain
    cat example/out/ledger.csv
    tmp/main release example ed@flaky.example    # you've learned that Ed's never arrived
    tmp/main send example      # 4 accepted, 1 refused, 2 suppressed

A stand-in's rule is `WHO:STAGE:ACTION`, with `:TIMES` after it if it should wear off.
- WHO is an address, a domain or `*`. Only `*` matches before the recipient stage.
- STAGE is `greeting`, `hello`, `sender`, `recipient`, `data`, `body` or `end`.
- ACTION is `accept`, `delay` (for 2 s), `defer`, `refuse`, `hang_up` or `stall`.

## A job is a folder
| File | What it holds |
|-|-|
| recipients.csv | A column `email`, and one for each field |
| notice.txt | `Subject: …`, an empty line and the text, with fields such as `{{name}}` |
| opt-out.txt | One address on each line, or a `#` comment. It has to exist, and may grow during a run |
| job.json | `from`, `deadline` (RFC 3339) and `server` (HOST:PORT). It may also have `from_name`, `servers` (a HOST:PORT for each domain that has its own), `conversations` (16), `conversations_per_domain` (4) and `reply_seconds` (300) |
| out/journal | What has been sent. **Without it, everyone is mailed again** |
| out/ledger.csv | The closing ledger, with a row for each address |

| Status | Meaning |
|-|-|
| accepted | A server accepted the message |
| refused | A server refused it for good |
| suppressed | They opted out, or it was held back for an unfilled field or an invalid address |
| expired | No server had taken it by the deadline |
| uncertain | It was handed over, and no clear answer was recorded |

`send` exits with 0 if everyone was accepted or had opted out, and with 1 if anyone else is in the
ledger. It exits with 2 for a mistake in the job, and with 3 if it couldn't finish, because another
run has the job, the disk failed or the journal is damaged.

It speaks plain SMTP, with no TLS, sign-in or MX lookup. Each message takes two syncs of the disk.
Against a local stand-in, 250,000 addresses took under two minutes and 300 MB.

## Silent and slow servers
A conversation is *quiet* while it has waited 5 seconds or more for its server and hasn't handed its
message over. When another domain lacks only a free conversation, quiet ones are cut off until they
and those of slowed domains hold at most half of `conversations`. That counts as silence, so the
domain is slowed and the message is retried. The retry isn't cut off, so a server that answers
within `reply_seconds` gets its mail. Finding that a domain is silent takes one conversation 5
seconds, so at the defaults, 100 silent domains at the top of a list delay the rest by a minute.

What can still hold up other domains:
- The wait for the answer to a message that has been handed over. It's never cut off, and may last
  twice `reply_seconds`.
- `conversations` of 1, since the only conversation is never cut off.

Slowed domains can wait longer. One that went quiet itself shares half of the conversations with
the silent ones, whose tries may each take `reply_seconds`. And while that half is held, any slowed
domain yields to those that aren't slowed.

## What's proved
- A server is called only after the gate has admitted the address. The gate never admits one that
  it knows has opted out, that the journal has as accepted, refused or in doubt, or that it has
  admitted and not reopened.
- In one try, a message is completed at most once, only after an entry saying that it's in doubt
  has been added to the journal and synced, and only if the gate still knows of no opt-out.
- Once a message has been completed, that try marks it safe to retry only after a 4xx reply.
- The wait for the answer to a completed message is never offered to the schedule to be cut off.
- A notice can be filled in exactly when each of its fields has a value that isn't blank.
- The ledger has one row for each merged customer. It says accepted, refused or uncertain exactly
  when the journal's history does.
- Pushback cuts a domain's pace to one conversation and a gap of at least a second, and each
  acceptance at least halves the gap.

## What's only tested
- That the journal reads back what was written, and that the whole program sends no second copy
  through kills, power cuts, disk faults and two runs at once. That's simulated, and test/kills.py
  kills the built program.
- Matching the spellings of an address, merging rows, and reading the opt-out list and the template.
- The text of each message and of the ledger's file, and reading the servers' replies.
- That the schedule keeps to each domain's pace while others carry on, retries and the deadline.
- Which conversations are cut off and when, that a message that's cut off is retried, and that no
  more are open than the job allows. That's tried on drawn mixes of prompt, greylisting, slow and
  silent servers.
