# mailer

This command sends one personalized notice, such as a change in terms, to a fixed list of customers
before a deadline. It merges duplicate addresses, leaves out people who opted out, holds back any
notice with a hole in it, and slows down for domains that push back. It ends with a ledger that says
what became of each address.

You can kill it and run it again. A message that may have been accepted is never sent again unless
you ask.

## Try it
Build the program, copy the example job, and start a stand-in mail server. The stand-in delivers
nothing, and these rules make it misbehave:

    stet build
    cp -r example tmp/job
    tmp/main stand-in --listen 127.0.0.1:2525 --show \
      busy.example:recipient:defer:2 gone@fine.example:recipient:refuse flaky.example:end:hang_up:1

Then run these in another terminal. The comments show how each one's output ends.

    tmp/main status tmp/job                      # 2 suppressed, 5 waiting
    tmp/main preview tmp/job ann@fine.example    # The Corner Shop
    tmp/main send tmp/job                        # 3 accepted, 1 refused, 2 suppressed, 1 uncertain
    tmp/main release tmp/job ed@flaky.example    # 1 released
    tmp/main send tmp/job                        # 4 accepted, 1 refused, 2 suppressed

The server hung up after it was handed Ed's message, so he was uncertain until `release` allowed
another try. The closing ledger is tmp/job/out/ledger.csv.

A stand-in's rule is `WHO:STAGE:ACTION`, with `:TIMES` after it if it should wear off.
- WHO is an address, a domain or `*`, and only `*` matches before the recipient stage. A domain has
  to be in its plain ASCII form, so `müller.de` and `b.example.` never match.
- STAGE is `greeting`, `hello`, `sender`, `recipient`, `data`, `body` or `end`.
- ACTION is `accept`, `delay` (for 2 s), `defer`, `refuse`, `hang_up` or `stall`.

## Run a real job
A job is a folder with four files, like example/.

| File | What it holds |
|-|-|
| recipients.csv | It has a column `email`, and one for each field. An address may have several rows. |
| notice.txt | It has `Subject: …`, an empty line and the text, with fields such as `{{name}}`. |
| opt-out.txt | Each line is one address or a `#` comment, and any other refuses the job. It has to exist, and may change during a run. |
| job.json | It has the settings below, of which the first three are required. |

| Setting | Meaning |
|-|-|
| `from` | The sender's address |
| `deadline` | When to give up, as in `2099-01-02T17:00:00Z` |
| `server` | The HOST:PORT of your mail relay. The mailer speaks plain SMTP, with no TLS, sign-in or MX lookup |
| `from_name` | The sender's name |
| `servers` | A HOST:PORT for each domain that has its own |
| `conversations` | How many may be open at once (16). Keep it well below the limit on open files, or the run stops with 3 |
| `conversations_per_domain` | How many of those one domain may have (4) |
| `reply_seconds` | How long to wait for a reply (300) |
| `first_wins`, `aliases` | See "Customers with several rows" and "Domains with several names" |

1. Run `status JOB` to see who would be held back. It prints the ledger as it stands.
2. Run `preview JOB ADDRESS` to read the notice that a waiting or expired customer would get. For
   anyone else on the list it prints their status on standard error and exits with 1, and for an
   address that isn't on the list it exits with 2.
3. Run `send JOB`, and run it again if it's interrupted. It records each try in out/journal.
4. Read out/ledger.csv. If you learn that an uncertain or refused message should go after all, run
   `release JOB ADDRESS…`, and then `send` again.

`status` and `preview` contact nobody, write nothing and work during a run. Each message takes two
syncs of the disk. Against a local stand-in, 250,000 addresses took under four minutes and 350 MB.

| Status | Meaning |
|-|-|
| accepted | A server accepted the message. |
| refused | A server refused it for good. |
| uncertain | It was handed over, and no clear answer was recorded. |
| suppressed | They opted out, or it was `held back` for an unfilled field, rows that disagree or an invalid address. |
| expired | No server had taken it by the deadline. Until then, `status` shows it as `waiting`. |

A later run sends the expired and suppressed messages that a new deadline or a mended list allows.

`send` exits with 0 if everyone was accepted or had opted out, and with 1 if anyone else is in the
ledger, or anyone is marked `changed since sent`. It exits with 2 for a mistake in the job, and with
3 if it couldn't finish, because another run has the job, the disk failed or the journal is damaged
or lost.

## Warnings and limits
- **Keep out/journal, and never put back an older copy.** If it disagrees with the ledger about an
  accepted, refused or uncertain address, every command on the job exits with 3 and changes nothing.
  **With no readable ledger, an older journal can't be noticed, and people are mailed again.** Nor can
  a missing journal if there's no ledger at all, as during a run, after one that didn't finish, or
  after a `release`.
- A run keeps to the list and the notice that it started with. It doesn't see changes to job.json
  either, even a new deadline or alias.
- Only double braces make a field, so `{name}` goes out as written.
- An opt-out of `-ann@a.example` or `*ann@a.example` doesn't cover Ann. A whole domain can't be opted
  out, and a line such as `*@a.example` refuses the job.
- opt-out.txt can't be a link out of the job's folder. If a run reads it while it's half written,
  sending may pause for 5 seconds.
- A name in `servers` with an invisible or full-width character is ignored.
- A server that refuses the sender makes all of its customers `refused`.
- A 5xx in the middle of a very large notice is missed if the server then hangs up, so the message is
  retried.
- Case doesn't matter on either side of the @, so `ß` is `ss` and `ς` is `σ`. **straße.de and
  strasse.de can be registered as two domains, but they're taken as one,** and so are οδος.gr and
  οδοσ.gr. Such a pair can't have two servers, and neither can be an alias of the other.
- So that a spreadsheet won't run it as a formula, the ledger and `status` put an apostrophe before an
  address that begins with `+`, `-` or `=`, or with apostrophes and then one of those or its `@`. They
  also add one if it begins with an apostrophe and has a digit. So +ann@a.example is written
  `'+ann@a.example` and 'bo1@a.example is written `''bo1@a.example`, but 'bo@a.example stays as it is.
  An opt-out that begins with an apostrophe covers the address both with and without it, so you can
  paste one from the ledger. `preview` and `release` take an address without the added apostrophe.

## Customers with several rows
A customer gets one notice, however many rows they have, at the address as their first valid row
spells it. To name each account, use a section:

    Dear {{name}},
    {{#rows}}
    Account {{account}} will cost {{price}}.
    {{/rows}}

The lines between the markers are written once for each of the customer's rows, in the list's order,
and filled from that row alone. A row is skipped if an earlier one has the same values for all of
that section's fields. There may be several sections. The job is refused if one is nested, unclosed,
never opened or has no field, or if a marker is in the subject or shares its line.

A field outside the sections takes the first value that isn't blank. The whole message is held back
for the first of these that applies:

| Detail | Why |
|-|-|
| `held back: no value for plan` | No row has a value for a field outside the sections. |
| `held back: rows disagree on plan, name` | Two rows give such a field different values. |
| `held back: no value for account, price on line 4` | That row is blank in a section's fields. |

Values are compared exactly, apart from spaces around them. Blanks, unused columns and `email` never
disagree. Nor do the columns that job.json lists, as in `"first_wins": ["name"]`, which has no effect
inside a section. A name there that isn't a column refuses the job.

## Changes after sending
Nobody is mailed again because the list or the notice has changed. But if an accepted or uncertain
customer's subject or text would now differ from what was last handed over, or their rows would hold
it back, their detail begins `changed since sent: `. Undoing the change removes the mark, and opting
out isn't a change. What earlier versions sent is never marked.

## Domains with several names
If a provider delivers several domains to the same mailboxes, give each alias its main domain in
job.json, as in `"aliases": {"oldmail.example": "mail.example"}`. The names then count as one domain
for merging rows, opt-outs, `preview`, `release`, pacing and `conversations_per_domain`, and they use
the main domain's server. An alias matches in any spelling, but doesn't cover its subdomains. The job
is refused if either side isn't a domain, an alias is given twice, a main domain is also an alias, or
an alias is in `servers`.

You can add an alias between runs, and nobody is mailed again. **Taking one away makes its names
different people again, so one that wasn't mailed gets a notice.** If the last ledger shows such a name
with the other's status, commands exit with 3 until you put the alias back or remove out/ledger.csv.

## What can slow a run
A deferred message is retried after 2 seconds, and then after twice as long each time, up to 15
minutes. A deferral, a hang-up or silence also slows the whole domain, unless the reply is about one
mailbox, as `452 4.2.2 mailbox full` is. If a server keeps a conversation waiting for 5 seconds while
other domains need one, it may be cut off and retried. NOTES.md has the exact rules, and these are
their costs:

- Greylisting slows a domain to one try every second or two.
- An address that keeps failing is retried without slowing the rest, but **its first failure can't be
  told from the domain's pushback.** Five in a row at the top of a domain's list delay the rest by
  about 47 seconds, and ten by about 19 minutes.
- An address that's never answered holds a conversation for `reply_seconds` on each try. Other
  customers who were hung up on may wait for its retries, and so does its whole domain if that may
  have only one conversation.
- At the defaults, 100 silent domains at the top of a list delay the rest by a minute. Every 16 servers
  that take 4 seconds over each reply delay the first turn of a domain behind them by 24 seconds.
- **A server that takes over 5 seconds to reply looks like silent domains at first, so if it has many
  domains, it may get only about half of `conversations`.** Silent domains take some of its pace too.
- A slowed domain yields to the others, and may share half of the conversations with silent domains,
  whose tries may each take `reply_seconds`.
- The wait for the answer to a message that has been handed over is never cut off, and may last twice
  `reply_seconds`. With `conversations` of 1, nothing is cut off and no domain goes ahead of another.

## What's proved
A message is *completed* when the dot that ends it is written, and is *in doubt* until a clear answer
is recorded. A *turn* is one customer's chance at a conversation.

Each proof is about one step of a run, and says nothing of a crash in the middle. Which spellings and
aliases are the same address is only tested. Nothing is proved about how fast a run goes, so a
customer may expire without having been tried.

**Second copies**
- No server is called for a customer who's known to have opted out, whom the journal as it was read
  has as accepted, refused or in doubt under any of their names, or whose last try in this run isn't
  known to be safe to repeat.
- A try completes its message at most once, and only after the journal has it in doubt and has been
  synced. After that, only a 4xx reply marks it safe to retry.
- `send` and `release` go on only if the journal agrees with the accepted, refused and uncertain rows
  that were read from the last ledger.
- `release` takes only customers who were named, and whom the journal has as uncertain or refused.

**Opt-outs and the deadline**
- A message is completed only if no opt-out is known and the clock is before the deadline. Both are
  asked after the waits for the server and the disk, and the opt-out file is read again unless its
  size and time are unchanged. How long the network then takes over the dot isn't covered.
- No opt-out line is skipped unless it's empty or a comment. Any other is taken as an address, or
  stops the list from being read.

**The notice**
- It can be filled in exactly when none of the three reasons to hold it back applies. It's then the
  template's text with each field and section filled in as described above, with no stray `{{` or
  `}}` from the template, and with the subject's ASCII control characters as spaces.
- The text that's written to a server is the mail made from that notice, and the values and the
  address are the same customer's. The address is one that's on the list.
- `preview` prints only a notice that's filled in the same way, for a customer whom it found to be
  waiting or expired. It calls no server and changes no file.

**The closing ledger**
- Each row of the list that isn't empty is given to the customer who has its address. No two merged
  customers have the same address, and the ledger has one row for each.
- It says accepted, refused or uncertain exactly when the journal does. Among a customer's names,
  accepted outranks uncertain, and nobody gets another customer's entry. The rest are suppressed if
  they've opted out, are held back or have no valid address, and are otherwise expired.
- A try is recorded as accepted only if the SMTP library reported an acceptance after the dot. It ends
  as refused only after a 5xx reply, or if the server can't take the address.
- An accepted or uncertain customer counts as changed exactly when the journal has their notice's
  fingerprint, and the notice now has another or couldn't be sent.

**The schedule**
- Everyone who's waiting is scheduled once, and stays until a try ends some other way than safe to
  retry, or they may not be contacted. A run stops asking for turns only when no message is left, the
  deadline has passed, or the run is stopped or fails.
- No more turns are under way than `conversations`, and each connects at most once.
- A domain gets a turn only when it has rested, and its pace allows another conversation, or would but
  for its retries. Pushback on a first try cuts that pace to one conversation and a gap of at least a
  second, each acceptance at least halves the gap, and neither changes another domain's.
- While a domain has untried messages, a retry that fails after naming its address changes neither its
  pace nor their rest. Nor does a turn that contacts nobody.
- If a conversation is free and a domain that isn't slowed is ready with its likeliest kind of
  message, asking for a turn gets one, though not always for that domain.
- A turn is cut off only when every conversation is in use, it has been in one wait for 5 seconds, and
  another domain has a message and a pace that allows a turn. The message is then safe to retry, and
  its next try isn't cut off. Nor is the wait for the answer to a completed message.

## What's only tested
- Tests show that the journal reads back what was written, and that the whole program sends no second
  copy through simulated kills, power cuts, disk faults and two runs at once. A script also kills the
  built program.
- Drawn jobs are compared with plain models. They show that a run ends only once the job is over, and
  gives each customer the right status and notice, even as the list and the aliases change.
- Reading the files is only tested: a row's cells and their order, that no row goes to two customers,
  the template's fields and sections, `aliases`, the last ledger's rows, and the opt-out file's lines
  and changes.
- So is what's written: a message's headers and encoding, that it decodes to its preview, a held
  message's detail, the ledger's text, and that the ledger has all of a run's opt-outs.
- So is that `status` and `preview` go by the same journal, opt-outs and deadline as a run, that
  `preview` finds the right customer, and that `release` frees all of a customer's names.
- So is that a changed notice has another fingerprint, and is reported. A fingerprint is a 64-bit
  hash, which could miss a change that was made to fool it.
- So is most of pacing: which domain and server a message belongs to, which replies are pushback, which
  domain goes first, that room is made whenever it's owed, which conversation is cut off, what failing
  addresses and opt-outs cost the rest, and how long anyone waits. Tests also count the connections
  that are open at the servers, in all and for each domain.

Each line of the journal has a checksum, which is checked whenever it's read. The program panics if a
held message gets a turn or a preview, the schedule's lines disagree with a domain's messages, or the
mail library rejects a filled notice. It isn't proved that these never happen.

## Working on it
`stet prove` proves the claims, and `stet test --scripts` runs the tests. A module's own tests are
beside it in src/, those of the whole program are in src/scenes/ by topic, and the scripts in test/
run the built program. NOTES.md has the rules that a change has to keep.
