# mailer

Sends a personalized notice, once, to a fixed list. It merges duplicate addresses, leaves out those
who opted out, holds several SMTP conversations at once, and slows down for domains that push back.
You can kill it and run it again: a message that may have been accepted is never sent again unless
you ask.

## Try it
Build it with `stet build`, which writes tmp/main. Start a stand-in server that misbehaves:

    tmp/main stand-in --listen 127.0.0.1:2525 --show \
      busy.example:recipient:defer:2 gone@fine.example:recipient:refuse flaky.example:end:hang_up:1

Then, in another terminal:

    tmp/main status example    # sends nothing, and shows what would be held back
    tmp/main preview example ann@fine.example    # prints Ann's notice
    tmp/main send example      # 3 accepted, 1 refused, 2 suppressed, 1 uncertain
    cat example/out/ledger.csv
    tmp/main release example ed@flaky.example    # you've learned that Ed's never arrived
    tmp/main send example      # 4 accepted, 1 refused, 2 suppressed

A stand-in's rule is `WHO:STAGE:ACTION`, with `:TIMES` after it if it should wear off.
- WHO is an address, a domain or `*`. Only `*` matches before the recipient stage.
- STAGE is `greeting`, `hello`, `sender`, `recipient`, `data`, `body` or `end`.
- ACTION is `accept`, `delay` (for 2 s), `defer`, `refuse`, `hang_up` or `stall`.

## A job is a folder
| File | What it holds |
|-|-|
| recipients.csv | A column `email`, and one for each field. An address may have several rows |
| notice.txt | `Subject: …`, an empty line and the text, with fields such as `{{name}}`, and any sections |
| opt-out.txt | One address on each line, or a `#` comment. It has to exist, and may change during a run |
| job.json | `from`, `deadline` (RFC 3339) and `server` (HOST:PORT). It may also have `from_name`, `servers` (a HOST:PORT for each domain that has its own), `aliases` (a main domain for each of its other names), `conversations` (16), `conversations_per_domain` (4), `reply_seconds` (300) and `first_wins` (a list of columns) |
| out/journal | What has been sent. **Keep it, and never put back an older copy** |
| out/ledger.csv | The closing ledger, with a row for each address |

| Status | Meaning |
|-|-|
| accepted | A server accepted the message |
| refused | A server refused it for good |
| suppressed | They opted out, or it was held back for an unfilled field, rows that disagree or an invalid address |
| expired | No server had taken it by the deadline |
| uncertain | It was handed over, and no clear answer was recorded |

So that a spreadsheet won't run it as a formula, the ledger and `status` put an apostrophe before an
address that begins with `+`, `-` or `=`, or with apostrophes and then one of those or its `@`. So
+ann@a.example is written `'+ann@a.example`, and 'bo@a.example stays as it is. An opt-out that begins
with an apostrophe covers the address both with and without it, so you can paste one from the
ledger. `release` takes an address without the added apostrophe. A whole domain can't be opted out,
and a line such as `*@a.example` refuses the job.

`send` exits with 0 if everyone was accepted or had opted out, and with 1 if anyone else is in the
ledger, or anyone is marked `changed since sent`. It exits with 2 for a mistake in the job, and with
3 if it couldn't finish, because another run has the job, the disk failed or the journal is damaged
or lost.

If the ledger lists an address as accepted, refused or uncertain, and the journal disagrees, `send`,
`status`, `preview` and `release` exit with 3 and change nothing. A ledger that can't be read as one
is ignored. **With no ledger, an older or missing journal can't be noticed, and people are mailed
again.** There's none during a run, after a run that didn't finish, or after a `release`.

It speaks plain SMTP, with no TLS, sign-in or MX lookup. Each message takes two syncs of the disk.
Against a local stand-in, 250,000 addresses took under four minutes and 350 MB. Keep
`conversations` well below the limit on open files, or the run stops with 3.

## Customers with several rows
A customer gets one notice, however many rows they have. To name each account, use a section:

    Dear {{name}},
    {{#rows}}
    Account {{account}} will cost {{price}}.
    {{/rows}}

The lines between the markers are written once for each of the customer's rows, in the list's order,
and filled from that row alone. A row is skipped if an earlier one has the same values for all of
that section's fields. There may be several sections. The job is refused if one is nested, unclosed,
never opened or has no field, or if a marker is in the subject or shares its line.

A field outside the sections takes the first value that isn't blank. The whole message is held back
for the first of these that applies:

| Detail | Why |
|-|-|
| `held back: no value for plan` | No row has a value for a field outside the sections |
| `held back: rows disagree on plan, name` | Two rows give such a field different values |
| `held back: no value for account, price on line 4` | That row is blank in a section's fields |

Values are compared exactly, apart from spaces around them. Blanks, unused columns and `email` never
disagree. Nor do the columns that job.json lists, as in `"first_wins": ["name"]`, which has no effect
inside a section. A name there that isn't a column refuses the job.

## Domains with several names
Case doesn't matter on either side of the @, so `ß` is `ss` and `ς` is `σ`, even inside a domain's
`xn--` form. **straße.de and strasse.de can be registered as two domains, but they're taken as one,**
and so are οδος.gr and οδοσ.gr. That goes for merging, opt-outs, `preview`, `release`, `servers` and
`aliases`, so such a pair can't have two servers, and neither can be an alias of the other. Mail goes
to the address as its first valid row spells it.

If a provider delivers several domains to the same mailboxes, say so in job.json:

    "aliases": {"oldmail.example": "mail.example"}

Each name on the left is an alias of the main domain on its right, which may have several. Domains
match in any spelling, and an alias doesn't cover its subdomains. The setting is optional, and may be
empty. The job is refused if either side isn't a domain, an alias is given twice, a main domain is
also an alias, or an alias has a server in `servers`.

- Rows whose addresses differ only by such names are one customer, even if none has the main domain.
  They're shown, and mailed, as their first valid row spells the address.
- An opt-out under any of the names covers them all, and `preview` and `release` take any of them.
- The names count as one domain for pacing and `conversations_per_domain`, and use the main domain's
  server.

You can add an alias to a job that has begun. A customer who's accepted under any name is then
accepted, or else uncertain or refused in the same way, and isn't mailed again. If their notice
would now have more accounts, they're marked `changed since sent`.

**Taking an alias away makes its names different people again, so one that wasn't mailed gets a
notice.** If the last ledger shows such a name with the other's status, commands exit with 3 until you
put the alias back or remove out/ledger.csv.

## Previews
`preview JOB ADDRESS` prints the address, the subject and the text that a waiting or expired customer
would get. For anyone else on the list, it prints their status and its detail on standard error, and
exits with 1. It exits with 2 for an address that isn't on the list. It contacts nobody, writes
nothing and works during a run, though that run keeps to the list and the notice that it started with.

## Changes after sending
Nobody is mailed again because the list or the notice has changed. But if an accepted or uncertain
customer's subject or text would now differ from what was last handed over, or their rows would hold
it back, their detail begins `changed since sent: `. `send` reports them, and exits with 1. Undoing
the change removes the mark, and opting out isn't a change. What earlier versions sent is never marked.

## Deferrals
A deferred message is retried after 2 seconds, and then after twice as long each time, up to 15
minutes. Once the recipient has been named, a 4xx reply other than 421 whose text begins with an
enhanced code 4.2.x, such as `452 4.2.2 mailbox full`, concerns that mailbox alone, and its domain's
pace doesn't change. Any other deferral of a first try slows the whole domain, even a bare
`452 mailbox full`.

## Addresses that keep failing
A server may defer one address every time, hang up when it's named or never answer. Such an address
is retried until the deadline, but its later failures only slow the retries of addresses like it, and
a restart remembers which they are. If a domain has nobody else left to try, their failures slow it
as usual. A failure before the address is named always does.

**An address's first failure can't be told from the domain's pushback, so it still slows the domain.**
One costs a second or two, but each in a row doubles that. Five at the top of a domain's list delay
the rest by about 47 seconds, and ten by about 19 minutes. If the server stays silent, that try also
keeps a conversation for `reply_seconds`.

Two more limits come with addresses that are never answered. They're retried one at a time, so a
customer who was hung up on in the same way may wait for their tries. And if a domain may have only
one conversation, it waits out each such retry, though those are put off while first tries succeed.

## Silent and slow servers
A conversation is *quiet* while it has waited 5 seconds or more for its server and hasn't handed its
message over. When another domain lacks only a free conversation, quiet ones are cut off until they
and those of slowed domains hold at most half of `conversations`. That counts as silence, so the
domain is slowed and the message is retried. The retry isn't cut off, so a server that answers
within `reply_seconds` gets its mail. Finding that a domain is silent takes one conversation 5
seconds, so at the defaults, 100 silent domains at the top of a list delay the rest by a minute.

**A server that takes over 5 seconds to reply can't at first be told from silent domains, so if it
has many domains, it may get only about half of `conversations`.** The oldest quiet conversations are
left to wait, and for longer once a slow reply has been seen, while the youngest are cut off. With
1,000 domains on a server that takes 12 seconds to greet, over 100 messages go in 130 seconds. Silent
domains use some of that half too, and one of them may keep a conversation for `reply_seconds`.

A server that's a little slow over every reply is never quiet, so it isn't cut off. Instead, a domain
whose last conversation was faster goes to the front of the line while slower domains hold more than
half of the conversations. So a prompt domain keeps going once it has had its first turn, and the
slow ones keep about half. Behind 20 domains that took 4 seconds over every reply, a prompt one got
its first message after 24 seconds, and all 980 a second later.

What can still hold up other domains:
- The wait for the answer to a message that has been handed over. It's never cut off, and may last
  twice `reply_seconds`.
- Slow servers that are never quiet, if they're ahead of a domain on the list, until its first turn.
  At the defaults, every 16 that take 4 seconds over each reply delay it by 24 seconds.
- `conversations` of 1, since the only conversation is never cut off, and nobody goes ahead for it.

Slowed domains can wait longer. One that went quiet itself shares half of the conversations with
the silent ones, whose tries may each take `reply_seconds`. And while that half is held, any slowed
domain yields to those that aren't slowed.

## What's proved
A message is *completed* when the dot that ends it is written, and is *in doubt* until a clear answer
is recorded. The *gate* is the run's record of who may be contacted. A *turn* is one customer's chance
at a conversation, and has at most one *try* at their message.

Three gaps apply throughout:
- Each proof is about one step of a run, and says nothing of a crash in the middle.
- Which spellings and aliases are the same address is only tested.
- Nothing is proved about how fast a run goes, so a customer may expire without having been tried.

**Second copies.**
- A server is called only after the gate has admitted the address. The gate starts from the journal
  and the opt-out list as they were read. It never admits an address that it knows has opted out,
  that the journal has as accepted, refused or in doubt, or that it has admitted and not reopened.
- When the journal's entries for a customer's names are merged, an accepted one stays accepted, one in
  doubt stays so unless another is accepted, and a refused one isn't taken for unsent. Nobody gets
  another customer's entry. The gate and the closing ledger go by the merged entries.
- In one try, a message is completed at most once, and only after an entry saying that it's in doubt
  has been added to the journal and synced. Once it's completed, only a 4xx reply marks it safe to
  retry.
- `send` and `release` go on only if the journal agrees with the last ledger's accepted, refused and
  uncertain rows. It may do so under another of a customer's names, unless that name has such a row
  of its own. Reading those rows is only tested.
- `release` takes only addresses that were named, under any of their names, and that the journal has
  as uncertain or refused. That it takes all of a customer's names is only tested.

**Opt-outs and the deadline.**
- A message is completed only if the gate knows of no opt-out and the clock is before the deadline.
  Both are asked after the waits for the server, the journal and the opt-out file. How long the
  network then takes over the dot isn't covered.
- The opt-out file is read again at that point, unless it looks unchanged, going by its size and time.
- No opt-out line is skipped unless it's empty or a comment. Any other is taken as an address, with
  and without an apostrophe at its start, or else stops the list from being read. During a run, a
  line counts as already read only once its addresses have been found, and the gate is given those.

**The notice.**
- It can be filled in exactly when each field outside the sections has a value that isn't blank, the
  rows agree on those fields, apart from `email` and `first_wins`, and no row is blank in a section.
- It's then the template's text with each field replaced by its first value, and with the subject's
  ASCII control characters as spaces. The template's own text has no stray `{{` or `}}`.
- Each section is written for each row in turn, from that row alone, unless an earlier row has the
  same values for it. So what any row would have written is there.
- The text that's written to a server is the mail made from that notice, and the values and the
  address are the same customer's.
- `preview` prints only a notice that's filled as a turn fills it, for a customer whom it found to be
  waiting or expired. It calls no server and changes no file. Finding the customer, and laying out
  what's printed, are only tested.

**The closing ledger.**
- The list is read to its end, and each row that isn't empty is given to the customer who has its
  address, with its line and the values that were read from it.
- Each customer's address is read from a row of the list. Aliases never rewrite it, either for the
  server or in the journal. The list and the opt-outs are read with the job's aliases.
- No two merged customers have the same address, and the ledger has one row for each.
- It says accepted, refused or uncertain exactly when the journal's history does. The rest are
  suppressed if they've opted out, their notice can't be filled in or they have no valid address.
  Otherwise they're expired.
- Each try records its notice's fingerprint in the journal. An accepted or uncertain customer who has
  one counts as changed exactly when their notice now has another, or couldn't be sent. Nobody else
  counts as changed.
- The journal is told accepted only if the SMTP library reported an acceptance, in a reply that was
  read after the dot was written. That the library does so only for 250 to 252 is its own claim.
- A try ends as refused only after a 5xx reply, or if the server can't take the address.

**The schedule.**
- Everyone who's waiting is scheduled once. A message stays until a try ends some other way than
  safe to retry, or the gate turns it away. A run stops asking for turns only when no message is
  left, the deadline has passed, or the run is stopped or fails.
- No more turns are under way than `conversations`, and each connects at most once.
- A domain gets a turn only when it has rested, and its pace allows another conversation, or would
  but for the retries under way. Pushback that counts cuts that pace to one conversation and a gap of
  at least a second, each acceptance at least halves the gap, and neither changes another domain's.
  That each message is counted under its own domain is only tested.
- A first try always counts for the pace, and so does one that never named its address. While a domain
  has untried messages, any other that isn't accepted changes neither its pace nor their rest. Nor
  does a turn that contacts nobody.
- If a conversation is free and a domain that isn't slowed is ready with its likeliest kind of message,
  asking for a turn gets one, though not always for that domain.
- A turn is cut off to make room only when every conversation is in use, it has been in one wait for
  5 seconds, and another domain has a message and a pace that allows a turn. The message is then safe
  to retry, and its next try isn't cut off. Nor is the wait for the answer to a completed message.

## What's only tested
- That the journal reads back what was written, and that the whole program sends no second copy
  through kills, power cuts, disk faults and two runs at once. That's simulated, and test/kills.py
  kills the built program.
- Reading a row's cells, and finding the template's fields and sections.
- That a customer's rows keep the list's order, and that their first valid row spells the address.
- Which server a message goes to.
- Reading `aliases`, and that a domain's names share a pace and a server. Drawn jobs whose aliases
  grow between runs are compared with a model.
- That `status` and `preview` go by the same journal, opt-outs and deadline as a run does.
- Which reason and fields a held message's detail gives, and that a message decodes to its preview.
- That a changed notice has another fingerprint, and that the change shows in the detail and the exit
  code. That's tried on drawn edits to lists and notices. A fingerprint is a 64-bit hash, so it won't
  miss a change by accident, but it could miss one that was made to fool it.
- Splitting the opt-out file into lines, finding an apostrophe or `*@` at the start of one,
  noticing that the file has changed, and finding its new lines. That's tried on drawn edits, and
  test/opt_outs.py times a run whose 500,000 opt-outs change every second.
- That no row is given to two customers, and that the closing ledger has all the gate's opt-outs.
- Which replies count as pushback, and whether a try had named its address.
- That addresses which keep failing cost the rest only their first failures, even after a restart, and
  that a domain which fails everyone is still slowed. That's tried on drawn lists.
- That a turn starts beside a retry only once that has had 5 seconds.
- That someone who opts out costs their domain no place in line.
- The headers and encoding of each message, and the text of the ledger's file.
- That a run ends only once the job is over, and gives each customer the status and the notice that
  the spec does. That's tried on drawn jobs, with and without a restart.
- That a connection is closed when its turn ends, so that no more are open than `conversations`, or
  than `conversations_per_domain` at one domain. The tests count them at the servers.
- That room is made whenever it's owed, the rule about half, which conversation is cut off, which
  domain goes first, the delays
  between retries, and how long anyone waits. That's tried on drawn mixes of prompt, greylisting,
  slow and silent servers.

## What's checked as it runs
- Each line of the journal has a checksum, which is checked whenever the journal is read.
- The program panics if a held message gets a turn or a preview, a domain that's due or in line has
  no message, or the mail library rejects a filled notice. It isn't proved that these never happen.
