# Notes

## Open questions
There are none.

## Rules that must always hold
1. **Nobody gets the notice twice.** A message that may have been accepted is never sent again
   unless a person asks for that, even after a kill or a power cut, and however often its address
   is on the list, in any spelling and under whichever of its domain's names. No change to the list
   or the notice sends it again, and nor does a new alias. Even an older journal doesn't send it again
   to anyone whom the ledger lists as accepted or uncertain.
2. **Nobody who opted out is contacted,** however either list spells their address, and under
   whichever of its domain's names. One that's copied from the ledger into the opt-out list is never
   contacted.
3. **Nobody gets a notice with a hole in it.** A message with an unfilled field is held back and
   reported.
4. **The ledger tells the truth about everyone.** Each address is in it once. It says `accepted`
   only if a server said so, and a message that may have arrived is never called `expired` or
   `suppressed`.
5. **Nobody is given up on early.** A message that surely wasn't taken, and wasn't refused, is tried
   again until the deadline, and none is handed over after it.
6. **A domain that pushes back on everyone is slowed down, and the others carry on.** One that falls
   silent before it's handed a message keeps them waiting for seconds, not minutes. Slow servers
   don't starve a prompt one, or it them. Silent domains may cost a slow server some of its pace, so
   long as it keeps about half of `conversations`.
7. **Making room costs no message.** It never leaves one uncertain, sends one twice or gives up on
   one, and a server that answers within `reply_seconds` isn't cut off on every try. It gets mail
   steadily, however many domains it has.
8. **No more conversations are open than the job allows.**
9. **No account is left out, or mixed with another.** A notice that goes has every one of that
   customer's rows in each section, and never fills a section from two rows at once.
10. **`preview` shows exactly the subject and text that `send` would hand over.**
11. **Rows that differ only by an alias are one customer,** and `aliases` merges no other rows.
12. **Mail goes only to an address that's written on the list.**
13. **A customer whose server would take their message isn't kept from it by another address** that
    keeps failing, or that has opted out, even after a restart.

## Other rules

### Addresses
- Besides case, addresses may differ in spaces around them, a dot after the domain, invisible
  characters, an accent that's typed separately and a domain's `xn--` form, and still be the same.
  `İ` isn't `i`, and a +tag or an apostrophe makes another address.
- An address isn't valid if it has a character that imitates an ASCII one, such as a full-width
  letter or a ligature, or has punctuation or a symbol outside ASCII. A domain that has one, or that
  the mail library can't put in ASCII, has to be written in its `xn--` form. A name in `aliases` has
  to be one that a valid address could have, though it needn't be on the list.
- An invalid row that a job has already mailed keeps its status. Once a full-width one is mended,
  it's another address, and is mailed again.

### The list and the notice
- A value is blank if it has only spaces, control characters and invisible ones. Empty rows are
  skipped, but a row that has only an address isn't empty, so it's blank in any section.
- Fields and columns match whatever their case. A field with no column holds back every message, and
  a mistyped one, such as `{{name}`, refuses the job. Spaces don't matter after a marker's `#` or
  `/`, and any other name that begins with one of those, such as `{{#accounts}}`, is a field.
- Rows have to agree on a field outside the sections even if a section has it too. `{{email}}` in a
  section is that row's own spelling.
- A detail gives one reason: an invalid address, an opt-out, or else the first in README.md's table.
  Its fields are in the order that they first come outside the sections, or for a blank in a section,
  inside them.
- `preview` also finds a row whose address isn't valid. It prints control characters as they'd be
  sent, and each line break as LF. A line break in a subject is sent as a space.
- Another sender isn't a change since sending, nor is CR LF for LF in the text. Opting out doesn't
  hide one.

### Opt-outs
- An opt-out list that's missing, or has a line that isn't an address, pauses a run until it's mended.
  Taking someone off it has no effect until the next run.
- A line with only stars before its @ isn't an address. Just one apostrophe is taken off a line, so
  `''ann@` covers `'ann@` and not `ann@`, and `'*@` covers a customer `*@`.
- Someone who opts out before their message is handed over, even during its conversation, is
  `suppressed` and never `expired`. If that's before their turn, they cost their domain neither a gap
  nor its place in line. Someone who opts out afterward keeps their status.

### Replies
- A 5xx reply is `refused` at any stage where it's read, and so is a server that can't take an
  international address. A 4xx reply is retried, and so is any other failure before the dot that ends
  the message.
- Connecting is given 10 s, whatever `reply_seconds` is. The answer to a message that has been handed
  over is awaited even past the deadline, but for only 30 s after Ctrl-C or SIGTERM.

### The journal and the ledger
- The journal records the address that was mailed, and a customer goes by the entries of all their
  names, even those that have left the list. Accepted outranks uncertain, then refused, then unsent,
  and among equals the latest counts. That entry gives the ledger's detail and time, and is the one
  that `changed since sent` compares with. `release` frees all of a customer's names, and counts the
  customer once.
- The ledger covers the list as it is now. An address that's taken off is still in the journal, so
  it isn't mailed again if it's put back. During a run, `status` shows a message whose answer is
  awaited as `uncertain`.
- A journal's torn last line is dropped, and any other damage or loss stops the job. A run whose
  journal is removed, cut short or added to by anyone else writes no ledger. Between runs, any
  ledger needs a journal, which has to give each of its accepted, refused and uncertain addresses
  that very status, even one that has left the list. It may do so under another of the domain's
  names, unless the ledger lists that one too. Removing both files starts the job afresh.
- A ledger's rows are ignored if it isn't UTF-8 CSV with the columns `address` and `status`, but if
  reading the file fails, the command stops with 3. A run that's refused at the start leaves the
  last ledger as it was.

### A domain's pace
- A domain starts each run with one conversation, and earns another for each acceptance. Pushback
  *slows* it: it goes back to one, and a gap between conversations doubles, from 1 s. The gap grows
  to 5 minutes for a 421, a 4xx before the recipient is named, a hang-up or silence, and only to 2 s
  for other deferrals. Each acceptance halves it.
- A deferral is about one mailbox, however many get it, if the recipient has been named, the reply
  isn't a 421, and the first word of its text is 4.2.x, with one to three digits for x.

### Retries
- A try is *dropped* if it gets a 421, a hang-up or silence once its address has been named. A domain's
  messages are of five kinds, from the likeliest to be accepted to the least: untried, put off in any
  other way, cut off, dropped, and dropped after a drop or a cut. A try that ends before the address
  is named leaves a dropped message's kind as it was.
- A run starts from the journal's count of each address's drops. That includes a try that was cut off
  after naming the address, and any failure that an earlier version recorded, but not a try that was
  ended by stopping the run.
- Untried messages and retries take turns. One that was cut off goes before both. Otherwise the retry
  that has been due longest goes, but one drop goes ahead of several.
- While a domain has a likelier message, waiting or under way, each kind of retry has one conversation
  at most. One that names its address and isn't accepted changes neither the domain's pace nor its
  place in line. It rests its own kind and the less likely ones, for five of the domain's gaps or else
  for a gap of its kind's own, which grows as a domain's does. If the domain's last counted
  conversation was quiet, the try's own length is added to each of the five. Any acceptance at the
  domain ends those rests and gaps.
- Retries that were cut off or dropped leave one of the domain's conversations for untried messages,
  unless it has none open and its last counted answer was pushback. Less likely retries stop counting
  against its pace 5 s after its last retry began, though not against `conversations_per_domain`. They
  go on counting if its last counted conversation was quiet and it has accepted nothing in this run.

### Sharing the conversations
*Half* is half of `conversations`, rounded down, but at least one. A conversation is *quiet* while it
has waited 5 s or more to connect, for one reply or to send the text, and hasn't handed its message
over.

- Domains that aren't slowed take turns. But the fastest that's ready goes first while slower ones
  hold more than half of the conversations under way, leaving out quiet ones and slowed domains'.
  Speed goes by whether a domain's last conversation took under 200 ms, 1 s or 5 s, or longer. One
  that hasn't finished any counts as the slowest.
- Slowed domains don't go ahead of the others, and start conversations only while they hold fewer
  than half. If theirs are all quiet, one whose last conversation wasn't may start, and keeps that
  conversation until it ends or goes quiet.
- When a domain has a message ready and lacks only a free conversation, other domains' quiet ones are
  cut off until they and those of slowed domains hold at most half. That counts as silence, and isn't
  done while sending is paused. A try is *spared* if that message's last try was cut off, or if its
  domain is slowed and its last conversation was quiet. A spared try counts as a slowed domain's, is
  never cut off, and has no room made for it.
- Overdue conversations are cut off first, oldest first, and then the youngest of the rest. Of the
  quiet ones that may be cut off, the oldest is never overdue. With a half of H, the one that has N
  older than it is overdue once it has waited H/N times the run's slowest reply, or at once if N is H
  or more. That reply counts as at least 5 s, and not at all if its try ended in a 421, a 4xx before
  the recipient, a hang-up or silence.
