# Notes

## Open questions
- May silent domains cost a slow server some of its pace? A server that takes over 10 s can only be
  told from them by waiting, so some silent conversations are now left open. Prompt domains wait no
  longer for that. But behind silent domains, a server that takes 5 to 10 s and has hundreds of domains
  gets up to a third less mail than it did, though still over half of `conversations`.

## Rules that must always hold
1. **Nobody gets the notice twice.** A message that may have been accepted is never sent again
   unless a person asks for that, even after a kill or a power cut, and however often its address
   is on the list, in any spelling and under whichever of its domain's names. No change to the list
   or the notice sends it again, and nor does a new alias. Even an older journal doesn't send it again
   to anyone whom the ledger lists as accepted or uncertain.
2. **Nobody who opted out is contacted,** however either list spells their address, and under
   whichever of its domain's names. One that's copied from the ledger into the opt-out list is never
   contacted.
3. **Nobody gets a notice with a hole in it.** A message with an unfilled field is held back and
   reported.
4. **The ledger tells the truth about everyone.** Each address is in it once. It says `accepted`
   only if a server said so, and a message that may have arrived is never called `expired` or
   `suppressed`.
5. **Nobody is given up on early.** A message that surely wasn't taken, and wasn't refused, is tried
   again until the deadline, and none is handed over after it.
6. **A domain that pushes back on everyone is slowed down, and the others carry on.** One that falls
   silent before it's handed a message keeps them waiting for seconds, not minutes. Slow servers
   don't starve a prompt one, or it them.
7. **Making room costs no message.** It never leaves one uncertain, sends one twice or gives up on
   one, and a server that answers within `reply_seconds` isn't cut off on every try. It gets mail
   steadily, however many domains it has.
8. **No more conversations are open than the job allows.**
9. **No account is left out, or mixed with another.** A notice that goes has every one of that
   customer's rows in each section, and never fills a section from two rows at once.
10. **`preview` shows exactly the subject and text that `send` would hand over.**
11. **Rows that differ only by an alias are one customer,** and `aliases` merges no other rows.
12. **Mail goes only to an address that's written on the list.**
13. **A customer whose server would take their message isn't kept from it by another address** that
    keeps failing, or that has opted out, even after a restart.

## Other rules
- A held message is `suppressed`, and its detail begins with `held back`. So is a row of the list
  that has no valid address.
- Addresses are the same if they differ only in case, in spaces around them, in a dot after the
  domain or in how Unicode is spelled. That covers invisible characters, an accent that's typed
  separately and a domain's `xn--` form. One rule of case holds on both sides of the @, and inside
  an `xn--` form: `ß` is `ss`, `ς` is `σ`, and `İ` isn't `i`. An address with a +tag is another, for
  merging and for opting out.
- An address isn't valid if it has a character that imitates an ASCII one, such as a full-width
  letter or a ligature, since a server may take it for someone else's. Nor is it valid with
  punctuation or a symbol outside ASCII. A domain that has one, or that the mail library can't put
  in ASCII, has to be written in its `xn--` form.
- A name in `aliases` isn't a domain if no valid address could have it, as when it has a full-width
  or an invisible character. An alias needn't be on the list.
- The journal records the address that was mailed, and a customer goes by the entries of all their
  names, even those that have left the list. Accepted outranks uncertain, which outranks refused,
  which outranks unsent. Among equals the latest counts. That entry gives the ledger's detail and
  time, and is the one that `changed since sent` compares with.
- An invalid row that a job has already mailed keeps its status. Once a full-width one is mended,
  it's another address, and is mailed again.
- The job names its servers, and they're spoken to in plain SMTP.
- A value is blank if it has only spaces, control characters and invisible ones, such as U+200B.
- Empty rows are skipped. A row that has only an address isn't empty, so it's blank in any section.
- Outside the sections, a field takes the first value that isn't blank. Rows that give it different
  values hold the message back, unless it's `email` or is in `first_wins`. That's so even if a
  section has the field too.
- A section is written once for each row, skipping one whose values for its fields all came in one
  earlier row. `{{email}}` in a section is that row's own spelling. A blank there holds the message.
- Spaces don't matter after a marker's `#` or `/` either. Any other name that begins with one of
  those, such as `{{#accounts}}`, is an ordinary field.
- A detail gives one reason: an invalid address, an opt-out, a missing value outside the sections,
  disagreement, or else a blank in a section. Its fields are in the order that they first come
  outside the sections, or for the last reason, inside them.
- `preview` also finds a row whose address isn't valid. It takes an address without the ledger's
  added apostrophe, as `release` does. It prints control characters as they'd be sent, and each line
  break as LF. It goes by the files as they are now, which a run that's under way may not have seen.
- An accepted or uncertain customer is marked `changed since sent` while their subject or text
  differs from the last that was handed over, or their rows would hold it back, even if they've since
  opted out. Another sender isn't a change, nor is CR LF for LF in the text. What earlier versions
  sent is never marked.
- A run reads the list and the notice once, so a change during it is marked by the next command.
- Fields and columns match whatever their case. A field with no column holds back every message, and
  a mistyped one, such as `{{name}`, refuses the job. A line break in a subject is sent as a space.
- An opt-out list that's missing, or has a line that isn't an address, refuses the job. During a run
  it pauses sending until it's mended. Taking someone off it has no effect until the next run.
- In the opt-out list, a line with only stars before its @ isn't an address. Just one apostrophe is
  taken off a line, so `''ann@` covers `'ann@` and not `ann@`, and `'*@` covers a customer `*@`.
  Addresses that differ by an apostrophe are two customers.
- Someone who opts out during their conversation doesn't get the message. Someone who opts out
  afterward keeps their status. Someone who opts out before their turn costs their domain neither a
  gap nor its place in line.
- A 5xx reply at any stage is `refused`, and so is a server that can't take an international address.
  A 4xx reply is retried, and so is any other failure before the dot that ends the message.
- Connecting is given 10 s, whatever `reply_seconds` is.
- A retry waits 2 s, and then twice as long each time, up to 15 minutes.
- A domain starts with one conversation, and earns another for each acceptance. Pushback takes it
  back to one, and doubles a gap between conversations, from 1 s. That gap grows to 5 minutes for a
  421, a 4xx before the recipient is named, a hang-up or silence. For other deferrals it grows only
  to 2 s, so that greylisting can't stall a domain. Each run starts its paces afresh.
- A try is *dropped* if it gets a 421, a hang-up or silence once its address has been named. A domain's
  messages are of five kinds, from the likeliest to be accepted to the least: untried, put off in any
  other way, cut off, dropped, and dropped after a drop or a cut. A try that ends before the address
  is named leaves a dropped message's kind as it was. A run starts from the journal's count of drops,
  in which any failure that an earlier version recorded is one.
- Untried messages and retries take turns. One that was cut off goes before both. Otherwise the retry
  that has been due longest goes, but one drop goes ahead of several.
- While a domain has a likelier message, waiting or under way, a retry that names its address and
  isn't accepted changes neither the domain's pace nor its place in line. It rests its own kind and
  the less likely ones, for five of the domain's gaps or else for a gap of its kind's own, which grows
  as a domain's does. If the domain's last counted conversation was quiet, the try's own length is
  added to each of the five. Any acceptance at the domain ends those rests and gaps.
- While there's a likelier message, each kind of retry has one conversation at most. Those that were
  cut off or dropped leave one of the domain's conversations for untried messages, unless it has none
  open and its last counted answer was pushback.
- Less likely retries stop counting against a domain's pace 5 s after its last retry began, though not
  against `conversations_per_domain`. They go on counting if its last counted conversation was quiet
  and it has accepted nothing in this run.
- A deferral that's about one mailbox isn't pushback, however many of a domain's get it. Its code
  4.2.x has to be the first word of the text, with one to three digits for x.
- Slowed domains start conversations only while they hold fewer than half of them. Half is rounded
  down, but is at least one. If theirs are all quiet, one whose last conversation wasn't may start.
  It keeps that conversation until it ends or goes quiet. A slowed domain doesn't go ahead of
  unslowed ones.
- Domains that aren't slowed take turns. But the fastest that's ready goes first while slower ones
  hold more than half of the conversations under way, leaving out quiet ones and slowed domains'.
  Speed goes by whether a domain's last conversation took under 200 ms, 1 s or 5 s, or longer. One
  that hasn't finished any counts as the slowest.
- A conversation is *quiet* while it has waited 5 s or more to connect, for one reply or to send the
  text, and hasn't handed its message over. Each wait is timed by itself.
- While a domain that isn't slowed has a message ready and lacks only a free conversation, quiet
  conversations and those of slowed domains together hold at most half. Quiet ones are cut off to
  keep to that, which counts as silence.
- Those that are overdue are cut off first, oldest first, and then the youngest of the rest. Of the
  quiet ones that may be cut off, the oldest is never overdue. With a half of H, the one that has N
  older than it is overdue once it has waited H/N times the run's slowest reply, or at once if N is H
  or more. That reply counts as at least 5 s, and not at all if its try ended in a 421, a 4xx before
  the recipient, a hang-up or silence.
- Room is made in the same way for a slowed domain whose last conversation wasn't quiet. Nothing is
  cut off for its own domain's sake, or while sending is paused.
- A try isn't cut off if that message's last try was, or if its domain is slowed and its last
  conversation was quiet. Such a try counts as a slowed domain's, and no room is made for it.
- The answer to a message that has been handed over is awaited for twice `reply_seconds`, even past
  the deadline. After Ctrl-C or SIGTERM it's awaited for 30 s, and no ledger is written.
- Someone who has opted out by the end of a run is `suppressed`, and not `expired`.
- `expired` and `suppressed` aren't final. A later run sends those that a new deadline or a mended
  list allows.
- `release` takes only uncertain or refused customers, who then count as never sent under any of
  their names. It counts each customer once.
- `status` also shows `waiting` before the deadline. During a run, it shows a message whose answer is
  awaited as `uncertain`.
- The ledger covers the list as it is now. An address that's taken off is still in the journal, so
  it isn't mailed again if it's put back.
- A journal's torn last line is dropped. Any other damage stops every command on that job.
- A run whose journal is removed, cut short or added to by anyone else stops, and writes no ledger.
- A job that has a ledger and no journal stops every command, even if the ledger can't be read as
  one. Removing both starts it afresh.
- `release` removes the ledger, as a run does when it starts. Until a run next finishes, an older
  journal isn't noticed.
- The journal has to give each accepted, refused or uncertain address in the ledger that very
  status, even one that has left the list. It may do so under another of the domain's names, unless
  the ledger lists that one too. A ledger is ignored if it isn't UTF-8 CSV with the columns `address`
  and `status`. If reading the file fails, the command stops with 3.
- A run that's refused at the start leaves the last ledger as it was.
