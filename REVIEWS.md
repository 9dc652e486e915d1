# Reviews

## 2027-01-07, at 6e2344f
I ran the built program against its stand-in and a scripted SMTP server. I tried odd addresses,
opt-out lines, CSV, templates and settings, about 35 odd replies, previews against decoded mail,
links, signals, two runs at once, 25 kills in one job, and lists of 250,000 rows. I also compared 300
drawn jobs with a model, each over five runs with new aliases, edits, opt-outs and releases. The
kills and the drawn jobs sent no second copy, and I found no bug in aliases.

### Bugs, worst first
**1. A large opt-out list that grows during a run all but stops the mail.**
- Input: 5,000 customers, `c{i}@d{i % 50}.example`, a stand-in with no rules, the default settings
  and a deadline 120 s away. opt-out.txt has 500,000 other addresses. During `send`, append one more
  unrelated address every 3 s.
- Right answer: `5000 accepted`, well before the deadline. README.md says that the file may grow
  during a run, and NOTES.md that nobody is given up on early. `status` reads this whole job in
  0.7 s, and without the appends `send` takes 14 s.
- What it did: `109 accepted, 4891 expired`, after 130 s. It also said `couldn't connect: the peer
  timed out` of the healthy server. With 300,000 opt-outs and one more every 2 s, it accepted 144.
  With 1,000,000 and one every 5 s, it accepted 79. It depends on timing: 300,000 and one a second
  finished, in 86 s against 7 s. With 100,000, every run finished.

**2. Someone who opted out is mailed, if their domain has `ς` or `ß` and is spelled in another case.**
- Input: the list has `ann@οδος.gr`, and opt-out.txt has `ANN@ΟΔΟΣ.GR`.
- Right answer: `1 suppressed`, and nobody is contacted. NOTES.md says that addresses are the same
  if they differ only in case, and that `ß` is `ss`. It does work that way before the @.
- What it did: it mailed `ann@xn--pxavbm.gr`, printed `1 accepted` and exited with 0. With both
  spellings on the list and no opt-out, it sent two messages, the second to `ANN@xn--pxavbq.gr`.
  Likewise, an opt-out of `ann@strasse.de` or `ann@STRASSE.DE` doesn't cover `ann@straße.de`.
- Such pairs can be registered as two domains. If the owner wants them kept apart, it's the rule in
  NOTES.md that's wrong.

**3. Customers who opt out during a run hold up the rest of a slowed domain, until they expire.**
- Input: 100 customers at a.example and then `last@a.example`, with a deadline 60 s away. The server
  greets its first connection with a 421 after 0.5 s, and accepts everything afterward. 0.3 s into
  the run, put the first 100 in opt-out.txt.
- Right answer: `1 accepted, 100 suppressed`, in seconds. NOTES.md's gap is between conversations,
  and those 100 have none. The job takes 2.5 s if they opt out before the run, or not at all.
- What it did: it made no further connection for 60 s, and printed `100 suppressed, 1 expired`. The
  ledger has `last@a.example` as `expired`, `not tried`.

**4. A name in `servers` with an invisible or full-width character is ignored without a word.**
- Input: `"servers": {"a.example\u200b": SECOND_SERVER}`, or the name `ａ.example`, and a list with
  `ann@a.example`.
- Right answer: use the second server, or refuse the job with 2. The ticket says that domains match
  in any spelling in `servers`, and `aliases` refuses such names.
- What it did: it sent Ann's notice through the default server, and exited with 0.

### For the owner to decide
I saw each of these. They follow README.md or NOTES.md, but could hurt someone.
- **One hiccup can rest a domain for minutes.** With `conversations_per_domain` of 10, a server
  answered its 10 open conversations with a 421 at the same moment, and was then well. Each doubles
  the gap, so nothing was tried in the two minutes that were left, and 140 of 200 expired. At the
  default of 4, the job took 19 s. Should one event count once?
- **A refusal of the sender is final for every customer.** A server that answered `MAIL FROM` with
  `530` left 500 customers `refused` in 1.4 s. `release` then has to be given each address.
- **A customer is only tried under their first row's name.** If `ann@old.example` gets a 550, her
  listed alias `ann@mail.example` isn't tried, even after `release` of that very name.
- **An alias that's added during a run doesn't reach that run.** The list had `bob@old.example`, and
  the opt-outs had `bob@mail.example`. Once the alias was added, `status` said `opted out`, and the
  run then mailed him. README.md says only that a run keeps its list and its notice.
- **Taking an alias away sends a second copy with no warning,** and exits with 0, when the ledger
  shows the name that was mailed. This is the open question in NOTES.md.
- **After a `release`, a lost journal isn't noticed.** I released one customer and removed the
  journal, and `send` mailed an accepted customer again. The same goes after a run that didn't finish.
- **An opt-out file that's replaced in place during a run, with the same size and time, isn't read
  again,** so the person who was newly on it was mailed. I had to set the time back to see this.
- **`ß` is `ss` before the @,** so `strauß@a.de` and `strauss@a.de` were one customer, and only the
  first was mailed. If they're two people, one's notice would name the other's accounts.

## 2027-01-07, second review, at bedb571
I looked where the first review didn't, and mostly at pacing, in real runs of up to 40 minutes against
the stand-in and a scripted server. I also tried refusals in the middle of the text, an endless
reply, `nohup`, a suspended run, full, closed and blocked output, a job that's moved during a run, odd
folder names, extreme settings, and 28 odd addresses against the check for an older journal. For
size, I tried 30,000 domains, 900 conversations and one customer with 200,000 rows. I saw no second
copy. I didn't try the four bugs above again, and the code hasn't changed since.

### Bugs, worst first
Bugs 5 and 6 keep to NOTES.md's detailed rules for pacing, so those may have to change too.

**5. One slow server that has many domains gets little or no mail, though it answers everything.**
- Input: 1,000 customers, `c{i}@d{i}.example`, the default settings with just `server`, and a
  deadline 300 s away. The server waits 12 s before each greeting, and then accepts at once.
- Right answer: about 400 accepted, which is 16 every 12 s. README.md says that "a server that
  answers within `reply_seconds` gets its mail", and NOTES.md's rule 7 that making room costs no
  message. No faster server was waiting for the room.
- What it did: `1000 expired`. It made 488 connections, and hung up on each before its greeting. With
  320 customers, who need 240 s, the first was accepted after 198 s, and it printed `80 accepted, 240
  expired`. Spread over 40 domains, 87 of the 320 expired. Over 4 domains, all were accepted in 264 s.
  With a wait of 6 s, all 320 were accepted too.

**6. Five addresses that a server hangs up on stop the rest of their domain until the deadline.**
- Input: `bad0@a.example` to `bad4@a.example`, and then 1,000 others at a.example, with a deadline 40
  minutes away. The server hangs up when one of the five is named, and accepts everyone else at
  once. The stand-in does that with the rule `bad0@a.example:recipient:hang_up`, and four like it.
- Right answer: `1000 accepted, 5 expired`. The domain accepted every other message that it was
  offered, so it should get its pace back. With the five at the end of the list, the 1,000 take 4 s.
- What it did: `5 accepted, 1000 expired`. The first was accepted after 511 s, and then one every
  384 s, with no sign of recovery.
- The five needn't be at the top, since a restart is enough. With one in each of the first five
  hundreds, an unbroken run had the 1,000 accepted in 33 s. I stopped the same job with SIGTERM after
  601, and ran it again. It got 5 more through in 39 minutes, and printed `606 accepted, 399 expired`.

**7. A 5xx in the middle of a large message is missed, if the server then hangs up.**
- Input: `ann@a.example`, a notice of 500 KB and a deadline 30 s away. After its 354, the server
  reads 1,000 bytes, replies `552 5.3.4 message too big`, and closes, at once or a second later.
- Right answer: `1 refused`, with that reply as the detail. NOTES.md says that a 5xx reply at any
  stage is `refused`, and it is for a notice of 300 KB.
- What it did: it tried four times, and printed `1 expired`, with the detail `hung up at body`. The
  server's reason isn't shown anywhere. It did the same at each size that I tried, up to 8 MB.

### For the owner to decide
I saw each of these. They follow README.md or NOTES.md, or neither rules them out.
- **Dead or full mailboxes keep a slowed domain slow,** since only an acceptance shortens the gap. A
  list had 100 mailboxes that get a 550, and then 100 good ones. After a single 421, none of the good
  ones was tried in the 90 s that were left. Without the 421, the job took 0.1 s. It's the same with
  `452 4.2.2`, and is a relative of bug 3. Should a prompt answer about a mailbox count as recovery?
- **A server that hangs up after every dot makes the whole list uncertain.** With 1,000 domains on
  one server, that took 7 s, and nothing stopped the run. `release` then has to be given each address.
- **Sixteen late answers to the dot stop everyone else,** as README.md warns. They took 90 s, with a
  deadline 60 s away, and the 100 customers behind them, at a prompt domain, expired.
- **A run doesn't see a change to the deadline.** I moved it into the past after 20 of 200 were
  accepted. `status` then showed 177 as `expired`, and the run went on to mail them all.
- **`Dear {name}` goes out as it's written,** with no warning, and so does `{ {name} }`. Only double
  braces are taken for a mistyped field.
- **Some bullets make an opt-out line another valid address.** With `-ann@a.example`,
  `*ann@a.example` or Word's bullet U+F0B7 right before the address, Ann stays `waiting`.
- **opt-out.txt can't be a link to a list that several jobs share.** A link out of the job's folder
  refuses the job with `access is denied`, so each job needs a copy that's kept up to date.
- **A stand-in's rule for `müller.de` or `b.example.` never matches,** and it doesn't say so. Mail to
  those very spellings was accepted, in spite of a rule to refuse it.
