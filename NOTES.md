# Notes

## Open questions
- **Where does a held message go in the ledger?** SPEC.md gives five statuses, and "held" isn't
  one. It is `suppressed`, since nobody was contacted, and its detail begins with `held back`. So
  is a row of the list that has no valid address.
- **Which addresses are the same?** Those that differ only in case, in spaces around them, in a dot
  after the domain or in how Unicode is spelled. `ann+shop@example.com` is not `ann@example.com`,
  for merging or for opting out, since only their server knows whether it is.
- **Are the servers ever real?** SPEC.md speaks only of stand-ins, so the job names its servers, and
  the conversation is plain SMTP, with no MX lookup, TLS or sign-in.

## Rules that must always hold
1. **Nobody gets the notice twice.** A message that may have been accepted is never sent again
   unless a person asks for that, even after a kill or a power cut, and however often its address
   is on the list.
2. **Nobody who opted out is contacted,** however either list spells their address.
3. **Nobody gets a notice with a hole in it.** A message with an unfilled field is held back and
   reported.
4. **The ledger tells the truth about everyone.** Each address is in it once. It says `accepted`
   only if a server said so, and a message that may have arrived is never called `expired` or
   `suppressed`.
5. **Nobody is given up on early.** A message that surely wasn't taken, and wasn't refused, is tried
   again until the deadline, and none is handed over after it.
6. **A domain that pushes back is slowed down, and the others carry on.**
