# mailer

Sends a personalized notice, once, to a fixed list. See SPEC.md and NOTES.md.
