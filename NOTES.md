# Notes

## Open questions
None.

## Rules that must always hold
1. If I reject a transfer in time, I keep the domain, whatever I've spent of my quota or my idempotency keys. Nothing approves that transfer later, even after a restart.
2. If I stay silent until the deadline, the domain moves, and never sooner. A late answer can't undo that.
3. A domain always has exactly one registrar, and only an approved transfer changes it.
4. A domain has at most one pending transfer.
5. Nobody can request a domain that I've locked. If a lock races a request, the one that's recorded first wins and the other is refused.
6. Nobody acts in my name, or outside their role.
7. Every change to a domain is in its history, once, with what was done and in which transfer. Nothing else is, and history is never rewritten. A code has an event when it's issued, and when it's revoked while live, but none of its own for any other ending.
8. I can lift the lock on my domain, within my quota and while the disk has room, and nobody else can.
9. I learn nothing of a transfer in which I have no part, beyond the domain's public status, who held my own domain before, and the hint in an id (below).
10. Before the deadline, one reject-and-lock always leaves my domain mine and locked, whatever a rival sends, and no later request opens until I unlock it.
11. That call never undoes an approval that was due.
12. With the default `KEEP_FREE_MB`, adding names or registrars, or the operator's issuing of codes, never uses the disk space kept for my rejection. Checking the free space just before each write is enough, though a write that has passed the check goes on if another program then fills the disk.
13. No transfer of my domain opens without its live code, and one code opens one transfer at most, through any race or restart.
14. Once my revocation or my lock has succeeded, no earlier code opens a transfer.
15. Without the code, no other registrar can learn from the desk what it is, or whether my domain has one.
16. A code is never saved or logged readably.
17. A plain rejection leaves my domain unlocked.
18. Only the operator and a domain's registrar can read its history.
19. The operator sees every event of every name.
20. Once my token is replaced, no earlier code of my domains, nor any issued with the old token, opens a transfer, through any race, restart or change of clock.

## Other rules
- A rejection is received when the desk takes it up, in the one order that all changes share. Waiting for the disk to save it doesn't count against the sender, but time on the network, or queued at an overloaded server, does.
- An outage doesn't extend a deadline. One that passes while the service is down, or can't save, is an approval.
- Deadlines follow the machine's clock. Setting it back by over a minute extends one whose approval hasn't been recorded. A smaller step may not: until a restart, the desk's time stands still at the latest that a write has seen, and if that's past the deadline, an answer gets 409 `too_late`. A recorded approval never reopens.
- A code's expiry follows that clock too, so setting it back can revive a code that has only expired. One that was used, replaced, locked out or ended by a new token never comes back, and nor does one that was revoked, even after it had expired.
- Only the token of a domain's registrar ends its code. Replacing the gaining registrar's, or changing `OPERATOR_TOKEN`, ends none.
- A code isn't tied to a gaining registrar, so any other registrar that has it may use it.
- A request's `code` is compared exactly, capitals and spaces included. One that's null, or isn't a string, is a `bad_code` like any other, so long as the body can be read.
- A transfer's id may hint at other requests. Ids sort in the order that they were made, so an id counts the requests just before it in the same millisecond. After the clock is set back, it counts those since, and shows when the last one before that was. It never shows their domains or registrars.
- The operator enters names and registrars. Neither can be deleted.
- The number of registrars is unlimited, though they're kept in memory, which `KEEP_FREE_MB` doesn't watch.
- A domain name is ASCII, with at least two labels and at most 253 bytes. Capitals and a final dot are ignored. An international name goes in its `xn--` form.
- Names are independent of each other: a.example.com doesn't move with example.com.
- A registrar's id is 1 to 63 lower-case letters, digits and inner hyphens.
- The operator can't request, answer, cancel, lock or unlock for a registrar. It can issue and revoke any domain's code.
- A transfer is 404 to a registrar that has no part in it.
- A domain arrives unlocked, with no code, and can be requested again as soon as it has a new one, as it can after a rejection or a cancellation.
- Locking a locked domain, or unlocking one that isn't locked, succeeds and adds nothing to its history. That unlock leaves a code live. Refused attempts aren't in the history either.
- In history, `by` is "registry:operator" for the operator, and null for an automatic approval. That approval's `at` and `closed_at` are when it was recorded, which may be after the deadline.
- A registrar's history leaves out each transfer in which it was neither side, however that ended. Its `number` and `next` count only the events that it's shown, so they may differ from the operator's, and a cursor is only good for the caller that got it.
- A registrar's history has every earlier holder's registration, locks and codes. From their `registrar` it can tell who held the domain, and between which two events it moved. Anyone could have looked up the holder at the time.
- While an approval is due but not yet recorded, the history is still the old registrar's to read.
- Transfers are listed oldest first, except that the operator's pending ones go by deadline.
- Nobody is notified of a request, so a registrar has to poll `GET /transfers?pending=true`.
- A refused request, unlock or issuing also spends the quota, though the operator's issuing doesn't. The quota refills steadily, and in full at a restart. Over it, the reply is 429. Answers, locks, reject-and-lock and revocations never spend it.
- A retry spends the quota too, so one under the same key can get 429 though the first try worked.
- A registrar that has used up its idempotency keys can still lock, unlock, issue and request without one.
- On a full disk, answers, automatic approvals, locks, reject-and-lock and revocations are saved in the store's reserve. Requests, unlocks and issuing get 507, and so does a lock of a locked domain under a new key.
- Below `KEEP_FREE_MB`, every well-formed `POST /domains`, `POST /registrars` or `POST /domains/:name/code` from the operator gets 507 `full`, even one that would be refused anyway, or a retry under a key whose first try worked.
- The free space is what's left to users other than root. If the data's store/ folder is linked to another disk, both disks need it.
- If asking the disk for its space fails, other than because it never reports it, those three calls get a 5xx and save nothing, unless the setting is 0.
