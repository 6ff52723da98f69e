# Notes

## Open questions
None.

## Rules that must always hold
"I" is a registrar.

1. If I reject a transfer in time, I keep the domain, whatever I've spent of my quota or my idempotency keys. Nothing approves that transfer later, even after a restart. A plain rejection leaves the domain unlocked.
2. If I stay silent until the deadline, the domain moves, and never sooner. A late answer can't undo that.
3. A domain always has exactly one registrar and at most one pending transfer, and only an approved transfer changes its registrar.
4. Nobody can request a domain that I've locked. If a lock races a request, the one that's recorded first wins and the other is refused. I can lift my lock, within my quota and while the disk has room, and nobody else can.
5. Before the deadline, one reject-and-lock always leaves my domain mine and locked, whatever a rival sends. It never undoes an approval that was due.
6. No transfer of my domain opens without its live code, and one code opens one transfer at most. Once my revocation or my lock has succeeded, or my token has been replaced, no earlier code opens one, and nor does any that the old token issued. That holds through any race, restart or change of clock.
7. Without the code, no other registrar can learn from the desk what it is, or whether my domain has one. A code is never saved or logged readably.
8. Nobody acts in my name, or outside their role.
9. I learn nothing of a transfer in which I have no part, beyond the domain's public status, who held my own domain before, and the hint in an id (below).
10. Every change to a domain is in its history, once, with what was done and in which transfer. Nothing else is, and history is never rewritten. A code has an event when it's issued, and when it's revoked while live, but none of its own for any other ending.
11. Only the operator and a domain's registrar can read its history, and the operator sees every event of every name.
12. With the default `KEEP_FREE_MB`, adding names or registrars, or the operator's issuing of codes, never uses the disk space kept for my rejection. Checking the free space just before each write is enough, though a write that has passed the check goes on if another program then fills the disk.

## Other rules

### Names and registrars
- A domain name is ASCII, with at least two labels and at most 253 bytes. Capitals and a final dot are ignored. An international name goes in its `xn--` form.
- Names are independent of each other: a.example.com doesn't move with example.com.
- A registrar's id is 1 to 63 lower-case letters, digits and inner hyphens.
- There's no limit on the number of registrars, and no registrar or name can be deleted.

### Transfers and locks
- A rejection is received when the desk takes it up, in the one order that all changes share. Waiting for the disk to save it doesn't count against the sender, but time on the network, or queued at an overloaded server, does.
- An outage doesn't extend a deadline. One that passes while the service is down, or can't save, is an approval.
- After the clock is set back by up to a minute, the desk's time only stands still until a restart. From then on it follows the clock.
- A domain arrives at its new registrar unlocked and with no code. After any transfer has closed, it can be requested again as soon as it has a new one.
- Locking a locked domain, or unlocking one that isn't locked, succeeds and changes nothing. That unlock leaves a code live.
- A transfer is 404 to a registrar that has no part in it.
- Transfers are listed oldest first, except that the operator's pending ones go by deadline.
- A transfer's id may hint at other requests. Ids sort in the order that they were made, so an id counts the requests just before it in the same millisecond. After the clock is set back, it counts those since, and shows when the last one before that was. It never shows their domains or registrars.

### Codes
- A code isn't tied to a gaining registrar, so any other registrar that has it may use it.
- A request's `code` is compared exactly, capitals and spaces included. One that's null, or isn't a string, is a `bad_code` like any other, so long as the body can be read.
- Replacing the gaining registrar's token, or changing `OPERATOR_TOKEN`, ends no code.
- Revoking a code that has already expired still ends it for good, so setting the clock back can't revive it.

### History
- An event's `by` is "registry:operator" for the operator, and null for an automatic approval. That approval's `at` and `closed_at` are when it was recorded, which may be after the deadline.
- A history's cursor is only good for the caller that got it.
- From the `registrar` of earlier events, a registrar can tell who held its domain, and between which two events it moved. Anyone could have looked up the holder at the time.

### The quota and the disk
- A request, unlock or issuing spends the quota even if it's refused or is a retry, so a retry under the same key can get 429 though the first try worked. Locks and the operator's issuing don't spend it.
- The quota refills steadily, and in full at a restart.
- A registrar that has used up its idempotency keys can still lock, unlock, issue and request without one.
- On a full disk, requests, unlocks and issuing get 507, and so does a lock of a locked domain under a new key.
- Below `KEEP_FREE_MB`, every well-formed `POST /domains`, `POST /registrars` or `POST /domains/:name/code` from the operator gets 507 `full`, even one that would be refused anyway, or a retry under a key whose first try worked.
- If asking the disk for its space fails, other than because it never reports it, those three calls get a 5xx and save nothing, unless the setting is 0.
- The free space is what's left to users other than root. If the data's store/ folder is linked to another disk, both disks need it.
