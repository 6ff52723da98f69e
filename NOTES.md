# Notes

## Open questions
- **Should the number of registrars be limited?** It isn't. Registrars are kept in memory, which `KEEP_FREE_MB` doesn't watch, so enough of them can fill it, and rejections then get 507. That took about 135,000 in 48 MB. Stopping it would take a fixed limit, or a setting for how much memory to keep free.
- **Is it enough that free space is checked just before a write?** The store can't ask the disk during one. So if another program takes all of the free space at a stroke, the registrations that are already waiting to be saved go into the reserve. That gap in rule 12 is limited to the requests that are running at that moment.

## Rules that must always hold
1. If I reject a transfer in time, I keep the domain, whatever I've spent of my quota or my idempotency keys. Nothing approves that transfer later, even after a restart.
2. If I stay silent until the deadline, the domain moves, and never sooner. A late answer can't undo that.
3. A domain always has exactly one registrar, and only an approved transfer changes it.
4. A domain has at most one pending transfer.
5. Nobody can request a domain that I've locked. If a lock races a request, the one that's recorded first wins and the other is refused.
6. Nobody acts in my name, or outside their role.
7. Every change to a domain is in its history, once, with what was done and in which transfer. Nothing else is, and history is never rewritten.
8. I can lift the lock on my domain, within my quota and while the disk has room, and nobody else can.
9. I learn nothing of a transfer in which I have no part, beyond the domain's public status and the hint in an id (below).
10. Before the deadline, one reject-and-lock always leaves my domain mine and locked, whatever a rival sends, and no later request opens until I unlock it.
11. That call never undoes an approval that was due.
12. With the default `KEEP_FREE_MB`, adding names or registrars never uses the disk space kept for my rejection.

## Other rules
- A rejection is received when the desk takes it up, in the one order that all changes share. Waiting for the disk to save it doesn't count against the sender, but time on the network, or queued at an overloaded server, does.
- An outage doesn't extend a deadline. One that passes while the service is down, or can't save, is an approval.
- Deadlines follow the machine's clock, even when it's set back, which extends one whose approval hasn't been recorded. A recorded approval never reopens.
- A request needs no authorization code, so any registrar may ask for any unlocked name.
- A transfer's id may hint at other requests. Ids sort in the order that they were made, so an id counts the requests just before it in the same millisecond. After the clock is set back, it counts those since, and shows when the last one before that was. It never shows their domains or registrars.
- The operator enters names and registrars. Neither can be deleted.
- A domain name is ASCII, with at least two labels and at most 253 bytes. Capitals and a final dot are ignored. An international name goes in its `xn--` form.
- Names are independent of each other: a.example.com doesn't move with example.com.
- A registrar's id is 1 to 63 lower-case letters, digits and inner hyphens.
- The operator can't request, answer, cancel, lock or unlock for a registrar.
- A transfer is 404 to a registrar that has no part in it.
- A domain arrives unlocked, and can be requested again at once, as it can after a rejection or a cancellation.
- Locking a locked domain, or unlocking one that isn't locked, succeeds and adds nothing to its history. Refused attempts aren't in the history either.
- In history, `by` is "registry:operator" for the operator, and null for an automatic approval. That approval's `at` and `closed_at` are when it was recorded, which may be after the deadline.
- Transfers are listed oldest first, except that the operator's pending ones go by deadline.
- Nobody is notified of a request, so a registrar has to poll `GET /transfers?pending=true`.
- A refused request or unlock also spends the quota. The quota refills steadily, and in full at a restart. Over it, the reply is 429. Answers, locks and reject-and-lock never spend it.
- A retry spends the quota too, so one under the same key can get 429 though the first try worked.
- A registrar that has used up its idempotency keys can still lock, unlock and request without one.
- On a full disk, answers, automatic approvals, locks and reject-and-lock are saved in the store's reserve. Requests and unlocks get 507, and so does a lock of a locked domain under a new key.
- Below `KEEP_FREE_MB`, every well-formed `POST /domains` or `POST /registrars` from the operator gets 507 `full`, even a duplicate, or a retry under a key whose first try worked.
- The free space is what's left to users other than root. If the data's store/ folder is linked to another disk, both disks need it.
- If asking the disk for its space fails, other than because it never reports it, those two calls get a 5xx and save nothing, unless the setting is 0.
