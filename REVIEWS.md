# Reviews

## 2027-01-06, at 3646f44

One small bug, and five gaps for the owner to decide. "Simulated" means the committed server in a scene, with a simulated clock and disk. The rest was seen on the built program.

### Bug

**After the clock is set back a little, a rejection before the deadline is refused, and the domain moves** (simulated).

- **Input:** The period is 20 s, and bo requests ann's domain. The clock jumps 30 s ahead, the operator sends `PUT /policy`, and the clock is put right before any approval is recorded. At 09:00:00.27, ann's `GET /transfers/:id` shows `pending`, with the deadline 09:00:20.152. She rejects it at once.
- **Right answer:** 200, and ann keeps the domain. NOTES.md says that deadlines follow the machine's clock "even when it's set back, which extends one whose approval hasn't been recorded".
- **What it did:** 409, and the domain was bo's, 20 s before the deadline by that clock.

A test in src/deadlines.tests ("a rejection that was called late stays late…") expects this 409, so it and NOTES.md disagree.

### For the owner to decide

README.md or NOTES.md allows each of these, or leaves it to the store, but each can hurt a registrar.

1. **Should a rejection count from when it arrives?** Each uncached disk read was slowed by 300 ms, after a restart. A rejection sent 0.2 s before the deadline, just behind one lock of another domain, waited 21 s and got 409 `too_late`. The domain moved. Sent alone, it got 200. NOTES.md counts time in the queue against the sender, but speaks of overload, and this took one other call.
2. **Should a deadline run while the desk can't save a rejection?** With another writer taking all the space that a full disk freed, a rival's 53 locks used up the reserve. ann's rejection got 507, five days early, and again an hour later. She lost the domain by "silence" (simulated). With no other writer, the reserve took 30,000 locks and then her rejection.
3. **Should the desk trust any jump of the clock?** A clock that was six days fast for two minutes approved a new transfer for good. Setting it back an hour let a code open a transfer after it had been refused as expired (both simulated).
4. **Should it start on a journal that's been cut short?** After `kill -9`, I cut the journal inside an acknowledged rejection. The server started with one line in its log, and the transfer was pending again, past its deadline. It can't tell that from a write torn by the crash. After a clean stop it refuses to start.
5. **Is a long history fast enough for a registrar?** One day's quota lets a holder leave its successor 200,000 events, by locking and unlocking. Reading them all took the new registrar 103 s, and the operator 1.7 s. With `limit=1000` it was 10 s and 0.9 s.

The open question on earlier holders also stands as NOTES.md has it: after ann to bo to cy, cy can see that the domain went from ann to bo.

### Tried, with nothing wrong

- 104,000 random calls from 24 callers on 40 domains, with one-second deadlines and codes, through eight `kill -9`s. No acknowledged request or answer was lost, no code worked twice, and each closing was on the right side of its deadline. Each registrar's paged lists and history matched its share of the operator's.
- Strangers, wrong roles, a replaced token, and repeated, reused and oversized idempotency keys.
- Odd names, codes and bodies, the limits of the period and of a code's life, and cursors that were negative, huge, or another caller's or domain's.
- The quota, `KEEP_FREE_MB`, a second server on the same data, data behind a link, and a missing journal. A search of the data and the log for five codes and tokens found none.
- A rival flooding a long history's last page from up to 8,000 connections, or 2,000 with 64 MB of memory. Rejections took 20 ms at most.
- Registrars added until 48 MB was full, at 186,000. A rejection was still saved, though README.md warns that it may not be.

Not settled: scenes with a `:stalled` store folder ran out of time, and I didn't find why. Gap 1 is the nearest case on the built program.

## 2027-01-06, a second review, at a536ed3

No new bug, and five more gaps for the owner to decide. All of this was seen on the built program. The code hasn't changed since the review above, so its bug and gaps stand.

### For the owner to decide

1. **Should the operator be able to hold automatic approvals after a restore?** I copied the stopped server's data with bo's request pending. ann then called reject-and-lock, revoked another domain's code and had her token replaced, all with 200. After the deadline I started on the copy. The transfer was approved within 0.1 s, before anyone could act, and the revoked code and the old token both worked again. Any restore loses later writes, but here that gives a domain away, and the operator can't move it back by itself. README.md says that "going back takes a backup", with no warning.
2. **Should `/healthz` fail while rejections can't be saved?** I replaced the journal with a copy of itself while the server ran. All 66 of ann's rejections got 503, up to the deadline, and `/healthz` got 200 after each. After a restart the domain was bo's. It also stayed 200 when one flipped bit in a table's file gave 500 to as many as 27 of 40,000 rejections, or to a page of `GET /transfers?pending=true`. Only the log tells the operator, and deadlines run meanwhile.
3. **Should a registrar be able to fill the log without spending its quota?** With `DAILY_QUOTA=1`, bo sent `POST /transfers/1/reject` 100,000 times in 3 s. Each got 404, and the log grew by 20 MB, which is over 20 GB an hour. The same calls with a bad token added 64 KB. README.md warns that a log on the data's disk can take the reserve, but not that a rival can drive it. That would be the other writer in gap 2 of the review above. I didn't fill a disk this way.
4. **Should replacing a leaked token end its codes?** With ann's token I unlocked her domain and issued a 30-day code. The operator replaced the token, bo's request with that code still got 201, and silence moved the domain. NOTES.md allows it, but README.md doesn't tell her to check her locks and codes after a leak.
5. **Should README.md name `DATA_THERE`?** Restarted with its data folder moved away, the desk logged a warning and served an empty registry, where a pending transfer was 404. With `DATA_THERE=1` it refuses to start.

### Tried, with nothing wrong

- **A stalled disk.** With each sync held for 10 to 45 s, a rejection sent 3 to 4 s before the deadline was always kept, even behind 700 other writes or through a SIGTERM. I didn't rerun the `:stalled` scenes that the review above left unsettled.
- **A backlog.** 100,000 transfers fell due after a `kill -9`. Each was approved once, within 13 s of the restart, and the calls that I made meanwhile took under 10 ms. A one-second deadline made after a year-long one fired on time.
- **Upgrades** of 6,000 names and 4,000 transfers written by the builds of 76c0cd0 and 389bf5b, after a clean stop and after a kill. Lists, histories and a stored reply were the same. Going back after a code was issued was refused, and harmed nothing.
- **Files.** With the data folder moved, removed or swapped while in use, or the journal emptied, no rejection was acknowledged. A missing, short or swapped table stops the start. A linked store/ works once it's in `MORE_DATA`.
- **The shape of a call.** Rejections with bodies, browser and proxy headers, HTTP/1.0 or an early hang-up. Pipelined locks, misspelled and doubled fields, and 16 calls at once under one idempotency key.
- **A code in the wrong place,** such as the path, the query, the token, the idempotency key or broken JSON. None reached the log or the data readably.
- **Crowding out a rejection,** by 3,000 connections with unfinished bodies or unread replies, 100,000 bad tokens, a limit of 1,024 open files, or a log that's blocked or full. A SIGTERM amid 20,000 rejections lost none that was acknowledged.
- **A history of a million events.** Its last page took 0.23 s. While 3,000 connections asked for it, and were mostly refused, another registrar's polls and rejections took 5 ms at most.
- README.md's example of a transfer, operator's tokens with inner spaces, punctuation and accents, and the quota across 40 connections.
