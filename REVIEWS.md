# Reviews

## 2027-01-06, at 3646f44

One small bug, and five gaps for the owner to decide. "Simulated" means the committed server in a scene, with a simulated clock and disk. The rest was seen on the built program.

### Bug

**After the clock is set back a little, a rejection before the deadline is refused, and the domain moves** (simulated).

- **Input:** The period is 20 s, and bo requests ann's domain. The clock jumps 30 s ahead, the operator sends `PUT /policy`, and the clock is put right before any approval is recorded. At 09:00:00.27, ann's `GET /transfers/:id` shows `pending`, with the deadline 09:00:20.152. She rejects it at once.
- **Right answer:** 200, and ann keeps the domain. NOTES.md says that deadlines follow the machine's clock "even when it's set back, which extends one whose approval hasn't been recorded".
- **What it did:** 409, and the domain was bo's, 20 s before the deadline by that clock.

A test in src/deadlines.tests ("a rejection that was called late stays late…") expects this 409, so it and NOTES.md disagree.

### For the owner to decide

README.md or NOTES.md allows each of these, or leaves it to the store, but each can hurt a registrar.

1. **Should a rejection count from when it arrives?** Each uncached disk read was slowed by 300 ms, after a restart. A rejection sent 0.2 s before the deadline, just behind one lock of another domain, waited 21 s and got 409 `too_late`. The domain moved. Sent alone, it got 200. NOTES.md counts time in the queue against the sender, but speaks of overload, and this took one other call.
2. **Should a deadline run while the desk can't save a rejection?** With another writer taking all the space that a full disk freed, a rival's 53 locks used up the reserve. ann's rejection got 507, five days early, and again an hour later. She lost the domain by "silence" (simulated). With no other writer, the reserve took 30,000 locks and then her rejection.
3. **Should the desk trust any jump of the clock?** A clock that was six days fast for two minutes approved a new transfer for good. Setting it back an hour let a code open a transfer after it had been refused as expired (both simulated).
4. **Should it start on a journal that's been cut short?** After `kill -9`, I cut the journal inside an acknowledged rejection. The server started with one line in its log, and the transfer was pending again, past its deadline. It can't tell that from a write torn by the crash. After a clean stop it refuses to start.
5. **Is a long history fast enough for a registrar?** One day's quota lets a holder leave its successor 200,000 events, by locking and unlocking. Reading them all took the new registrar 103 s, and the operator 1.7 s. With `limit=1000` it was 10 s and 0.9 s.

The open question on earlier holders also stands as NOTES.md has it: after ann to bo to cy, cy can see that the domain went from ann to bo.

### Tried, with nothing wrong

- 104,000 random calls from 24 callers on 40 domains, with one-second deadlines and codes, through eight `kill -9`s. No acknowledged request or answer was lost, no code worked twice, and each closing was on the right side of its deadline. Each registrar's paged lists and history matched its share of the operator's.
- Strangers, wrong roles, a replaced token, and repeated, reused and oversized idempotency keys.
- Odd names, codes and bodies, the limits of the period and of a code's life, and cursors that were negative, huge, or another caller's or domain's.
- The quota, `KEEP_FREE_MB`, a second server on the same data, data behind a link, and a missing journal. A search of the data and the log for five codes and tokens found none.
- A rival flooding a long history's last page from up to 8,000 connections, or 2,000 with 64 MB of memory. Rejections took 20 ms at most.
- Registrars added until 48 MB was full, at 186,000. A rejection was still saved, though README.md warns that it may not be.

Not settled: scenes with a `:stalled` store folder ran out of time, and I didn't find why. Gap 1 is the nearest case on the built program.
