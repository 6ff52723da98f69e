# Domain Transfer Desk

An HTTP service where registrars move domain names between them. The customer gets an authorization code from the losing registrar, and the gaining one requests a transfer with it. The losing one then has until a deadline to approve or reject it. Silence approves it. A registrar can lock its domains against requests, and read their history. The registry's operator sets the response period and reviews each name's history.

## Running it

    stet build
    export OPERATOR_TOKEN=$(openssl rand -hex 24)
    tmp/main &

| Setting | Default | |
|-|-|-|
| `OPERATOR_TOKEN` | required | The operator's token, of at least 16 bytes |
| `HOST`, `PORT` | 127.0.0.1, 8080 | Where it listens. Put a proxy with TLS in front of it |
| `HOSTS` | | The host names that it answers to |
| `DATA` | data | The folder for its data |
| `DATA_THERE` | | With 1, the desk refuses to start without its data. Otherwise it would serve an empty registry |
| `MORE_DATA` | | If the data's store/ folder is a link to another place, that place has to be named here |
| `DAILY_QUOTA` | 100000 | How many transfer requests, unlocks and calls for a new code one registrar may send in a day |
| `KEEP_FREE_MB` | 1000 | While the data's disk has fewer megabytes (of 1,000,000 bytes) free, new names and registrars, and the operator's new codes, get 507. With 0, or a disk that doesn't report its space, they're let through |

A whole transfer, from the same shell:

    call() { token=$1 path=$2; shift 2; curl -s -H "authorization: Bearer $token" "127.0.0.1:8080$path" "$@"; }
    field() { python3 -c "import json, sys; print(json.load(sys.stdin)['$1'])"; }

    ann=$(call $OPERATOR_TOKEN /registrars --json '{"id": "ann"}' | field token)
    bo=$(call $OPERATOR_TOKEN /registrars --json '{"id": "bo"}' | field token)
    call $OPERATOR_TOKEN /domains --json '{"name": "example.com", "registrar": "ann"}'

    code=$(call $ann /domains/example.com/code --json '{}' | field code)
    id=$(call $bo /transfers --json '{"domain": "example.com", "code": "'$code'"}' | field id)
    call $ann '/transfers?pending=true'
    call $ann /transfers/$id/approve -X POST
    call $OPERATOR_TOKEN /domains/example.com/history

## The API

Every route but `GET /healthz` needs `authorization: Bearer TOKEN`.

| Route | Who | |
|-|-|-|
| `POST /registrars` `{"id"}` | operator | Adds a registrar. The reply has its `token`, which is shown only once |
| `POST /registrars/:id/token` | operator | Replaces its token, and ends every code on its domains |
| `GET /registrars` | operator | Lists the registrars |
| `PUT /policy` `{"response_seconds"}` | operator | Sets the response period, from a second to 365 days. It starts at five days |
| `GET /policy` | any | Shows it |
| `POST /domains` `{"name", "registrar"}` | operator | Registers a name |
| `GET /domains/:name` | any | Its `registrar`, its `code_expires_at`, and its `status`: `unlocked`, `locked` or `pending` |
| `GET /domains` | any | A registrar's own domains, or all of them for the operator |
| `GET /domains/:name/history` | its registrar, operator | Its events, oldest first. A registrar isn't shown transfers between others |
| `PUT`, `DELETE /domains/:name/lock` | its registrar | Locks or unlocks it |
| `POST /domains/:name/reject-and-lock` | its registrar | Rejects any pending transfer and locks it, in one step. The reply has the domain's fields, and `rejected`: that transfer's id, or null |
| `POST /domains/:name/code` `{"valid_seconds"}` | its registrar, operator | Issues a code for an unlocked domain, valid for a second to 30 days, or 14 days with `{}`. The reply has `name`, `expires_at` and the `code`, which is shown only once |
| `DELETE /domains/:name/code` | its registrar, operator | Revokes it. The reply has `name`, and `revoked`: whether this call ended a live code |
| `POST /transfers` `{"domain", "code"}` | another registrar | Requests a transfer to the caller, and uses up the code |
| `POST /transfers/:id/approve`, `/reject` | losing registrar | Answers it |
| `POST /transfers/:id/cancel` | gaining registrar | Withdraws it |
| `GET /transfers/:id` | either side, operator | Its `status` is `pending`, `approved`, `auto_approved`, `rejected` or `canceled` |
| `GET /transfers` | any | A registrar's own transfers, or all of them for the operator. Add `?pending=true` for the open ones |

A list is `{"items", "next"}`. Pass `next` as `?from=` for the following page, and `?limit=` for up to 1,000 items in place of 100.

A refusal is `{"error", "message"}`. A 409's `error` is `locked`, `transfer_pending`, `already_yours`, `too_late`, `already_approved`, `already_rejected`, `already_canceled` or `already_exists`. A write can carry an `idempotency-key` header, so that retrying it within a day doesn't do it twice. Keys have their own 409s, and a limit of 100,000 a day for each caller, past which a new key gets 429 `too_many`.

An approval, a rejection or a cancellation is never refused because of its key, and doesn't count toward that limit. If its sender has already given that answer, it gets the first reply again under any key, and 409 without one. Reject-and-lock and a revocation take no notice of a key, so a repeat acts on the domain as it then is.

## History

- **The right to read it goes with the domain.** It passes to a new registrar as soon as `GET /domains/:name` shows that one. Any other registrar gets 403, even with a request pending.
- **The operator sees every event.** A registrar sees the same ones, including those from before the domain was its own, except the events of a transfer in which it had no part.
- **A registrar's events are numbered from 1 with no gaps,** so where a transfer was left out, the later numbers are lower than the operator's. Use `at` to point the operator to an event.
- **A registrar's later pages take longer,** because each counts the events before it. The last page of 230,000 events took a third of a second.

## Authorization codes

- **A code is live** until it's used, replaced, revoked or expired, its domain is locked in either way, or its registrar's token is replaced. The instant of `expires_at` is too late. After a rejection, a cancellation or an unlock, the customer needs a new one.
- **A request without the live code gets 403 `bad_code`,** whatever was wrong with it, once every other refusal has been ruled out. A refused request leaves the code live.
- **Only a hash is saved,** so a lost code can't be shown again, and a retry of the issuing under its key gets 409 `already_done`. Issue another, which replaces it.
- **`code_expires_at`** is in every reply that shows a domain. It's null if there's no live code, and always for anyone but the domain's registrar and the operator.
- **A revocation never touches a pending transfer.** To stop one, reject it. Send a revocation again after a 5xx or a lost reply.
- **History** has `code_issued`, and `code_revoked` if the code was live.

Data from before there were codes opens as it is. Its names start without one, and its pending transfers go on. Codes that an earlier program issued stay live. Once a code has been issued or a token replaced, an earlier program may refuse the data, so going back takes a backup. Read "Restoring a backup" first.

## When a token leaks

Have the operator replace it. That ends every code on the registrar's domains at once, whoever issued them, and works on a full disk. It adds nothing to history. Customers who were given one of those codes need another.

**Then check your locks and pending transfers,** which stay as the thief left them. Reject any in `GET /transfers?pending=true` that your customer didn't ask for, before its deadline, and cancel any request that you didn't make. Lock again whatever `GET /domains` shows as unlocked and shouldn't be. Each domain's history says what was done in your name.

Earlier programs didn't record that a token was replaced. So if one leaked before this upgrade, replace it once more, to end the codes from then.

## Deadlines, cancellations and races

- **The deadline** is the time of the request plus the response period at that time. A later change to the period doesn't move it.
- **The exact instant is too late.** An answer counts only before the deadline, to the millisecond.
- **Send a rejection again after a 5xx or a lost reply,** and before the deadline. It's only sure to be kept once it has been answered with 200, and one that wasn't kept counts as silence. 409 `already_rejected` means that the first try worked. The same goes for reject-and-lock, whose repeat gets 200.
- **A cancellation** is an answer like the others: it has to come before the deadline, and before any other answer.
- **A background job records automatic approvals,** and catches up after a restart. If it's behind, a request, a lock, an unlock, a call about a code or a late answer records the approval before it replies. Reads show only what's been saved, so they may say `pending` until then.
- **A lock and a request exclude each other.** Whichever is recorded second gets 409. After a plain rejection the domain is unlocked, but a rival needs a new code to ask again.
- **To keep a domain, call reject-and-lock.** Nothing comes between its rejection and its lock, which are two events in history with the same time. From the deadline on, the approval stands and the old registrar gets 403.

## The clock

The desk trusts the machine's clock, and can't tell which time was right. So keep it in step.

- **A fast clock approves for good.** Once a transfer has been approved because the clock passed its deadline, putting the clock right doesn't reopen it.
- **A small step back may not extend a deadline.** Through a step of up to a minute, writes keep to the latest time that one of them has seen. So a rejection can get 409 `too_late`, though the clock is before the deadline and a read has just said `pending`.
- **A large step back can revive an expired code,** and extends the deadlines of the transfers that are still pending. A code that ended in any other way stays ended.

## Health

**`GET /healthz` gets 503 for a minute after each rejection or reject-and-lock that failed because the data couldn't be read or saved.** It's then 200 again by itself, and no refusal on a sound disk changes it. Alert on it, and look in the log for the cause, because deadlines run meanwhile. The desk still takes every call that it can, so don't let a proxy stop sending them on that 503. It's also 503 while the desk is shutting down, or if one of its cores is stuck.

It misses these, so 200 doesn't promise that a rejection can be saved:

- A fault that no rejection has run into in the last minute, whether nobody has sent one or its sender has given up. Other calls' failures don't count, so it's 200 on a full disk while the reserve lasts.
- A failure from before a restart.
- A rejection that's only slow, or is still waiting for a disk that has hung.
- One that's turned away before it starts because the desk is overloaded, even if a slow disk is why.

## The log

The log goes to standard error. It has failures to read or save, callers who were turned away at sign-in or for their role, and the operator's new registrars, replaced tokens and changes of period. It never has a token or a code. Other writes have no lines of their own, since history is the record of a domain.

**Whatever a registrar sends, it grows by less than 100 KB a second.** In any two seconds it takes 64 of those refusals, even with `STET_AUDIT=all`, and 30 lines for a 503 or a 507. The rest are dropped, so in a flood a reply's `x-request-id` may not be there. The operator's lines and the store's own are never dropped for that. A flood adds up to about 10 KB a second, and 70 KB more if it runs into a damaged file, so the log still needs rotating.

## When the disk fills

The store holds a reserve of up to 350 MB, so that a rejection can still be saved on a full disk. `KEEP_FREE_MB` keeps an import away from it: `POST /domains`, `POST /registrars` and the operator's issuing of codes get 507 and save nothing until there's room again.

**Don't set it below 400.** On a full disk the store gives its reserve up as free space, and a lower setting could take that for room. The rest is for the registrations that have already been let through.

These can still use up the reserve, and then a rejection gets 507. So watch the disk, and act when registrations start to be refused.

- Answers, automatic approvals, locks, reject-and-lock and revocations, if there are a great many. Each domain can take one closing or revocation, and one lock, so a registrar with many domains or requests can use a lot.
- The operator's other writes, which set the period or replace a token.
- Anything else that writes to the same disk, such as a log or a backup. It can take the space as the store gives it up.
- An import, if the setting is too low, the disk doesn't report its space, or what runs out is a user's disk quota, which the free space may not show.

If another program fills the disk at a stroke, the registrations and the operator's codes that were waiting to be saved at that moment still go into the reserve. No later one does.

The setting doesn't watch memory, where registrars are kept. About 135,000 of them filled 48 MB, and rejections then got 507.

## After a crash

A journal that's cut short after a crash can lose a rejection that was acknowledged. The desk can't tell that from a write that the crash tore, so it starts with the transfer pending again.

## Restoring a backup

**A restore can give a domain away.** It undoes everything since the backup, including rejections, locks, revocations and replaced tokens, and the desk can't tell. A rejected transfer is pending again, and if its deadline has passed, it's approved as soon as the desk starts. Nothing can hold that back. A leaked token works again, and so does a code that has since been used or ended.

So restore only if the current data can't be used, and keep that data and the log. Then:

1. Start the desk where only you can reach it.
2. Replace every registrar's token, which also ends every code. Add again the registrars and names that are missing, and set the period again. The log has the registrars and the period.
3. Let the registrars in, and tell them when the backup was taken. They need to send their rejections and locks again at once, since deadlines are running, and then their other calls.
4. In `GET /transfers`, find each `auto_approved` one that closed after the restore, and ask its two registrars whether it had been rejected or canceled. You can't move a domain back yourself. Issue a code for it to the old registrar, which requests it, and have the new one approve.

## What's proved

The proofs trust the store, the sign-in and the machine's clock. Changes are made one at a time, and **"before the deadline" means that a call got its turn by then.** It isn't proved that a rejection which arrives in time gets its turn in time, and on a busy server or a slow disk it may not.

### For every change that's saved

These hold for every change that any route or job can save, starting from an empty store, and are also checked as it's saved. Rows that were saved before a rule was added aren't checked again.

- A transfer that's been rejected, canceled or approved never changes again, so no automatic approval follows a rejection.
- Only the losing registrar approves or rejects, and only the gaining one cancels, each before the deadline. Automatic approval never comes before the deadline, and a deadline never moves.
- A domain always has one registrar, which exists. That changes when a transfer to the new one is approved, and at no other time.
- A transfer only opens on an unlocked domain, and only a domain's registrar locks or unlocks it.
- A transfer only opens while its domain has a code that hasn't expired or been ended by a new token, and that ends the code. So does a lock.
- Only a domain's registrar or the operator gives it a code, for at most 30 days and only while it's unlocked. Nobody else removes one, except by opening a transfer.
- Only the operator adds registrars and names, replaces tokens or sets the period.
- Each change to a domain adds exactly one event to its history, with the right time, caller, registrar, action and transfer. The exceptions are a rejection with a lock, which adds exactly those two, and the removal of a code that had already ended, which adds none. An automatic approval is in nobody's name. No other event is added, and none is edited or removed.

It's also proved, with no check at run time, that a domain has at most one pending transfer, is never both locked and pending, and has an event for each time that a transfer of it opens or closes. So is this: replacing a registrar's token ends every code on its domains, and no later change or time makes one live again.

### That a fair call is taken

The functions behind the routes never refuse these, and change no other domain:

- an answer from the right side, before the deadline. That answer is the one that's saved, and it leaves the domain unlocked, even if it's a rejection
- a request for another registrar's unlocked domain, with its live code. No other request opens, and one that's refused changes nothing
- an issuing by the domain's registrar or the operator, if it's unlocked. The new code replaces any other, and expires when the reply says
- a revocation by the domain's registrar or the operator. It leaves no code, live or not, says whether there was a live one, and touches no transfer
- a lock by the domain's registrar, unless a transfer is pending
- reject-and-lock by the domain's registrar, unless a pending transfer is due. It leaves the domain theirs and locked, with no transfer of it pending, and says which one it rejected. It never touches a transfer that's closed or due
- an unlock by the domain's registrar, which lifts a lock and does nothing else
- the automatic approval of a transfer that's due

Those proofs start once the change has its turn, and don't cover a panic or a disk that fails. Before that, a call can be refused because it's malformed or too large, its token was replaced, or the server is overloaded. A request, an issuing, a lock or an unlock can also be refused for its idempotency key, and all but the lock for the quota or a store that's nearly full.

The handlers for answers, revocations and reject-and-lock are proved to spend no quota, to refuse nothing themselves, and to allow the use of the disk's reserve. It's only tested that nothing else on the way refuses them: an idempotency key, the check for an overdue approval, or the three routes that pass answers to their handler.

It isn't proved that any of the reserve is left (see "When the disk fills"). The routes that add a name or a registrar, and the operator's issuing, are proved to write only after the check of free space has passed. What that check decides is only tested.

### That transfers and codes are private

- Every route but `/healthz` needs a token.
- Looking up a domain or a transfer, locking, unlocking, issuing, revoking, requesting, answering and reject-and-lock tell a registrar nothing about transfers between others, beyond each domain's registrar and status. That goes for refusals too, and for any series of those calls.
- Nor do they tell it anything about the code of another's domain, or whether there is one, unless it sends the live code.
- A registrar's list of transfers has only its own.
- A request for a domain's history is answered for the operator and that domain's registrar, and for nobody else.
- A registrar's history never has the id of a transfer between others, and its numbers have no gaps that would give one away.

Nothing more is proved of a history's pages. It's only tested that they have the right domain's events, and no other trace of a rejected or canceled transfer between others. They do show who held the domain before (see NOTES.md).

Apart from the first, these are proved of the functions behind the routes. The handlers around them, `GET /domains` and the paging of other lists are only tested. The proofs say nothing of how long a reply takes, or of a new transfer's id, which does give a little away (see NOTES.md).

## What's only tested

- That a write records an overdue approval first, and then goes ahead. So it's only tested that `too_late` means the approval has been saved, and that a late reject-and-lock gets 403.
- That each code is new and random, that the one in a request is hashed as it was when issued, and that its text is never saved or logged. So the proofs that an ended code opens nothing take it that the same one isn't drawn again.
- That a call which began with a token that has since been replaced saves nothing, and so issues no code. And that a new token leaves locks, pending transfers and other registrars' codes alone.
- What `/healthz` says, what's logged, and how fast the log can grow.
- That the job finds every due transfer, and that each route calls the right function for the real caller.
- That acknowledged changes survive crashes, power losses and disk faults, and that racing callers get the right replies.
- That lists, history among them, are complete, in order and up to date, and that a reply shows what was saved.
- That `KEEP_FREE_MB` refuses just when it should, and that this leaves room for a rejection.
- Sign-in, that only the operator is staff, idempotency keys, the spelling of names and the quota.

The tests compare every list with a plain model of three domains, simulate faults, races, a full disk and a clock that jumps, and compare what an outsider is sent with and without a hidden transfer or code. They also open data folders that two earlier programs wrote. Scripts run the built program with 30,000 pending transfers in 64 MB of memory, with more names than would fit in its memory, with `KEEP_FREE_MB` above the real disk's size, with a history of 23,000 events, with a registrar that floods it, and with a registrar that has used all 100,000 of its keys.
