# Domain Transfer Desk

The desk is an HTTP service that moves a domain name from one registrar to another.

- A **registrar** is a company that manages domain names for its customers. Each name has exactly one.
- In a transfer, the **losing** registrar is the one that has the name, and the **gaining** registrar is the one that asks for it.
- The **operator** runs the registry and this service. It adds the registrars and the names, sets how long a registrar has to answer, and can review every name's history.

A customer who wants to move gets an authorization code from the losing registrar, and gives it to the gaining one, which requests the transfer. The losing registrar then has until a deadline to approve or reject it. If it says nothing, the transfer is approved automatically. A registrar can also lock a domain, which blocks requests for it.

You can [try a transfer](#try-a-transfer), read the part [for registrars](#for-registrars) or [for the operator](#for-the-operator), or see [what is proved and what is only tested](#what-is-proved-and-what-is-only-tested). NOTES.md has the rules that must always hold, and some finer points.

## Try a transfer

Paste all of this into bash, in the project's folder. It needs curl 7.82 or later, openssl, python3 and a free port 8080. It builds the desk, starts it on temporary data, moves example.com from the registrar ann to the registrar bo, and cleans up.

    stet build
    (
      export OPERATOR_TOKEN=$(openssl rand -hex 24) DATA=$(mktemp -d) KEEP_FREE_MB=0 PORT=8080
      tmp/main > tmp/example.log 2>&1 &
      trap "kill $!; wait; rm -r $DATA" EXIT
      curl -s -o /dev/null --retry 10 --retry-connrefused "127.0.0.1:$PORT/healthz"

      call() { curl -s -w '\n' -H "authorization: Bearer $1" "127.0.0.1:$PORT$2" "${@:3}"; }
      field() { python3 -c "import json, sys; print(json.load(sys.stdin)['$1'])"; }

      echo "1. The operator adds ann and bo, and registers a name to ann."
      ann=$(call $OPERATOR_TOKEN /registrars --json '{"id": "ann"}' | field token)
      bo=$(call $OPERATOR_TOKEN /registrars --json '{"id": "bo"}' | field token)
      call $OPERATOR_TOKEN /domains --json '{"name": "example.com", "registrar": "ann"}'

      echo "2. ann issues a code, bo requests the name with it, and ann finds the request."
      code=$(call $ann /domains/example.com/code --json '{}' | field code)
      id=$(call $bo /transfers --json '{"domain": "example.com", "code": "'$code'"}' | field id)
      call $ann '/transfers?pending=true'

      echo "3. ann approves it."
      call $ann /transfers/$id/approve -X POST

      echo "4. The name is now bo's."
      call $bo /domains/example.com
    )

After the build, which may take a minute or two, it prints these lines with its own id and times. If it doesn't, look in tmp/example.log.

    1. The operator adds ann and bo, and registers a name to ann.
    {"name":"example.com","registrar":"ann","status":"unlocked","code_expires_at":null}
    2. ann issues a code, bo requests the name with it, and ann finds the request.
    {"items":[{"id":"0664750322bf4041dafb86aa23c5818a","domain":"example.com","losing":"ann","gaining":"bo","status":"pending","requested_at":"2027-01-07T06:33:06.824Z","deadline":"2027-01-12T06:33:06.824Z","closed_at":null}],"next":null}
    3. ann approves it.
    {"id":"0664750322bf4041dafb86aa23c5818a","domain":"example.com","losing":"ann","gaining":"bo","status":"approved","requested_at":"2027-01-07T06:33:06.824Z","deadline":"2027-01-12T06:33:06.824Z","closed_at":"2027-01-07T06:33:07.009Z"}
    4. The name is now bo's.
    {"name":"example.com","registrar":"bo","status":"unlocked","code_expires_at":null}

## For registrars

### Your calls

Send the token that the operator gave you with every call, as `authorization: Bearer TOKEN`. A body is JSON, of up to 65,536 bytes.

| Call | Who may make it | What it does |
|-|-|-|
| `GET /policy` | any caller | Shows the response period, as `response_seconds`. |
| `GET /domains` | any caller | Lists your domains. |
| `GET /domains/:name` | any caller | Shows its `registrar`, its `code_expires_at`, and its `status`, which is `unlocked`, `locked` or `pending`. |
| `GET /domains/:name/history` | its registrar | Lists its events, oldest first. |
| `PUT`, `DELETE /domains/:name/lock` | its registrar | Locks or unlocks it. |
| `POST /domains/:name/reject-and-lock` | its registrar | Rejects any pending transfer and locks the domain. The reply has the domain's fields and `rejected`, which is that transfer's id or null. |
| `POST /domains/:name/code` `{"valid_seconds"}` | its registrar | Issues a code for an unlocked domain. It lasts from a second to 30 days, or 14 days if you send `{}`. The reply has `name`, `expires_at` and `code`. |
| `DELETE /domains/:name/code` | its registrar | Revokes its code. The reply has `name` and `revoked`, which says whether this call ended a live code. |
| `POST /transfers` `{"domain", "code"}` | another registrar | Requests a transfer to you, and uses up the code. |
| `POST /transfers/:id/approve`, `/reject` | the losing side | Answers the request. |
| `POST /transfers/:id/cancel` | the gaining side | Withdraws the request. |
| `GET /transfers/:id` | either side | Shows the transfer. Its `status` is `pending`, `approved`, `auto_approved`, `rejected` or `canceled`. |
| `GET /transfers` | any caller | Lists your transfers. Add `?pending=true` for the open ones. |

A list comes as `{"items", "next"}`, with 100 items to a page. Pass `next` as `?from=` to get the following page, or use `?limit=` to get up to 1,000 items.

A refusal comes as `{"error", "message"}`. In a 409, `error` is `locked`, `transfer_pending`, `already_yours`, `too_late`, `already_approved`, `already_rejected`, `already_canceled` or `already_exists`, unless it's about an idempotency key.

### Answering in time

The desk doesn't notify you of a request, so poll `GET /transfers?pending=true`.

- **The deadline** is the time of the request plus the response period. A later change to the period doesn't move it.
- **The first answer is final,** whether it's an approval, a rejection or a cancellation. It has to come before the deadline, to the millisecond, so the exact instant is too late.
- **Send a rejection again after a 5xx or a lost reply,** before the deadline. It's only sure to be kept once you've had a 200, and one that wasn't kept counts as silence. A 409 `already_rejected` means that the first try worked.
- **To keep a domain, call reject-and-lock.** No request can come between its rejection and its lock. Send it again after a 5xx or a lost reply, and the repeat gets 200. From the deadline on, the approval stands and you get 403.
- **A lock and a request exclude each other.** Whichever is recorded second gets 409.
- **A read may still say `pending` just after the deadline,** because a background job records automatic approvals. The job catches up after a restart. If it's behind, a request, a lock, an unlock, a call about a code or a late answer records the approval first.

### Authorization codes

- **A code is live** until it's used, replaced, revoked or expired, its domain is locked, or its registrar's token is replaced. The instant of `expires_at` is too late. After a rejection, a cancellation or an unlock, the customer needs a new code.
- **A code is shown only once,** because the desk saves only its hash. If it's lost, issue another, which replaces it.
- **A request without the live code gets 403 `bad_code`,** whatever was wrong with the code, unless it's refused for another reason first. A refused request leaves the code live.
- **Only the domain's registrar and the operator see `code_expires_at`.** It's null for anyone else, and when there's no live code.
- **Revoking a code doesn't stop a pending transfer.** Reject the transfer to do that. Send a revocation again after a 5xx or a lost reply.

### Retries and the quota

A write can carry an `idempotency-key` header, so that retrying it within a day doesn't do it twice. You can use 100,000 keys a day, and after that a new key gets 429 `too_many`. A retry of a call that issued a code gets 409 `already_done`, since the code can't be shown again.

Requests, unlocks and new codes spend a daily quota that the operator sets, and get 429 when it has run out.

Answers, reject-and-lock and revocations are never refused because of a key or the quota, and count toward neither limit. If you repeat an answer, you get the first reply again under any key, and 409 without one. A repeated reject-and-lock or revocation acts on the domain as it is by then.

### History

You can read a domain's history as soon as `GET /domains/:name` shows you as its registrar, and for as long as it does. Any other registrar gets 403, even with a request pending.

You see every event, including those from before the domain was yours, except the events of a transfer in which you had no part. Reject-and-lock adds two events with the same time. A code adds `code_issued`, and `code_revoked` if it's revoked while live.

Your events are numbered from 1 with no gaps, so your numbers may be lower than the operator's. Use an event's `at` to point the operator to it. Later pages take longer, and the last page of 230,000 events took a third of a second.

### If your token leaks

Have the operator replace it. That ends every code on your domains at once, whoever issued them, so customers who hold one will need another. It adds nothing to history.

Your locks and pending transfers stay as the thief left them, so check them. Reject any pending transfer that your customer didn't ask for, and cancel any request that you didn't make. Lock any domain that should be locked. Each domain's history says what was done in your name.

## For the operator

### Running the desk

`stet build` writes the program to tmp/main. It reads these settings from its environment, and exits with 2 if one is wrong.

| Setting | Default | What it does |
|-|-|-|
| `OPERATOR_TOKEN` | required | This is your token. It needs at least 16 bytes. |
| `HOST`, `PORT` | 127.0.0.1, 8080 | The desk listens here. Put a proxy with TLS in front of it. |
| `HOSTS` | | The desk answers to these host names. |
| `DATA` | data | The desk keeps its data in this folder. |
| `DATA_THERE` | | Set this to 1 after the first start. The desk then refuses to start without its data, where it would otherwise serve an empty registry. |
| `MORE_DATA` | | If the data's store/ folder is a link, as to another disk, name the place that it leads to here. The desk won't start otherwise. |
| `DAILY_QUOTA` | 100000 | Each registrar may send this many requests, unlocks and calls for a new code in a day. |
| `KEEP_FREE_MB` | 1000 | You can't add names, registrars or codes while the disk has fewer megabytes than this free. See [When the disk fills](#when-the-disk-fills). |

### Your calls

| Call | What it does |
|-|-|
| `POST /registrars` `{"id"}` | Adds a registrar. The reply has its `token`, which is shown only once. |
| `POST /registrars/:id/token` | Replaces its token, and ends every code on its domains. This works on a full disk. |
| `GET /registrars` | Lists the registrars. |
| `POST /domains` `{"name", "registrar"}` | Registers a name. |
| `PUT /policy` `{"response_seconds"}` | Sets the response period, from a second to 365 days. It starts at five days. |
| `GET /healthz` | Reports the desk's health. This is the only call that needs no token. |

Only you can make the first five. You can also make every `GET` in the registrars' table, and you see all domains, transfers and events. You can issue and revoke any domain's code, but you can't request, answer, cancel, lock or unlock for a registrar.

### Health

**`GET /healthz` gets 503 for a minute after a rejection or a reject-and-lock fails because the data couldn't be read or saved.** Alert on that, and look in the log for the cause, because deadlines keep running. The desk still takes every call that it can, so don't let a proxy stop sending them. A refusal on a sound disk never causes the 503, but a shutdown or a stuck core does.

A 200 doesn't promise that a rejection can be saved. The check knows nothing of a fault that no rejection has met in the last minute, or since the last restart, so it gets 200 on a full disk while the reserve lasts. Nor does it notice a rejection that's slow, that's waiting for a disk that has hung, or that's turned away because the desk is overloaded.

### The log

The log goes to standard error. It records failures to read or save, callers who were turned away for their token or their role, and your new registrars, replaced tokens and changes of period. It never holds a token or a code. Other writes aren't logged, since history is the record of a domain.

**Whatever a registrar sends, the log grows by less than 100 KB a second,** but it still needs rotating. A flood adds about 10 KB a second, and 70 KB more if it runs into a damaged file. In any two seconds the log takes 64 refusals, even with `STET_AUDIT=all`, and 30 lines for a 503 or a 507. It drops the rest, so in a flood a reply's `x-request-id` may be missing from it. Lines about your own changes, and the store's own reports, are never dropped.

### The clock

The desk trusts the machine's clock, so keep that accurate.

- **A fast clock approves transfers for good.** Putting the clock right doesn't reopen them.
- **A step back of up to a minute may not extend a deadline,** because writes keep to the latest time that one of them has seen. A rejection can then get 409 `too_late`, though the clock is before the deadline and a read has just said `pending`.
- **A larger step back extends the deadlines of pending transfers, and can revive an expired code.** A code that ended in any other way stays ended.

### When the disk fills

The desk's store holds a reserve of up to 350 MB, so that a rejection can still be saved on a full disk. `KEEP_FREE_MB` keeps your imports away from it. While less than that is free, your calls that add a name, a registrar or a code get 507 and save nothing. A megabyte here is 1,000,000 bytes. The check is off if the setting is 0, or if the disk doesn't report its space.

**Don't set it below 400.** On a full disk the store gives up its reserve as free space, which a lower setting could mistake for room.

**Watch the disk, and act as soon as registrations are refused.** Once the reserve is gone, a rejection gets 507. Any of these can use it up:

- Registrars may make a great many answers, locks and revocations, and automatic approvals count too. Each domain can take one closed transfer or revocation, and one lock.
- You may keep setting the period or replacing tokens.
- A log, a backup or another program on the same disk may take the space as the store gives it up. If it fills the disk at a stroke, your writes that had already passed the check go into the reserve too.
- An import may get past the check, if the setting is too low, the check is off, or what runs out is a user's disk quota.

The setting doesn't watch memory, where registrars are kept. In one trial, about 135,000 of them filled 48 MB, and rejections then got 507.

### After a crash

The desk keeps every change that it has acknowledged, so long as its files are intact. **But a journal that's cut short after a crash can lose an acknowledged rejection.** The journal is the file of recent changes in the data folder, and the desk can't tell such damage from a write that the crash interrupted. It logs one line and starts with the transfer pending again, so treat that as you would a restore.

### Restoring a backup

**A restore can give a domain away.** It undoes everything since the backup, and the desk can't tell. A rejected transfer is pending again, and if its deadline has passed, it's approved as soon as the desk starts. Nothing can hold that back. Later locks are gone, a leaked token works again, and so does a code that had been used or ended.

So restore only if the current data can't be used, and keep that data and the log. Then take these steps.

1. Start the desk where only you can reach it.
2. Replace every registrar's token, which also ends every code. Add the missing registrars and names again, and set the period again. The log has the registrars and the period.
3. Let the registrars in, and tell them when the backup was taken. They need to send their rejections and locks again at once, since deadlines are running, and then their other calls.
4. In `GET /transfers`, find each `auto_approved` transfer that closed after the restore, and ask its two registrars whether it had been rejected or canceled. You can't move a domain back yourself. Issue a code for it to the old registrar, which requests it, and have the new one approve.

### Upgrading

The desk opens the data of its earlier versions. Pending transfers go on, earlier codes stay live, and a name from before there were codes starts without one. Once a code has been issued or a token replaced, an earlier version may refuse the data, so going back means restoring a backup.

Versions from before a new token ended codes didn't record that one was replaced. If a token leaked under one of those, replace it once more to end its codes.

## What is proved and what is only tested

`stet prove` checks the proofs, which cover every input. They trust the store, the sign-in and the machine's clock. Changes are made one at a time, and "before the deadline" here means that a call got its turn by then. **It isn't proved that a rejection which arrives in time gets its turn in time,** and on a busy server or a slow disk it may not.

**It's proved that no saved change breaks these rules,** starting from an empty store. Most are also checked as each change is saved, but older rows aren't checked again.

- A closed transfer never changes, so no automatic approval follows a rejection.
- Only the right side answers a transfer, and only before its deadline. A deadline never moves, and no automatic approval comes before it.
- A domain has one registrar and at most one pending transfer, and only an approved transfer moves it.
- A transfer opens only on an unlocked domain with a live code. The request ends that code, as a lock does. A new token ends all of its registrar's codes for good.
- Only a domain's registrar locks or unlocks it, and only it or the operator issues or revokes a code. Only the operator adds registrars and names, replaces tokens or sets the period.
- History has a true event for each change to a domain, except for clearing away a code that had already ended. It has no other events, and is never rewritten.

**It's proved that a fair call is taken once it gets its turn,** unless the disk fails or the program panics. That covers an answer in time, a request with the live code, a lock, an unlock, reject-and-lock, issuing, revoking and an automatic approval that's due. Each makes the change that was asked for and touches no other domain, and no request opens without the live code. Before its turn, a call can still be refused for its form, its token, overload, its idempotency key, the quota or a full disk. But the handlers for answers, reject-and-lock and revocations are proved to spend no quota, to refuse nothing themselves, and to allow the use of the disk's reserve. The operator adds a name, a registrar or a code only after the check of free space has passed.

**It's proved that transfers and codes are private.** Every route but `/healthz` needs a token. Calls about one domain or one transfer tell a registrar nothing of another's code, unless it sends that code, and nothing of a transfer between others, beyond the domain's registrar and status. Its list of transfers has only its own. Only the operator and a domain's registrar can read its history, and the registrar is shown no id of a transfer between others and no gap in the numbers. These proofs leave out `GET /domains`, the paging of lists, the rest of a history's contents, how long a reply takes, and the hint in a transfer's id (see NOTES.md).

**The rest is only tested.** In particular, tests are the only check of these:

- Each route calls its proved function for the real caller, and replies with what that returned and saved. Lists are complete and in order.
- No idempotency key stops an answer, a reject-and-lock or a revocation, and nothing else on the way to its handler does.
- The job finds every due transfer, and a write records an overdue approval first.
- Acknowledged changes survive crashes and disk faults, and racing callers get the right replies.
- Each code is new and random, is hashed the same way when it's issued and sent, and is never saved or logged.
- A call that began with a token which has since been replaced saves nothing.
- `KEEP_FREE_MB` refuses just when it should, and leaves room for a rejection.
- Sign-in, the quota, the spelling of names, `/healthz` and the log work as described.

`stet test --scripts` runs the tests. They compare the desk with a plain model, simulate faults, races and a clock that jumps, open earlier versions' data, and run the built program under load. One of them runs the example above.
