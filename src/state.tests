// These tests break each rule in `State.rules` on purpose. The routes never do, so nothing else
// would notice if a rule were weakened.

const operator = "registry:operator"
const name = DomainName("a.example")
const noon = Moment.from_seconds(1_800_014_400)

// Returns the name of the first rule that this change breaks.
fn broken_rule(before: State, by: Str, now: Moment, change: fn(edit State, Tx)) -> Text? {
  role = if by == operator { operator_role } else { registrar_role }
  var after = copy before, tx = saved_state.fake_tx(by, now, role)
  change(edit after, tx)
  saved_state.run_rules(before, after, edit tx)
  broken = try tx.broken_rule
  copy Str(broken.text())
}

fn with_registrars() -> State {
  var state = State {}
  for id in ["ann", "bo", "cy"] { state.registrars.insert(id, Registrar { token_hash: id }) }
  state
}

test "only the operator changes registrars, and none is removed" {
  rule = "only the operator changes registrars, and none is removed"
  before = with_registrars()
  other = Registrar { token_hash: "other", generation: 1 }
  expect broken_rule(before, operator, noon, (s, _) => s.registrars.put("bo", other)) is none
  expect broken_rule(before, "ann", noon, (s, _) => s.registrars.put("bo", other)) == rule
  expect broken_rule(before, operator, noon, (s, _) => s.registrars.remove("bo")) == rule
}

test "a new token starts a new generation" {
  renewed = Registrar { token_hash: "other", generation: each(0, -1) }
  expect broken_rule(with_registrars(), operator, noon, (s, _) => s.registrars.put("bo", renewed))
    == "a new token starts a new generation"
}

fn register(edit state: State, tx: Tx, registrar: Str) {
  state.record(tx, name, Domain { registrar }, :registered)
}

// Ann has the domain.
fn with_domain() -> State {
  var state = with_registrars()
  register(edit state, saved_state.fake_tx(operator, noon), "ann")
  state
}

test "only the operator registers a name, and none is removed" {
  rule = "only the operator registers a name, and none is removed"
  expect broken_rule(with_registrars(), operator, noon, (s, tx) => register(edit s, tx, "ann"))
    is none
  expect broken_rule(with_registrars(), "ann", noon, (s, tx) => register(edit s, tx, "ann")) == rule
  expect broken_rule(with_domain(), operator, noon, (s, _) => s.domains.remove(name)) == rule
}

test "a domain's registrar exists" {
  expect broken_rule(with_registrars(), operator, noon, (s, tx) => register(edit s, tx, "nobody"))
    == "a domain's registrar exists"
}

test "each change to a domain is the next event in its history" {
  rule = "each change to a domain is the next event in its history"
  before = with_registrars()
  unrecorded = Domain { registrar: "ann" }
  expect broken_rule(before, operator, noon, (s, _) => s.domains.put(name, unrecorded)) == rule

  untrue = each(saved_state.fake_tx("bo", noon), saved_state.fake_tx(operator, noon - 1s))
  expect broken_rule(before, operator, noon, (s, _) => register(edit s, untrue, "ann")) == rule

  misplaced = broken_rule(before, operator, noon, (s, tx) => {
    register(edit s, tx, "bo")
    s.domains.put(name, unrecorded)
  })

  expect misplaced == rule
}

test "history is never rewritten" {
  rule = "history is never rewritten"
  other = Event { at: noon, action: :registered, by: operator, registrar: "bo" }
  expect broken_rule(with_domain(), operator, noon, (s, _) => s.history.remove((name, 1))) == rule
  expect broken_rule(with_domain(), operator, noon, (s, _) => s.history.put((name, 1), other))
    == rule
}

fn set_domain(edit state: State, tx: Tx, registrar: Str, status: DomainStatus) {
  state.record(
    tx,
    name,
    Domain { registrar, status },
    if status == :locked { :locked } else { :unlocked },
  )
}

fn with_lock() -> State {
  var state = with_domain()
  set_domain(edit state, saved_state.fake_tx("ann", noon), "ann", :locked)
  state
}

test "only a domain's registrar locks or unlocks it" {
  by = each("ann", "bo", operator)
  (before, status) =
    each((with_domain(), DomainStatus.locked), (with_lock(), DomainStatus.unlocked))
  broken = broken_rule(before, by, noon, (s, tx) => set_domain(edit s, tx, "ann", status))
  expect if by == "ann" {
    broken is none
  } else {
    broken == "only a domain's registrar locks or unlocks it"
  }
}

const code = Code { hash: "c", expires_at: noon + 1h }

fn issue(edit state: State, tx: Tx, new: Code) {
  state.record(tx, name, Domain { registrar: "ann", code: new }, :code_issued)
}

fn with_code() -> State {
  var state = with_domain()
  issue(edit state, saved_state.fake_tx("ann", noon), code)
  state
}

// Ann's token has been replaced since the code was issued.
fn with_past_code() -> State {
  var state = with_code()
  state.registrars.put("ann", Registrar { token_hash: "other", generation: 1 })
  state
}

const unfair_code =
  "only a domain's registrar or the operator revokes its code, or issues one for up to 30 days"

test "only a domain's registrar or the operator issues its code, for up to 30 days" {
  before = each(with_domain(), with_code())
  (by, valid_for, rule): (Text, Duration, Text?) = each(
    ("ann", 1ms, none),
    (operator, 720h, none),
    ("bo", 1s, unfair_code),
    ("", 1s, unfair_code),
    ("ann", 0s, unfair_code),
    ("ann", 720h + 1ms, unfair_code),
  )
  new = Code { hash: "d", expires_at: noon + valid_for }
  expect broken_rule(before, by, noon, (s, tx) => issue(edit s, tx, new)) == rule
}

test "a new code is of its registrar's generation, and not of a past or a future one" {
  (generation, rule): (Int, Text?) = each((0, unfair_code), (1, none), (2, unfair_code))
  new = Code { ..code, hash: "d", generation }
  expect broken_rule(with_past_code(), "ann", noon, (s, tx) => issue(edit s, tx, new)) == rule
}

fn revoke(edit state: State, tx: Tx) {
  state.record(tx, name, Domain { registrar: "ann" }, :code_revoked)
}

test "only a domain's registrar or the operator revokes its code" {
  (by, rule): (Text, Text?) =
    each(("ann", none), (operator, none), ("bo", unfair_code), ("", unfair_code))
  expect broken_rule(with_code(), by, noon, (s, tx) => revoke(edit s, tx)) == rule
}

test "a code's removal has an event just when the code was live" {
  (last_live, expired) = (code.expires_at - 1ms, code.expires_at)
  unrecorded = "each change to a domain is the next event in its history"
  bare = Domain { registrar: "ann" }
  expect broken_rule(with_code(), "ann", last_live, (s, tx) => revoke(edit s, tx)) is none
  expect broken_rule(with_code(), "ann", expired, (s, tx) => revoke(edit s, tx)) == untrue_event
  expect broken_rule(with_code(), "ann", expired, (s, _) => s.domains.put(name, bare)) is none
  expect broken_rule(with_code(), "ann", last_live, (s, _) => s.domains.put(name, bare))
    == unrecorded
  expect broken_rule(with_past_code(), "ann", noon, (s, tx) => revoke(edit s, tx)) == untrue_event
  expect broken_rule(with_past_code(), "ann", noon, (s, _) => s.domains.put(name, bare)) is none

  // Nothing else gets by without an event because the code has expired.
  other = each(
    Domain { ..bare, status: :locked },
    Domain { ..bare, code: Code { ..code, expires_at: expired + 1h } },
  )
  expect broken_rule(with_code(), "ann", expired, (s, _) => s.domains.put(name, other))
    == unrecorded
}

test "a code doesn't come with a new name, an unlock or an answer" {
  (before, by) = each((with_registrars(), operator), (with_lock(), "ann"), (with_transfer(), "ann"))
  expect broken_rule(before, by, noon, (s, tx) => issue(edit s, tx, code)) == unfair_code
}

test "only the operator sets the response period" {
  expect broken_rule(State {}, operator, noon, (s, _) => s.response_seconds = 1) is none
  expect broken_rule(State {}, "ann", noon, (s, _) => s.response_seconds = 1)
    == "only the operator sets the response period"
}

const deadline = noon + 120h
const to_bo = Transfer { domain: name, losing: "ann", gaining: "bo", requested_at: noon, deadline }

fn open(edit state: State, tx: Tx, id: Str, transfer: Transfer) {
  state.transfers.put(id, transfer)
  state.record(tx, name, Domain { registrar: "ann", status: :pending(id) }, :requested, id)
}

// Bo has asked for Ann's domain, in the transfer "t".
fn with_transfer() -> State {
  var state = with_code()
  open(edit state, saved_state.fake_tx("bo", noon), "t", to_bo)
  state
}

test "a registrar requests a transfer for itself, of another's unlocked domain" {
  expect broken_rule(with_code(), "bo", noon, (s, tx) => open(edit s, tx, "u", to_bo)) is none

  (before, by, transfer) = each(
    (with_code(), "cy", to_bo),
    (with_transfer(), "bo", to_bo),
    (with_code(), "ann", Transfer { ..to_bo, gaining: "ann" }),
    (with_code(), operator, Transfer { ..to_bo, gaining: operator }),
    (with_code(), "bo", Transfer { ..to_bo, losing: "cy" }),
    (with_code(), "bo", Transfer { ..to_bo, deadline: deadline - 1ms }),
  )
  expect broken_rule(before, by, noon, (s, tx) => open(edit s, tx, "u", transfer))
    == "a registrar requests a transfer for itself, of another's unlocked domain"
  expect broken_rule(with_lock(), "bo", noon, (s, _) => s.transfers.put("u", to_bo))
    == "a registrar requests a transfer for itself, of another's unlocked domain"
}

test "a transfer only opens while its domain has a live code" {
  needs_code = "a transfer only opens while its domain has a live code"
  (before, now, rule): (State, Moment, Text?) = each(
    (with_code(), code.expires_at - 1ms, none),
    (with_code(), code.expires_at, needs_code),
    (with_past_code(), noon, needs_code),
    (with_domain(), noon, needs_code),
  )
  transfer = Transfer { ..to_bo, requested_at: now, deadline: now + 120h }
  expect broken_rule(before, "bo", now, (s, tx) => open(edit s, tx, "t", transfer)) == rule
}

fn close(edit state: State, tx: Tx, status: TransferStatus, registrar: Str) {
  state.transfers.put("t", Transfer { ..to_bo, status, closed_at: tx.now })
  state.record(tx, name, Domain { registrar }, status.action, "t")
}

fn broken_by_closing(by: Str, now: Moment, status: TransferStatus, registrar: Str) -> Text? {
  broken_rule(with_transfer(), by, now, (s, tx) => close(edit s, tx, status, registrar))
}

test "a closed transfer never changes" {
  var rejected = with_transfer()
  close(edit rejected, saved_state.fake_tx("ann", noon), :rejected, "ann")
  rule = "a closed transfer never changes"
  expect broken_rule(rejected, "ann", noon, (s, tx) => close(edit s, tx, :approved, "bo")) == rule
  expect broken_rule(rejected, "", deadline, (s, tx) => close(edit s, tx, :auto_approved, "bo"))
    == rule
  expect broken_rule(rejected, "ann", noon, (s, _) => s.transfers.remove("t")) == rule
}

test "a transfer is closed by the right side, at the right time" {
  rule = "a transfer is closed by the right side, at the right time"
  (status, by, other, registrar) = each(
    (TransferStatus.approved, "ann", "bo", "bo"),
    (TransferStatus.rejected, "ann", "bo", "ann"),
    (TransferStatus.canceled, "bo", "ann", "ann"),
  )
  expect broken_by_closing(by, deadline - 1ms, status, registrar) is none
  expect broken_by_closing(by, deadline, status, registrar) == rule
  expect broken_by_closing(each(other, operator, ""), noon, status, registrar) == rule

  expect broken_by_closing("", deadline - 1ms, :auto_approved, "bo") == rule
  expect broken_by_closing("", deadline, :auto_approved, "bo") is none

  extended = Transfer { ..to_bo, deadline: deadline + 1h }
  expect broken_rule(with_transfer(), by, noon, (s, _) => s.transfers.put("t", extended)) == rule
}

test "a domain follows its transfer" {
  (status, registrar) = each((TransferStatus.rejected, "bo"), (TransferStatus.approved, "ann"))
  expect broken_by_closing("ann", noon, status, registrar) == "a domain follows its transfer"
}

test "only an approved transfer moves a domain" {
  before = each(with_domain(), with_transfer())
  expect broken_rule(before, operator, noon, (s, tx) => set_domain(edit s, tx, "bo", :unlocked))
    == "only an approved transfer moves a domain"
}

// The other rules trust a pending transfer to be from the domain's registrar. This one doesn't.
test "nobody loses a domain without a chance to refuse" {
  var before = with_transfer()
  before.domains.put(name, Domain { registrar: "cy", status: :pending("t") })
  expect broken_rule(before, "ann", noon, (s, tx) => close(edit s, tx, :approved, "bo"))
    == "nobody loses a domain without a chance to refuse"
}

const untrue_event = "an event says what happened to its domain"

// Gives the latest event this action and transfer.
fn retell(edit state: State, action: Action, transfer: Text?) {
  _ = state.history.update((name, state.history.count_under(name)), event => {
    event.action = action
    event.transfer = transfer
  })
}

fn make_change(edit state: State, tx: Tx, action: Action) {
  match action {
    :registered => register(edit state, tx, "ann")
    :locked => set_domain(edit state, tx, "ann", :locked)
    :unlocked => set_domain(edit state, tx, "ann", :unlocked)
    :requested => open(edit state, tx, "t", to_bo)
    :approved => close(edit state, tx, :approved, "bo")
    :rejected => close(edit state, tx, :rejected, "ann")
    :canceled => close(edit state, tx, :canceled, "ann")
    :auto_approved => close(edit state, tx, :auto_approved, "bo")
    :code_issued => issue(edit state, tx, code)
    :code_revoked => revoke(edit state, tx)
  }
}

test "an event has its change's action and transfer, and no others" {
  (action, transfer, before, by, now): (Action, Text?, State, Text, Moment) = each(
    (:registered, none, with_registrars(), operator, noon),
    (:locked, none, with_domain(), "ann", noon),
    (:unlocked, none, with_lock(), "ann", noon),
    (:requested, "t", with_code(), "bo", noon),
    (:approved, "t", with_transfer(), "ann", noon),
    (:rejected, "t", with_transfer(), "ann", noon),
    (:canceled, "t", with_transfer(), "bo", noon),
    (:auto_approved, "t", with_transfer(), "", deadline),
    (:code_issued, none, with_domain(), "ann", noon),
    (:code_revoked, none, with_code(), "ann", noon),
  )
  transfers: List<Text?> = [none, "t", "u"]
  for told_action in Action.all {
    for told_transfer in transfers {
      broken = broken_rule(before, by, now, (s, tx) => {
        make_change(edit s, tx, action)
        retell(edit s, told_action, told_transfer)
      })

      is_true = told_action == action and told_transfer == transfer
      expect if is_true { broken is none } else { broken == untrue_event }
    }
  }
}

test "an automatic approval is in nobody's name" {
  expect broken_by_closing(each("ann", "bo", operator), deadline, :auto_approved, "bo")
    == untrue_event
}

test "there is no event for a change that never happened" {
  before = each(with_registrars(), with_domain(), with_code(), with_lock(), with_transfer())
  event = Event { at: noon, action: each(Action.all), by: "ann", registrar: "ann" }
  next = (name, before.history.count_under(name) + 1)
  expect broken_rule(before, "ann", noon, (s, _) => s.history.insert(next, event)) == untrue_event
}

test "a change of one step has just one event" {
  extra = each((name, 0), (name, 3), (DomainName("b.example"), 1))
  broken = broken_rule(with_domain(), "ann", noon, (s, tx) => {
    set_domain(edit s, tx, "ann", :locked)
    s.history.insert(extra, Event { at: noon, action: :locked, by: "ann", registrar: "ann" })
  })

  expect broken == untrue_event
}

fn close_and_lock(edit state: State, tx: Tx, status: TransferStatus, registrar: Str) {
  close(edit state, tx, status, registrar)
  set_domain(edit state, tx, registrar, :locked)
}

test "a change may lock a domain as it closes a transfer, but only by a rejection in time" {
  (status, by, now, registrar, rule): (TransferStatus, Text, Moment, Text, Text?) = each(
    (:rejected, "ann", deadline - 1ms, "ann", none),
    (
      :rejected,
      "ann",
      deadline,
      "ann",
      "a transfer is closed by the right side, at the right time",
    ),
    (:rejected, "bo", noon, "ann", "only a domain's registrar locks or unlocks it"),
    (:rejected, "ann", noon, "bo", "a domain follows its transfer"),
    (:approved, "ann", noon, "bo", "a domain follows its transfer"),
    (:auto_approved, "ann", deadline, "bo", "a domain follows its transfer"),
    (:canceled, "bo", noon, "ann", "only a domain's registrar locks or unlocks it"),
  )
  expect broken_rule(
    with_transfer(),
    by,
    now,
    (s, tx) => close_and_lock(edit s, tx, status, registrar),
  ) == rule
}

test "a rejection with a lock has those two events, and no others" {
  rejection = Event { at: noon, action: :rejected, by: "ann", registrar: "ann", transfer: "t" }
  lock = Event { ..rejection, action: :locked, transfer: none }
  events: List<Event> = each(
    [rejection, lock],
    [rejection],
    [lock],
    [lock, rejection],
    [rejection, lock, lock],
    [Event { ..rejection, action: :canceled }, lock],
    [Event { ..rejection, transfer: "u" }, lock],
    [rejection, Event { ..lock, action: :unlocked }],
    [rejection, Event { ..lock, transfer: "t" }],
    [rejection, Event { ..lock, at: noon + 1ms }],
    [rejection, Event { ..lock, by: "bo" }],
    [rejection, Event { ..lock, registrar: "bo" }],
  )
  is_closed = each(true, false)
  broken = broken_rule(with_transfer(), "ann", noon, (s, _) => {
    if is_closed {
      s.transfers.put("t", Transfer { ..to_bo, status: :rejected, closed_at: noon })
    }

    s.domains.put(name, Domain { registrar: "ann", status: :locked })
    for i, event in events { s.history.insert((name, 4 + i), event) }
  })

  expect if is_closed and events == [rejection, lock] {
    broken is none
  } else {
    broken == untrue_event
  }
}

test "the instant of the deadline belongs to the automatic approval" {
  expect not to_bo.is_due(deadline - 1ms) and to_bo.is_due(deadline)
}

test "the instant of a code's expiry is too late" {
  domain = Domain { registrar: "ann", code }
  expect with_code().live_code(domain, code.expires_at - 1ms) == code
  expect with_code().live_code(domain, code.expires_at) is none
}

fn is_on_disk<K: store.SavedKey, V: Copy + Owned, In: store.Place<V>, By: store.Indexes<K, V>>(
  _table: store.Table<K, V, In, By>,
) -> Bool {
  In.is_on_disk
}

// A table in memory would fill it in the end, and a rejection that can't be saved counts as
// silence.
test "only the registrars are kept in memory" {
  // This has no `..`, so that a new field has to be listed here.
  State { registrars, domains, transfers, history, response_seconds: _ } = State {}
  expect not is_on_disk(registrars)  // Sign-in can't read the disk.
  expect is_on_disk(domains)
  expect is_on_disk(transfers)
  expect is_on_disk(history)
}
