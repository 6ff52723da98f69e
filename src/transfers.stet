// Opening, closing and looking up transfers. answers.stet says who may close one.
import error
import json { Json }
import server/http { Request, Response, SignedIn }
import server/rules
import server/saved_state { Tx }
import server/store
import server/verbs { Verbs }
import ./access { Caller }
import ./codes
import ./deadlines
import ./domains
import ./names { DomainName }
import ./paging { Page }
import ./quota
import ./state { database, operator_role, Domain, State, Transfer, TransferStatus }

pub fn add_routes(edit router: http.Router<Text>) {
  router.write("POST /transfers", create)
  router.read("GET /transfers", list)
  router.read("GET /transfers/:id", show)
}

pub data TransferView {
  id: Text,
  domain: DomainName,
  losing: Text,
  gaining: Text,
  status: TransferStatus,
  requested_at: Moment,
  deadline: Moment,
  closed_at: Moment?,
}

pub TransferView is Json { writes_null = true }

pub fn view(id: Str, transfer: Transfer) -> TransferView {
  Transfer { domain, losing, gaining, status, requested_at, deadline, closed_at } = transfer
  TransferView { id, domain, losing, gaining, status, requested_at, deadline, closed_at }
}

// `code` may be any JSON, since every wrong one gets the same refusal.
data NewTransfer is Json { domain: DomainName, code: json.Tree? = none }

fn create(signed_in: SignedIn<Text>, request: Request, new: NewTransfer) -> Response {
  quota.spend(signed_in)
  code_hash = codes.hash_of_sent(new.code?.as_text())
  deadlines.write(request, rules.caller(signed_in), :domain(new.domain), (state, tx) => {
    id = tx.new_id()
    http.json_of(201, view(id, open(edit state, tx, id, new.domain, code_hash)))
  })
}

// Opens a transfer of the domain to the caller, under an unused id, and uses up its code.
pub fn open(edit state: State, tx: Tx, id: Str, name: DomainName, code_hash: Str?) -> Transfer {
  claim succeeds
    == ((old state).registrars.row(tx.user_id) is not none
      and (old state).domains.row(name) is some(was)
      and was.registrar != tx.user_id
      and was.status == :unlocked
      and (old state).code_is_live_for_claims(was, tx.now)
      and code_hash == was.code?.hash)
  claim if succeeds { state.transfers.row(id) == result and result.domain == name }
  claim state.domains.differs_only_at((old state).domains, name)
  claim state.transfers.differs_only_at((old state).transfers, id)

  // The harm to the customer: a guess can't spoil its code, and a used one isn't left to use again.
  claim if fails { identical(state, old state) } else { state.domains.row(name)?.code is none }

  caller = Caller.of_change(tx)
  if not state.registrars.has(caller.id) {
    fail error.forbidden("Only a registrar may request a transfer.", code: "not_allowed")
  }

  domain = error.found(state.domains.get(name))
  if caller.holds(domain) {
    fail error.conflict("You already have that domain.", code: "already_yours")
  }

  domains.require_unlocked(domain)
  codes.require_right_code(state, domain, code_hash, tx.now)

  transfer = Transfer {
    domain: name,
    losing: domain.registrar,
    gaining: caller.id,
    requested_at: tx.now,
    deadline: tx.now + Duration.from_seconds(state.response_seconds),
  }

  state.transfers.insert(id, transfer)
  state.record(tx, name, Domain { ..domain, status: :pending(id), code: none }, :requested, id)
  transfer
}

// Closes a pending transfer and settles its domain, in one change.
pub fn close(
  edit state: State,
  tx: Tx,
  id: Str,
  pending: Transfer,
  status: TransferStatus,
) -> Transfer {
  require status != :pending

  closed = Transfer { ..pending, status, closed_at: tx.now }
  state.transfers.put(id, closed)
  registrar = if status.moves_domain { closed.gaining } else { closed.losing }
  state.record(tx, closed.domain, Domain { registrar, status: :unlocked }, status.action, id)
  closed
}

fn show(signed_in: SignedIn<Text>, request: Request, id: Str) -> TransferView {
  view(id, database.read(request, state => find(state, Caller.of_request(signed_in), id)))
}

// To a registrar that has no part in it, a transfer doesn't exist.
pub fn find(state: State, caller: Caller, id: Str) -> Transfer {
  claim succeeds
    == (state.transfers.row(id) is some(saved)
      and (caller.role == operator_role or caller.id == saved.losing or caller.id == saved.gaining))
  claim if succeeds { state.transfers.row(id) == result }

  transfer = error.found(state.transfers.get(id))
  if not caller.may_see(transfer) { fail error.not_found() }
  transfer
}

data Filter is http.Query { pending: Bool = false }

// This is how a registrar learns that one of its domains has been requested.
fn list(
  signed_in: SignedIn<Text>,
  request: Request,
  filter: Filter,
  wanted: paging.Wanted,
) -> Page<TransferView> {
  database.read(request, state => listed(state, Caller.of_request(signed_in), filter, wanted))
}

fn listed(
  state: State,
  caller: Caller,
  filter: Filter,
  wanted: paging.Wanted,
) -> Page<TransferView> {
  claim if succeeds and caller.role != operator_role {
    every item in result.items { item.losing == caller.id or item.gaining == caller.id }
  }

  match (caller.is_operator(), filter.pending) {
    (true, false) => page_of(state.transfers.all(), caller, wanted)
    (true, true) => page_of(state.transfers.all_by(it => it.deadline.index), caller, wanted)
    (false, false) =>
      page_of(state.transfers.all_with_key(it => it.party, caller.id), caller, wanted)
    (false, true) =>
      page_of(state.transfers.all_with_key(it => it.pending_party, caller.id), caller, wanted)
  }
}

// A proof doesn't know which rows an index on disk has, so each one is checked.
fn page_of<Order: store.Order<Text, Transfer, store.OnDisk>>(
  take rows: store.Iter<Text, Transfer, store.OnDisk, Order>,
  caller: Caller,
  wanted: paging.Wanted,
) -> Page<TransferView> {
  Page.of(rows.page(wanted.from, wanted.limit, (id, transfer) => {
    if caller.may_see(transfer) { some(view(id, transfer)) } else { none }
  }))
}
