// Registering and showing domains, and the refusals that come from a domain's status.
import error
import json { Json }
import server/http { Request, Response, SignedIn }
import server/saved_state
import server/store
import server/verbs { Verbs }
import ./access { Caller, Operator }
import ./free_space
import ./names { DomainName, RegistrarId }
import ./paging { Page }
import ./state { database, operator_role, Domain, State }

pub fn add_routes(edit router: http.Router<Text>) {
  router.write("POST /domains", register)
  router.read("GET /domains", list)
  router.read("GET /domains/:name", show)
}

pub data DomainView { name: DomainName, registrar: Text, status: Text, code_expires_at: Moment? }
pub DomainView is Json { writes_null = true }

pub fn view(
  state: State,
  name: DomainName,
  domain: Domain,
  caller: Caller,
  now: Moment,
) -> DomainView {
  spec may_see = caller.id == domain.registrar or caller.role == operator_role
  spec is_live = state.code_is_live_for_claims(domain, now)
  claim result.code_expires_at == if may_see and is_live { domain.code?.expires_at } else { none }

  status = match domain.status {
    :unlocked => "unlocked"
    :locked => "locked"
    :pending(_) => "pending"
  }

  sees_code = caller.manages_code(domain)
  code_expires_at = if sees_code { state.live_code(domain, now)?.expires_at } else { none }
  DomainView { name, registrar: domain.registrar, status, code_expires_at }
}

data NewDomain is Json { name: DomainName, registrar: RegistrarId }

fn register(operator: Operator, request: Request, new: NewDomain) -> Response {
  claim before saved_state.Database.write(_, _, _, _) { free_space.require_room returned _ }

  free_space.require_room()
  database.write(request, operator, (state, tx) => {
    access.require_operator(tx)
    if state.domains.has(new.name) {
      fail error.conflict("That name is already registered.", code: "already_exists")
    }

    if not state.registrars.has(new.registrar) {
      fail error.new(422, "There is no such registrar.", code: "unknown_registrar")
    }

    domain = Domain { registrar: new.registrar }
    state.record(tx, new.name, domain, :registered)
    http.json_of(201, view(state, new.name, domain, Caller.of_change(tx), tx.now))
  })
}

// Any caller may look up any name, since a registrar has to before it asks for one.
fn show(signed_in: SignedIn<Text>, request: Request, name: DomainName) -> DomainView {
  (caller, now) = (Caller.of_request(signed_in), Clock.now())
  database.read(request, state => look_up(state, name, caller, now))
}

pub fn look_up(state: State, name: DomainName, caller: Caller, now: Moment) -> DomainView {
  view(state, name, error.found(state.domains.get(name)), caller, now)
}

fn list(signed_in: SignedIn<Text>, request: Request, wanted: paging.Wanted) -> Page<DomainView> {
  (caller, now) = (Caller.of_request(signed_in), Clock.now())
  database.read(request, state => {
    if caller.is_operator() {
      return page_of(state, state.domains.all(), caller, now, wanted)
    }

    own = state.domains.all_with_key(it => it.registrar, caller.id)
    page_of(state, own, caller, now, wanted)
  })
}

fn page_of<Order: store.Order<DomainName, Domain, store.OnDisk>>(
  state: State,
  take rows: store.Iter<DomainName, Domain, store.OnDisk, Order>,
  caller: Caller,
  now: Moment,
  wanted: paging.Wanted,
) -> Page<DomainView> {
  Page.of(rows.page(wanted.from, wanted.limit, (name, domain) => {
    some(view(state, name, domain, caller, now))
  }))
}

pub fn require_unlocked(domain: Domain) {
  match domain.status {
    :unlocked => {}
    :locked => fail error.conflict("The domain is locked.", code: "locked")
    :pending(_) => fail already_pending()
  }
}

pub fn already_pending() -> error.Error {
  error.conflict("A transfer of the domain is pending.", code: "transfer_pending")
}
