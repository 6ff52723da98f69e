// The routes for domains.
import error
import json { Json }
import server/http { Request, Response, SignedIn }
import server/saved_state { Tx }
import server/verbs { Verbs }
import ./access { Operator }
import ./free_space
import ./names { DomainName, RegistrarId }
import ./paging { Page }
import ./state { database, operator_role, Domain, State }

pub fn add_routes(edit router: http.Router<Text>) {
  router.write("POST /domains", register)
  router.read("GET /domains", list)
  router.read("GET /domains/:name", show)
}

// Who is shown a domain, and when.
pub data Viewer { user_id: Text, role: Int, now: Moment }

pub fn writer(tx: Tx) -> Viewer { Viewer { user_id: tx.user_id, role: tx.role, now: tx.now } }

fn reader(caller: SignedIn<Text>) -> Viewer {
  Viewer { user_id: caller.id, role: caller.role, now: Clock.now() }
}

pub data DomainView { name: DomainName, registrar: Text, status: Text, code_expires_at: Moment? }
pub DomainView is Json { writes_null = true }

pub fn view(state: State, name: DomainName, domain: Domain, viewer: Viewer) -> DomainView {
  spec may_see = viewer.user_id == domain.registrar or viewer.role == operator_role
  spec is_live = state.is_live(domain, viewer.now)
  claim result.code_expires_at == if may_see and is_live { domain.code?.expires_at } else { none }

  status = match domain.status {
    :unlocked => "unlocked"
    :locked => "locked"
    :pending(_) => "pending"
  }

  sees_code = access.manages_code(viewer.user_id, viewer.role, domain)
  code_expires_at = if sees_code { state.live_code(domain, viewer.now)?.expires_at } else { none }
  DomainView { name, registrar: domain.registrar, status, code_expires_at }
}

data NewDomain is Json { name: DomainName, registrar: RegistrarId }

fn register(caller: Operator, request: Request, new: NewDomain) -> Response {
  claim before saved_state.Database.write(_, _, _, _) { free_space.require_room returned _ }

  free_space.require_room()
  database.write(request, caller, (state, tx) => {
    access.require_operator(tx)
    if state.domains.has(new.name) {
      fail error.conflict("That name is already registered.", code: "already_exists")
    }

    if not state.registrars.has(new.registrar) {
      fail error.new(422, "There is no such registrar.", code: "unknown_registrar")
    }

    domain = Domain { registrar: new.registrar }
    state.record(tx, new.name, domain, :registered)
    http.json_of(201, view(state, new.name, domain, writer(tx)))
  })
}

// Any caller may look up any name, since a registrar has to before it asks for one.
fn show(caller: SignedIn<Text>, request: Request, name: DomainName) -> DomainView {
  viewer = reader(caller)
  database.read(request, state => look_up(state, name, viewer))
}

pub fn look_up(state: State, name: DomainName, viewer: Viewer) -> DomainView {
  view(state, name, error.found(state.domains.get(name)), viewer)
}

fn list(caller: SignedIn<Text>, request: Request, wanted: paging.Wanted) -> Page<DomainView> {
  viewer = reader(caller)
  database.read(request, state => {
    if access.is_operator(caller) {
      all = state.domains.all()
      Page.of(
        all.page(wanted.from, wanted.limit, (name, row) => some(view(state, name, row, viewer)))
      )
    } else {
      own = state.domains.all_with_key(it => it.registrar, caller.id)
      Page.of(
        own.page(wanted.from, wanted.limit, (name, row) => some(view(state, name, row, viewer)))
      )
    }
  })
}
