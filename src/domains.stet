// The routes for domains.
import error
import json { Json }
import server/http { Request, Response, SignedIn }
import server/saved_state
import server/verbs { Verbs }
import ./access { Operator }
import ./free_space
import ./names { DomainName, RegistrarId }
import ./paging { Page }
import ./state { database, Domain, State }

pub fn add_routes(edit router: http.Router<Text>) {
  router.write("POST /domains", register)
  router.read("GET /domains", list)
  router.read("GET /domains/:name", show)
}

pub data DomainView is Json { name: DomainName, registrar: Text, status: Text }

pub fn view(name: DomainName, domain: Domain) -> DomainView {
  status = match domain.status {
    :unlocked => "unlocked"
    :locked => "locked"
    :pending(_) => "pending"
  }

  DomainView { name, registrar: domain.registrar, status }
}

data NewDomain is Json { name: DomainName, registrar: RegistrarId }

fn register(caller: Operator, request: Request, new: NewDomain) -> Response {
  claim before saved_state.Database.write(_, _, _, _) { free_space.require_room returned _ }

  free_space.require_room()
  database.write(request, caller, (state, tx) => {
    access.require_operator(tx)
    if state.domains.has(new.name) {
      fail error.conflict("That name is already registered.", code: "already_exists")
    }

    if not state.registrars.has(new.registrar) {
      fail error.new(422, "There is no such registrar.", code: "unknown_registrar")
    }

    domain = Domain { registrar: new.registrar }
    state.record(tx, new.name, domain, :registered)
    http.json_of(201, view(new.name, domain))
  })
}

// Any caller may look up any name, since a registrar has to before it asks for one.
fn show(_: SignedIn<Text>, request: Request, name: DomainName) -> DomainView {
  database.read(request, state => look_up(state, name))
}

pub fn look_up(state: State, name: DomainName) -> DomainView {
  view(name, error.found(state.domains.get(name)))
}

fn list(caller: SignedIn<Text>, request: Request, wanted: paging.Wanted) -> Page<DomainView> {
  database.read(request, state => {
    if access.is_operator(caller) {
      all = state.domains.all()
      Page.of(all.page(wanted.from, wanted.limit, (name, domain) => some(view(name, domain))))
    } else {
      own = state.domains.all_with_key(it => it.registrar, caller.id)
      Page.of(own.page(wanted.from, wanted.limit, (name, domain) => some(view(name, domain))))
    }
  })
}
