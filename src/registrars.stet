// The operator's routes for registrars and their tokens.
import codec
import error
import json { Json }
import server/auth
import server/http { Request, Response }
import server/saved_state
import server/verbs { Verbs }
import ./access { Operator }
import ./free_space
import ./names { RegistrarId }
import ./paging { Page }
import ./state { database, Registrar }

pub fn add_routes(edit router: http.Router<Text>) {
  router.write("POST /registrars", add)
  router.write("POST /registrars/:id/token", replace_token)
  router.read("GET /registrars", list)
}

data NewRegistrar is Json { id: RegistrarId }
data RegistrarView is Json { id: Text }

fn add(operator: Operator, request: Request, new: NewRegistrar) -> Response {
  claim before saved_state.Database.write(_, _, _, _) { free_space.require_room returned _ }

  free_space.require_room()
  token = auth.new_token()
  database.write(request, operator, (state, tx) => {
    access.require_operator(tx)
    if state.registrars.has(new.id) {
      fail error.conflict("There is already a registrar with that id.", code: "already_exists")
    }

    state.registrars.insert(new.id, Registrar { token_hash: codec.hex(token.hash) })
    tx.log_after_commit("registrar {new.id} was added")
    http.json_of(201, RegistrarView { id: new.id }).with_token("token", token)
  })
}

// The old token stops working at once, and so does every code on the registrar's domains. This is
// how to recover from a token that's lost or leaked.
fn replace_token(operator: Operator, request: Request, id: RegistrarId) -> Response {
  token = auth.new_token()
  database.write(request, operator, (state, tx) => {
    access.require_operator(tx)
    generation = error.found(state.registrars.get(id)).generation + 1
    tx.allow_when_full()
    state.registrars.put(id, Registrar { token_hash: codec.hex(token.hash), generation })
    tx.log_after_commit("the token of registrar {id} was replaced")
    http.json_of(200, RegistrarView { id }).with_token("token", token)
  })
}

fn list(_: Operator, request: Request, wanted: paging.Wanted) -> Page<RegistrarView> {
  database.read(request, state => {
    rows = state.registrars.all()
    Page.of(rows.page(wanted.from, wanted.limit, (id, _) => some(RegistrarView { id })))
  })
}
