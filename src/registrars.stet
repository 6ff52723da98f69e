// The operator's routes for registrars and their tokens.
import codec
import error
import json { Json }
import server/auth
import server/http { Request, Response }
import server/verbs { Verbs }
import ./access { Operator }
import ./names { RegistrarId }
import ./state { database, Registrar }

pub fn add_routes(edit router: http.Router<Text>) { router.write("POST /registrars", add) }

data NewRegistrar is Json { id: RegistrarId }
data RegistrarView is Json { id: Text }

fn add(caller: Operator, request: Request, new: NewRegistrar) -> Response {
  token = auth.new_token()
  database.write(request, caller, (state, tx) => {
    access.require_operator(tx)
    if state.registrars.has(new.id) {
      fail error.conflict("There is already a registrar with that id.", code: "already_exists")
    }

    state.registrars.insert(new.id, Registrar { token_hash: codec.hex(token.hash) })
    http.json_of(201, RegistrarView { id: new.id }).with_token("token", token)
  })
}
