// The response period, which is how long a registrar has to answer a request.
import json { Json }
import server/http { Request, Response, SignedIn }
import server/verbs { Verbs }
import ./access { Operator }
import ./state { database, ResponseSeconds }

pub fn add_routes(edit router: http.Router<Text>) {
  router.read("GET /policy", show)
  router.write("PUT /policy", set)
}

data Policy is Json { response_seconds: ResponseSeconds }

fn show(_: SignedIn<Text>, request: Request) -> Policy {
  database.read(request, state => Policy { response_seconds: state.response_seconds })
}

fn set(operator: Operator, request: Request, policy: Policy) -> Response {
  database.write(request, operator, (state, tx) => {
    access.require_operator(tx)
    state.response_seconds = policy.response_seconds
    tx.log_after_commit("the response period is now {policy.response_seconds} seconds")
    http.json_of(200, policy)
  })
}
