// The operator's view of what has happened to each name.
import error
import json { Json }
import server/http { Request }
import server/verbs { Verbs }
import ./access { Operator }
import ./names { DomainName }
import ./paging { Page }
import ./state { database, Action, Event }

pub fn add_routes(edit router: http.Router<Text>) {
  // History names the transfers and their registrars.
  claim before http.Router.adds(_, route, _) { route.entry is :staff }

  router.read("GET /domains/:name/history", list)
}

data EventView {
  number: Int,
  at: Moment,
  action: Action,
  by: Text?,
  registrar: Text,
  transfer: Text?,
}

EventView is Json { writes_null = true }

fn view(number: Int, event: Event) -> EventView {
  Event { at, action, by, registrar, transfer } = event
  EventView { number, at, action, by: if by == "" { none } else { by }, registrar, transfer }
}

fn list(_: Operator, request: Request, name: DomainName, wanted: paging.Wanted) -> Page<EventView> {
  database.read(request, state => {
    if not state.domains.has(name) { fail error.not_found() }
    rows = state.history.all().under(name)
    Page.of(rows.page(wanted.from, wanted.limit, ((_, number), event) => some(view(number, event))))
  })
}
