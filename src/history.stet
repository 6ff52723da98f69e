// What has happened to each name, for the operator and the name's registrar.
import error
import json { Json }
import server/http { Request, SignedIn }
import server/verbs { Verbs }
import ./access { Caller }
import ./names { DomainName }
import ./paging { Page }
import ./state { database, operator_role, Action, Event, State }

pub fn add_routes(edit router: http.Router<Text>) {
  router.read("GET /domains/:name/history", list)
}

pub data EventView {
  number: Int,
  at: Moment,
  action: Action,
  by: Text?,
  registrar: Text,
  transfer: Text?,
}

pub EventView is Json { writes_null = true }

fn view(number: Int, event: Event) -> EventView {
  Event { at, action, by, registrar, transfer } = event
  EventView { number, at, action, by: if by == "" { none } else { by }, registrar, transfer }
}

fn list(
  signed_in: SignedIn<Text>,
  request: Request,
  name: DomainName,
  wanted: paging.Wanted,
) -> Page<EventView> {
  database.read(request, state => look_up(state, Caller.of_request(signed_in), name, wanted))
}

pub fn look_up(
  state: State,
  caller: Caller,
  name: DomainName,
  wanted: paging.Wanted,
) -> Page<EventView> {
  claim succeeds
    == (state.domains.row(name) is some(saved)
      and (caller.role == operator_role or caller.id == saved.registrar))
  claim if succeeds and caller.role != operator_role {
    every item in result.items { is_own_business(state, caller.id, item) }
  }

  domain = error.found(state.domains.get(name))
  if caller.is_operator() { return operators_page(state, name, wanted) }
  if not caller.holds(domain) { fail error.forbidden() }
  registrars_page(state, caller, name, wanted)
}

// This doesn't call `Caller.has_part_in`, so that a slip there isn't repeated here.
spec fn is_own_business(state: State, registrar: Str, item: EventView) -> Bool {
  if item.transfer is some(id) {
    state.transfers.row(id)?.losing == registrar or state.transfers.row(id)?.gaining == registrar
  }
}

fn operators_page(state: State, name: DomainName, wanted: paging.Wanted) -> Page<EventView> {
  rows = state.history.all().under(name)
  Page.of(rows.page(wanted.from, wanted.limit, ((_, number), event) => some(view(number, event))))
}

// Leaves out the transfers between other registrars. A gap in the numbers would give those away,
// and so would the store's cursor, which has the saved number. So the events are counted afresh
// from the first, and the cursor is that count.
fn registrars_page(
  state: State,
  registrar: Caller,
  name: DomainName,
  wanted: paging.Wanted,
) -> Page<EventView> {
  claim every item in result.items { is_own_business(state, registrar.id, item) }

  // The numbers and the cursor depend only on the request, and on how many events are shown.
  spec first = max(wanted.from.to_int() else 0, 0) + 1
  claim every at in 0..result.items.size { result.items[at].number == first + at }
  claim if result.next is some(cursor) {
    result.items.size == wanted.limit and cursor == "{first + wanted.limit - 1}"
  }

  already_sent = wanted.from.to_int() else 0  // As in every list, a bad cursor gets the first page.
  var items = List<EventView>(), number = 0
  for row in state.history.all().under(name) {
    invariant items.size == max(number + 1 - first, 0)

    event = row.value()
    if not is_shown_to(state, registrar, event) { continue }
    if items.size == wanted.limit { return Page { items, next: "{number}" } }
    number += 1
    if number > already_sent { items.push(view(number, event)) }
  }

  Page { items, next: none }
}

fn is_shown_to(state: State, registrar: Caller, event: Event) -> Bool {
  id = event.transfer else return true
  transfer = state.transfers.get(id) else panic("a transfer is never removed")
  registrar.has_part_in(transfer)
}
