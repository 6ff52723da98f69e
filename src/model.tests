// Compares the whole service with a plain model.
import json
import random
import server/scenarios { Reply, TestClient, checkpoint, day, move_clock, power_loss, start, wait }
import ./desk {
  add_domain, ask, health_status, operator, refusal, set_period, with_desk, with_key,
  with_new_token,
}

with scenarios

const registrars: List<Text> = ["ann", "bo", "cy"]

// One name begins with the first and another ends with it, so a loose match would mix them up.
// They're in the order that lists use.
table Name | path: Str       | first_owner: Int {
  plain    | "a.example"     | 0
  longer   | "a.example.net" | 0
  child    | "www.a.example" | 1
}

// Callers are named by where they stand, so that random steps often come from the right one.
type Who = owner | next | other

table Verb | status: Str {
  approve  | "approved"
  reject   | "rejected"
  cancel   | "canceled"
}

// Which code a request sends. For `fresh`, the domain's registrar is asked for one first.
type Offer = fresh | latest | previous | another_domains | missing

type Step =
  | request(Name, Who, Offer)
  | answer(Name, Who, Verb, is_latest: Bool, has_key: Bool)
  | lock(Name, Who)
  | unlock(Name, Who)
  | reject_and_lock(Name, Who, has_key: Bool)
  | issue(Name, Who?, is_long: Bool)  // None is the operator.
  | revoke(Name, Who?, has_key: Bool)
  | replace_token(Name, Who)
  | pass_time(job_runs: Bool)
  | set_period(is_long: Bool)
  | crash

// History is the record of a domain, so a call about one leaves no line, whatever its reply.
fn Step.is_logged(self) -> Bool {
  self is :replace_token(_, _) | :set_period(_) | :pass_time(_) | :crash
}

data ModelTransfer {
  id: Text,
  name: Name,
  losing: Int,
  gaining: Int,
  deadline: Int,
  status: Text = "pending",
}

// `shown` is the expiry as the service wrote it.
data ModelCode { text: Text, expires: Int, shown: Text }

// `line` has the fields in `event_fields` that follow the number.
data ModelEvent { line: Text, transfer: Text }

// `code` is the live one, and `issued` has them all.
data ModelDomain {
  owner: Int,
  is_locked: Bool = false,
  code: ModelCode? = none,
  issued: List<Text> = [],
  history: List<ModelEvent> = [],
}

const event_fields = "number action by registrar transfer"

// Three domains among three registrars, written from the spec's words. Here the deadline is never
// processed late. Times are in seconds, and each call returns the `outcome` to expect.
data Model {
  now: Int = 0,
  period: Int = 1500,
  domains: List<ModelDomain> = [],
  transfers: List<ModelTransfer> = [],
}

fn Model.caller(self, name: Name, who: Who) -> Int { (@domains[Int(name)].owner + Int(who)) % 3 }

fn Model.status(self, name: Name) -> Text {
  if @transfers.any(it => it.name == name and it.status == "pending") { return "pending" }
  if @domains[Int(name)].is_locked { "locked" } else { "unlocked" }
}

fn Model.note(edit self, name: Name, action: Str, by: Str, transfer: Str = "null") {
  edit domain = @domains[Int(name)]
  line = "{action} {by} {registrars[domain.owner]} {transfer}"
  domain.history.push(ModelEvent { line, transfer })
}

fn Model.register(edit self, name: Name) {
  @domains.push(ModelDomain { owner: name.first_owner })
  @note(name, "registered", "registry:operator")
}

fn Model.offered(self, name: Name, offer: Offer) -> Text? {
  issued = @domains[Int(name)].issued
  match offer {
    :fresh | :latest => issued.last()
    :previous => issued.get(issued.size - 2)
    :another_domains => @domains[(Int(name) + 1) % 3].issued.last()
    :missing => none
  }
}

fn Model.request(edit self, name: Name, by: Int, code: Text?, id: Str) -> Text {
  losing = @domains[Int(name)].owner
  if by == losing { return "409 already_yours" }
  if @status(name) == "locked" { return "409 locked" }
  if @status(name) == "pending" { return "409 transfer_pending" }
  if code is none or code != @domains[Int(name)].code?.text { return "403 bad_code" }
  @transfers.push(ModelTransfer { id, name, losing, gaining: by, deadline: @now + @period })
  @domains[Int(name)].code = none
  @note(name, "requested", registrars[by], id)
  "201 pending"
}

fn Model.close(edit self, at: Int, status: Str, by: Str) {
  @transfers[at].status = status
  ModelTransfer { id, name, gaining, .. } = @transfers[at]
  if status is "approved" | "auto_approved" { @domains[Int(name)].owner = gaining }
  @note(name, status, by, id)
}

fn Model.answer(edit self, at: Int, by: Int, verb: Verb, has_key: Bool) -> Text {
  ModelTransfer { losing, gaining, status, .. } = @transfers[at]
  if by != losing and by != gaining { return "404 not_found" }
  if (verb == :cancel) != (by == gaining) { return "403 not_allowed" }
  if has_key and status == verb.status { return "200 {status}" }
  if status == "auto_approved" { return "409 too_late" }
  if status != "pending" { return "409 already_{status}" }
  @close(at, verb.status, registrars[by])
  "200 {verb.status}"
}

fn Model.set_lock(edit self, name: Name, by: Int, wanted: Bool) -> Text {
  if by != @domains[Int(name)].owner { return "403 not_allowed" }
  if wanted and @status(name) == "pending" { return "409 transfer_pending" }
  if wanted != @domains[Int(name)].is_locked {
    @domains[Int(name)].is_locked = wanted
    if wanted { @domains[Int(name)].code = none }
    @note(name, @status(name), registrars[by])
  }

  "200 {@status(name)}"
}

// Returns the `outcome`, and the id of the transfer that was rejected.
fn Model.reject_and_lock(edit self, name: Name, by: Int) -> (Text, Text?) {
  if by != @domains[Int(name)].owner { return ("403 not_allowed", none) }
  pending = @transfers.find_where(it => it.name == name and it.status == "pending")
  if pending is some(at) { @close(at, "rejected", registrars[by]) }
  (@set_lock(name, by, true), pending.map(at => copy @transfers[at].id))
}

// In the calls about a code, `by` is none for the operator.
fn caller_id(by: Int?) -> Text {
  if by is some(at) { registrars[at] } else { "registry:operator" }
}

fn Model.issue(edit self, name: Name, by: Int?, code: ModelCode?) -> Text {
  if by is not none and by != @domains[Int(name)].owner { return "403 not_allowed" }
  if @status(name) == "locked" { return "409 locked" }
  if @status(name) == "pending" { return "409 transfer_pending" }
  @domains[Int(name)].code = code
  if code is some(new) { @domains[Int(name)].issued.push(new.text) }
  @note(name, "code_issued", caller_id(by))
  "201 {name.path}"
}

fn Model.revoke(edit self, name: Name, by: Int?) -> Text {
  if by is not none and by != @domains[Int(name)].owner { return "403 not_allowed" }
  if @domains[Int(name)].code.take() is none { return "200 false" }
  @note(name, "code_revoked", caller_id(by))
  "200 true"
}

fn Model.replace_token(edit self, of: Int) {
  for edit domain in @domains {
    if domain.owner == of { domain.code = none }
  }
}

fn Model.pass(edit self, seconds: Int) {
  @now += seconds
  for edit domain in @domains {
    if domain.code is some(code) and code.expires <= @now { domain.code = none }
  }

  for at in 0..@transfers.size {
    if @transfers[at].status == "pending" and @transfers[at].deadline <= @now {
      @close(at, "auto_approved", "null")
    }
  }
}

// As in "200 locked" or "409 too_late".
fn outcome(reply: Reply, field: Str = "status") -> Text {
  if reply.status() >= 400 { return refusal(reply) }
  "{reply.status()} {reply.json_at(field).replace("\"", "")}"
}

// Reads every page of a list, and returns a line with these fields for each item.
fn lines(viewer: TestClient, path: Str, fields: Str) -> List<Text> {
  var found = List<Text>(), cursor = ""
  loop {
    page = json.parse(viewer.get("{path}limit=10&from={cursor}").body)
    for item in page.at("items").items() {
      found.push(fields.words().map(field => item.at(field).json().replace("\"", "")).join(" "))
    }

    cursor = page.at("next").opt_text() else return found
  }
}

fn Model.expect_domains(self, viewer: TestClient, names: [Name]) {
  expect lines(viewer, "/domains?", "name registrar status code_expires_at") == names.map(name => {
    ModelDomain { owner, code, .. } = @domains[Int(name)]
    "{name.path} {registrars[owner]} {@status(name)} {code?.shown else "null"}"
  })
}

fn expect_transfers(viewer: TestClient, path: Str, transfers: [ModelTransfer]) {
  expect lines(viewer, path, "id domain losing gaining status") == transfers.map(it => {
    "{it.id} {it.name.path} {registrars[it.losing]} {registrars[it.gaining]} {it.status}"
  })
}

fn expect_history(viewer: TestClient, name: Name, events: [ModelEvent]) {
  expect lines(viewer, "/domains/{name.path}/history?", event_fields)
    == List.filled_by(events.size, at => "{at + 1} {events[at].line}")
}

// Compares every list that any caller can read.
fn Model.expect_same_lists(self, clients: [TestClient]) {
  for name in Name.all {
    expect_history(operator(), name, @domains[Int(name)].history)
  }

  expect health_status() == 200  // The disk is sound, whatever has been refused.
  @expect_domains(operator(), Name.all)
  expect_transfers(operator(), "/transfers?", @transfers)
  pending = @transfers.filter(it => it.status == "pending")
  expect_transfers(operator(), "/transfers?pending=true&", pending.sorted_by(it => it.deadline))

  for who, client in clients {
    @expect_domains(client, Name.all.filter(name => @domains[Int(name)].owner == who))
    for name in Name.all.filter(name => @domains[Int(name)].owner != who) {
      expect client.get("/domains/{name.path}").json_at("code_expires_at") == "null"
      expect client.get("/domains/{name.path}/history").status() == 403
    }

    own = @transfers.filter(it => it.losing == who or it.gaining == who)
    expect_transfers(client, "/transfers?", own)
    expect_transfers(client, "/transfers?pending=true&", own.filter(it => it.status == "pending"))

    for name in Name.all.filter(name => @domains[Int(name)].owner == who) {
      expect_history(client, name, @domains[Int(name)].history.filter(event => {
        event.transfer == "null" or own.any(it => it.id == event.transfer)
      }))
    }
  }
}

fn client_of(clients: [TestClient], by: Int?) -> TestClient {
  if by is some(at) { clients[at] } else { operator() }
}

// Takes a step in both the service and the model, and compares the replies.
//
// Time passes 50 minutes at a step, and no period or validity is a multiple of that. So the moments
// that the requests themselves take never decide a deadline or an expiry.
fn Model.take_step(edit self, edit clients: List<TestClient>, step: Step) {
  match step {
    :request(name, who, offer) => {
      if offer == :fresh {
        @take_step(edit clients, :issue(name, :owner, is_long: true))
      }

      (by, code) = (@caller(name, who), @offered(name, offer))
      reply = match code {
        some(text) => ask(clients[by], text, name.path)
        none => clients[by].post("/transfers", json.object().put("domain", name.path).finish())
      }

      id = if reply.status() == 201 { reply.text_at("id") } else { "" }
      expect outcome(reply) == @request(name, by, code, id)
    }
    :answer(name, who, verb, is_latest, has_key) => {
      found = if is_latest {
        @transfers.find_last_where(it => it.name == name)
      } else {
        @transfers.find_where(it => it.name == name)
      }

      at = found else return
      by = @caller(name, who)
      client = if has_key { with_key(clients[by], "k") } else { clients[by] }
      reply = client.post("/transfers/{@transfers[at].id}/{verb.name}", "")
      expect outcome(reply) == @answer(at, by, verb, has_key)
    }
    :lock(name, who) => {
      by = @caller(name, who)
      expect outcome(clients[by].put("/domains/{name.path}/lock", "")) == @set_lock(name, by, true)
    }
    :unlock(name, who) => {
      by = @caller(name, who)
      expect outcome(clients[by].delete("/domains/{name.path}/lock")) == @set_lock(name, by, false)
    }
    :reject_and_lock(name, who, has_key) => {
      by = @caller(name, who)
      client = if has_key { with_key(clients[by], "k") } else { clients[by] }
      reply = client.post("/domains/{name.path}/reject-and-lock", "")
      expect (outcome(reply), json.parse(reply.body).at("rejected").opt_text())
        == @reject_and_lock(name, by)
    }
    :issue(name, who, is_long) => {
      by = who.map(it => @caller(name, it))
      seconds = if is_long { 4500 } else { 1500 }
      body = json.object().put("valid_seconds", seconds).finish()
      reply = client_of(clients, by).post("/domains/{name.path}/code", body)
      code = if reply.status() == 201 {
        (text, shown) = (reply.text_at("code"), reply.text_at("expires_at"))
        some(ModelCode { text, expires: @now + seconds, shown })
      } else {
        none
      }

      expect outcome(reply, "name") == @issue(name, by, code)
    }
    :revoke(name, who, has_key) => {
      by = who.map(it => @caller(name, it))
      client = if has_key { with_key(client_of(clients, by), "k") } else { client_of(clients, by) }
      expect outcome(client.delete("/domains/{name.path}/code"), "revoked") == @revoke(name, by)
    }
    :replace_token(name, who) => {
      of = @caller(name, who)
      clients[of] = with_new_token(registrars[of])
      @replace_token(of)
    }
    :pass_time(job_runs) => {
      @pass(3000)
      move_clock(3000s)
      if job_runs {
        wait(3s)
        @expect_same_lists(clients)
      }
    }
    :set_period(is_long) => {
      @period = if is_long { 4500 } else { 1500 }
      set_period(Duration.from_seconds(@period))
    }
    :crash => {
      power_loss()
      start([])
    }
  }
}

// Whatever came before, one call by a domain's registrar keeps every rival out, past any deadline.
// This doesn't ask the model, which could allow the same harm as the service.
fn expect_rivals_can_be_locked_out(clients: [TestClient], codes: [Text]) {
  before = lines(operator(), "/domains?", "name registrar")
  for name in Name.all {
    owner = operator().get("/domains/{name.path}").text_at("registrar")
    client = clients[registrars.find(owner) else panic("a domain's registrar exists")]
    expect client.post("/domains/{name.path}/reject-and-lock", "").status() == 200
    for rival in clients {
      expect ask(rival, codes[Int(name)], name.path).status() == 409
    }
  }

  move_clock(day)
  wait(3s)
  expect lines(operator(), "/domains?", "name registrar status") == before.map(it => "{it} locked")
}

// A read may lag behind a deadline, so the lists are compared whenever the job has had its turn.
fn play(steps: [Step]) -> Model {
  var model = Model {}
  with_desk((ann, bo, cy) => {
    var clients: List<TestClient> = [ann, bo, cy]
    for name in Name.all {
      if name != :plain { add_domain(name.path, registrars[name.first_owner]) }
      model.register(name)
    }

    set_period(Duration.from_seconds(model.period))
    for step in steps {
      since = checkpoint()
      model.take_step(edit clients, step)
      if not step.is_logged() { expect since.log_lines() == [] }
    }

    wait(3s)
    model.expect_same_lists(clients)
    expect_rivals_can_be_locked_out(clients, Name.all.map(it => model.offered(it, :latest) else ""))
  })

  model
}

type Steps = List<Step> where it.size <= 40

test "the service agrees with a plain model" (steps: Steps) {
  set_time_limit(120s)
  _ = play(steps)
}

// Generated lists are short, and most of their steps are refused. These steps mostly get through.
fn likely_step(edit rng: random.Rng) -> Step {
  (name, verb) = (Name.all[rng.below(3)], Verb.all[rng.below(3)])
  (anyone, rival) = (Who.all[rng.below(3)], Who.all[1 + rng.below(2)])
  coin = rng.below(2) == 0
  manager: Who? = if rng.below(2) == 0 { :owner } else { none }
  match rng.below(46) {
    0..=5 => :request(name, rival, :fresh)
    6..=8 => :request(name, rival, :latest)
    9..=16 => :answer(name, if verb == :cancel { rival } else { :owner }, verb, true, coin)
    17..=18 => :answer(name, anyone, verb, false, coin)
    19..=20 => :lock(name, :owner)
    21..=24 => :unlock(name, :owner)
    25..=26 => :pass_time(coin)
    27..=28 => :set_period(coin)
    29..=30 => :reject_and_lock(name, :owner, coin)
    31..=36 => :issue(name, manager, coin)
    37..=38 => :revoke(name, manager, coin)
    39..=41 => :request(name, rival, Offer.all[rng.below(5)])
    42..=44 => :replace_token(name, anyone)
    else => :crash
  }
}

test "the service agrees with the model over a long history" {
  set_time_limit(120s)
  var rng = random.new(each(1, 2, 3))
  model = play(List.filled_by(250, _ => likely_step(edit rng)))
  for status in ["approved", "rejected", "canceled", "auto_approved"] {
    expect model.transfers.any(it => it.status == status)
  }
}
