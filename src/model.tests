// Compares the whole service with a plain model.
import server/scenarios { move_clock, power_loss, start, wait }
import ./desk { actions, ask, holder, lock_path, set_period, with_desk }

with scenarios

// Callers are named by where they stand, so that random steps often come from the right one.
type Who = owner | next | other
type Verb = approve | reject | cancel

type Step =
  | request(Who)
  | answer(Who, Verb, is_latest: Bool)
  | lock(Who)
  | unlock(Who)
  | pass_time(job_runs: Bool)
  | set_period(is_long: Bool)
  | crash

type Steps = List<Step> where it.size <= 40

data ModelTransfer { losing: Int, gaining: Int, deadline: Int, is_open: Bool = true }

// One domain among three registrars, written from the spec's words. Here the deadline is never
// processed late. Times are in seconds, and each method returns the HTTP status to expect.
data Model {
  now: Int = 0,
  period: Int = 1500,
  owner: Int = 0,
  is_locked: Bool = false,
  transfers: List<ModelTransfer> = [],
  history: List<Text> = ["registered"],
}

fn Model.caller(self, who: Who) -> Int { (@owner + Int(who)) % 3 }
fn Model.is_pending(self) -> Bool { @transfers.any(transfer => transfer.is_open) }

fn Model.request(edit self, by: Int) -> Int {
  if by == @owner or @is_locked or @is_pending() { return 409 }
  @transfers.push(ModelTransfer { losing: @owner, gaining: by, deadline: @now + @period })
  @history.push("requested")
  201
}

fn Model.answer(edit self, by: Int, verb: Verb, at: Int) -> Int {
  edit transfer = @transfers[at]
  if by != transfer.losing and by != transfer.gaining { return 404 }
  if (verb == :cancel) != (by == transfer.gaining) { return 403 }
  if not transfer.is_open { return 409 }
  transfer.is_open = false
  if verb == :approve { @owner = transfer.gaining }
  @history.push(match verb {
    :approve => "approved"
    :reject => "rejected"
    :cancel => "canceled"
  })

  200
}

fn Model.set_lock(edit self, by: Int, wanted: Bool) -> Int {
  if by != @owner { return 403 }
  if wanted and @is_pending() { return 409 }
  if wanted != @is_locked {
    @history.push(if wanted { "locked" } else { "unlocked" })
  }

  @is_locked = wanted
  200
}

fn Model.pass(edit self, seconds: Int) {
  @now += seconds
  for edit transfer in @transfers {
    if transfer.is_open and transfer.deadline <= @now {
      transfer.is_open = false
      @owner = transfer.gaining
      @history.push("auto_approved")
    }
  }
}

// Time passes 50 minutes at a step, and no period is a multiple of that. So the moments that the
// requests themselves take never decide a deadline.
test "the service agrees with a plain model" (steps: Steps) {
  set_time_limit(120s)
  with_desk((ann, bo, cy) => {
    clients = [ann, bo, cy]
    var model = Model {}, paths = List<Text>()
    set_period(Duration.from_seconds(model.period))
    for step in steps {
      match step {
        :request(who) => {
          by = model.caller(who)
          reply = ask(clients[by])
          expect reply.status() == model.request(by)
          if reply.status() == 201 { paths.push("/transfers/{reply.text_at("id")}") }
        }
        :answer(who, verb, is_latest) => if not paths.is_empty() {
          (by, at) = (model.caller(who), if is_latest { paths.size - 1 } else { 0 })
          reply = clients[by].post("{paths[at]}/{verb.name}", "")
          expect reply.status() == model.answer(by, verb, at)
        }
        :lock(who) => {
          by = model.caller(who)
          expect clients[by].put(lock_path, "").status() == model.set_lock(by, true)
        }
        :unlock(who) => {
          by = model.caller(who)
          expect clients[by].delete(lock_path).status() == model.set_lock(by, false)
        }
        :pass_time(job_runs) => {
          model.pass(3000)
          move_clock(3000s)
          if job_runs { wait(3s) }
        }
        :set_period(is_long) => {
          model.period = if is_long { 4500 } else { 1500 }
          set_period(Duration.from_seconds(model.period))
        }
        :crash => {
          power_loss()
          start([])
        }
      }
    }

    wait(3s)
    status = if model.is_locked {
      "locked"
    } else if model.is_pending() {
      "pending"
    } else {
      "unlocked"
    }

    expect holder() == "{["ann", "bo", "cy"][model.owner]} {status}"
    expect actions() == model.history
  })
}
