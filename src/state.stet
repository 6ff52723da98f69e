// The stored data. state_rules.stet says how it may change.
part state_rules

import server/saved_state { Tx }
import server/store
import ./names { DomainName }

pub const registrar_role = 0
pub const operator_role = 1

// `generation` goes up each time that the token is replaced. That ends all of the registrar's codes
// by writing one row, so it fits in one change, and on a full disk, however many there are.
pub data Registrar { token_hash: Text, generation: Int = 0 }
pub data RegistrarIndexes { token_hash: store.Index<Text> }

RegistrarIndexes is store.Indexes<Text, Registrar> {
  fn add_keys(edit self, _id: Text, registrar: Registrar) {
    @token_hash.add_unique(registrar.token_hash)
  }
}

// A pending domain names its one transfer, and can't be locked as well.
pub type DomainStatus = unlocked | locked | pending(Text)

// An authorization code. Only its hash is kept. `generation` is what its domain's registrar had
// when it was issued, even if the operator issued it.
pub data Code { hash: Text, expires_at: Moment, generation: Int = 0 }

// A lock or a request ends the code. One that has expired, or whose generation is past, may still
// be here, so read it through `State.live_code`.
pub data Domain { registrar: Text, status: DomainStatus = :unlocked, code: Code? = none }
  where code is none or status == :unlocked

pub data DomainIndexes { registrar: store.Index<Text> }

DomainIndexes is store.Indexes<DomainName, Domain> {
  fn add_keys(edit self, _name: DomainName, domain: Domain) { @registrar.add(domain.registrar) }
}

// `action` is what history records when a transfer gets this status.
pub table TransferStatus | action: Action | moves_domain: Bool {
  pending                | :requested     | false
  approved               | :approved      | true
  rejected               | :rejected      | false
  canceled               | :canceled      | false
  auto_approved          | :auto_approved | true
}

// `losing` had the domain when `gaining` asked for it.
pub data Transfer {
  domain: DomainName,
  losing: Text,
  gaining: Text,
  requested_at: Moment,
  deadline: Moment,
  status: TransferStatus = :pending,
  closed_at: Moment? = none,
} where (status == :pending) == (closed_at is none)

// Whether silence has approved it. The instant of the deadline is already too late to answer.
pub fn Transfer.is_due(self, now: Moment) -> Bool { @status == :pending and now >= @deadline }

pub data TransferIndexes {
  party: store.Index<Text>,
  pending_party: store.Index<Text>,
  deadline: store.Due,  // only while it's pending
}

TransferIndexes is store.Indexes<Text, Transfer> {
  fn add_keys(edit self, _id: Text, transfer: Transfer) {
    @party.add(transfer.losing)
    @party.add(transfer.gaining)
    if transfer.status == :pending {
      @pending_party.add(transfer.losing)
      @pending_party.add(transfer.gaining)
      @deadline.add(transfer.deadline)
    }
  }
}

pub type Action =
  | registered
  | locked
  | unlocked
  | requested
  | approved
  | rejected
  | canceled
  | auto_approved
  | code_issued
  | code_revoked

// One change to a domain. `by` is "" if the desk made it, and `registrar` is who had the domain
// afterward.
pub data Event { at: Moment, action: Action, by: Text, registrar: Text, transfer: Text? = none }

pub type ResponseSeconds = Int where 1 <= it <= 365 * 86_400

// Domains, transfers and history only grow. In memory they would fill the store in the end, and a
// rejection that can't be saved counts as silence.
pub type State {
  pub registrars: store.Table<Text, Registrar, store.InMemory, RegistrarIndexes> = store.Table(),
  pub domains: store.Table<DomainName, Domain, store.OnDisk, DomainIndexes> = store.Table(),
  pub transfers: store.Table<Text, Transfer, store.OnDisk, TransferIndexes> = store.Table(),
  // Each name's events are numbered from 1.
  pub history: store.Table<(DomainName, Int), Event, store.OnDisk> = store.Table(),
  pub response_seconds: ResponseSeconds = 5 * 86_400,
}

pub State is store.Tables

pub const database = saved_state.Database<State>.new()

// This is the program's one test of whether a code is live. The rules and the claims check it with
// tests of their own, in state_rules.stet. The instant of `expires_at` is already too late.
pub fn State.live_code(self, domain: Domain, now: Moment) -> Code? {
  code = try domain.code
  is_current = @registrars.get(domain.registrar)?.generation == code.generation
  if is_current and now < code.expires_at { code } else { none }
}

// Saves a domain, and adds the change to its history.
pub fn State.record(
  edit self,
  tx: Tx,
  name: DomainName,
  domain: Domain,
  action: Action,
  transfer: Str? = none,
) {
  event = Event { at: tx.now, action, by: tx.user_id, registrar: domain.registrar, transfer }
  @history.insert((name, @history.count_under(name) + 1), event)
  @domains.put(name, domain)
}
