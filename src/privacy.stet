// Proves that only coaches are ever sent another person's name. Nothing calls this code.
//
// Renaming someone else makes no difference to what a query sends, or to how it's refused. There's
// a function here for each query that doesn't take `Staff`, so add one for each that's new.
import calls
import error
import server/backend { User }
import ../share/roles { Role }
import ./account
import ./board
import ./history
import ./offers
import ./requests
import ./state { State, UserName }

type Reply<T> = sent(T) | refused(calls.CallError) | failed(error.Error)

fn reply<T>(query: fn() -> T fails calls.CallError | error.Error) -> Reply<T> {
  :sent(query() catch failure {
    return match failure {
      calls.CallError(refusal) => :refused(refusal)
      error.Error(other) => :failed(other)
    }
  })
}

pub data Renaming { id: Text, name: UserName }

fn Renaming.may_be_seen_by(self, user: User) -> Bool {
  user.role >= Role.coach.rank or user.id == @id
}

fn renamed(db: State, renaming: Renaming) -> State {
  var other = copy db
  other.names.put(renaming.id, renaming.name)
  other
}

pub fn own_account_hides_names(db: State, user: User, renaming: Renaming) -> ProofOnly<Bool>
    fails nothing {
  claim result

  if renaming.may_be_seen_by(user) { return proof_only(true) }
  other = renamed(db, renaming)
  before = reply(() => account.me(user, db))
  after = reply(() => account.me(user, other))
  proof_only(identical(before, after))
}

pub fn board_hides_names(db: State, user: User, renaming: Renaming) -> ProofOnly<Bool>
    fails nothing {
  claim result

  if renaming.may_be_seen_by(user) { return proof_only(true) }
  other = renamed(db, renaming)
  before = reply(() => board.summary(user, db))
  after = reply(() => board.summary(user, other))
  proof_only(identical(before, after))
}

pub fn own_request_hides_names(db: State, user: User, renaming: Renaming) -> ProofOnly<Bool>
    fails nothing {
  claim result

  if renaming.may_be_seen_by(user) { return proof_only(true) }
  other = renamed(db, renaming)
  if reply(() => state.viewer(user)) is :sent(viewer) {
    ahead = (db.runners_ahead(viewer), other.runners_ahead(viewer))
    chains = (db.own_open_chain(viewer), other.own_open_chain(viewer))
    prove ahead.0 == ahead.1
    prove identical(chains.0, chains.1)
  }

  before = reply(() => requests.mine(user, db))
  after = reply(() => requests.mine(user, other))
  proof_only(identical(before, after))
}

pub fn own_offers_hides_names(db: State, user: User, renaming: Renaming) -> ProofOnly<Bool>
    fails nothing {
  claim result

  if renaming.may_be_seen_by(user) { return proof_only(true) }
  other = renamed(db, renaming)
  before = reply(() => offers.mine(user, db))
  after = reply(() => offers.mine(user, other))
  proof_only(identical(before, after))
}

pub fn runner_history_hides_names(db: State, user: User, renaming: Renaming) -> ProofOnly<Bool>
    fails nothing {
  claim result

  if renaming.may_be_seen_by(user) { return proof_only(true) }
  other = renamed(db, renaming)
  if reply(() => state.viewer(user)) is :sent(viewer) {
    chains = (db.own_chains(viewer), other.own_chains(viewer))
    prove identical(chains.0, chains.1)
  }

  before = reply(() => history.as_runner(user, db))
  after = reply(() => history.as_runner(user, other))
  proof_only(identical(before, after))
}

pub fn donor_history_hides_names(db: State, user: User, renaming: Renaming) -> ProofOnly<Bool>
    fails nothing {
  claim result

  if renaming.may_be_seen_by(user) { return proof_only(true) }
  other = renamed(db, renaming)
  before = reply(() => history.as_donor(user, db))
  after = reply(() => history.as_donor(user, other))
  proof_only(identical(before, after))
}
