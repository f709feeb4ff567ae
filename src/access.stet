// Who may see and do what. State's tables are private, so queries get their rows from these
// functions.
part of state

// ## Roles

// Someone who has been let in. Only this module can make one, so a query can't skip the check, or
// ask as someone else.
pub check Viewer { id: Text, rank: Int }

pub fn viewer(user: User) -> Viewer {
  check_let_in(user.role)
  Viewer { id: user.id, rank: user.role }
}

fn Viewer.is_coach(self) -> Bool { @rank >= Role.coach.rank }

fn check_let_in(rank: Int) {
  if rank < Role.supporter.rank { fail calls.forbidden("A coach hasn't let you in yet.") }
}

fn check_runner(rank: Int) {
  check_let_in(rank)
  if rank != Role.runner.rank { fail calls.forbidden("Only runners can ask for a pair.") }
}

// `tx.role` is from when the call arrived. The store refuses a call whose maker has been demoted
// since then, but not one whose maker has become a coach.
pub fn check_still_runner(tx: Tx) {
  check_runner(tx.members.get(tx.user_id)?.role else Role.newcomer.rank)
}

fn check_coach(rank: Int) {
  if rank < Role.coach.rank { fail calls.forbidden("Only a coach can do that.") }
}

pub fn check_head_coach(rank: Int) {
  if rank < Role.head_coach.rank {
    fail calls.forbidden("Only a head coach can appoint a coach.")
  }
}

// ## A person's own rows

pub fn State.own_request(self, viewer: Viewer) -> Request? {
  check_runner(viewer.rank)
  @requests.get(viewer.id)
}

pub fn State.runners_ahead(self, viewer: Viewer) -> Int {
  own = @requests.get(viewer.id) else return 0
  rivals = @free_requests().filter(
    request => request.needs == own.needs and request.ticks.any(kind => own.ticks.has(kind))
  )
  rivals.find_where(request => request.runner_id == viewer.id) else 0
}

pub fn State.own_open_chain(self, viewer: Viewer) -> ShownChain? {
  @chain_of_runner(viewer, viewer.id)
}

pub fn State.chain_of_runner(self, viewer: Viewer, runner_id: Str) -> ShownChain? {
  if not viewer.is_coach() and runner_id != viewer.id { return none }
  @open_chain_of_runner(runner_id).map(saved => @show_chain(viewer, saved))
}

// Oldest first.
pub fn State.own_spares(self, viewer: Viewer) -> List<Spare> { @spares_from(viewer.id) }

pub fn State.chain_of_spare(self, viewer: Viewer, pair_id: Str) -> ShownChain? {
  saved = try @open_chain_of_spare(pair_id)
  if not viewer.is_coach() and saved.chain.spare.donor_id != viewer.id { return none }
  @show_chain(viewer, saved)
}

// Every chain that the runner has been in, newest first.
pub fn State.own_chains(self, viewer: Viewer) -> List<ShownChain> {
  @show_chains(viewer, @chains.all_with_key(it => it.by_runner, viewer.id).reversed().keys())
}

// The completed chains that began with the viewer's pairs, newest first.
pub fn State.chains_started_by(self, viewer: Viewer) -> List<ShownChain> {
  @show_chains(
    viewer,
    @chains.all_with_key(it => it.completed_by_donor, viewer.id).reversed().keys(),
  )
}

// For mail, which has no viewer.
pub fn State.is_still_true(self, user_id: Str, kind: News, chain_id: Str) -> Bool {
  claim if kind is :step_to_answer { result == @awaits_answer(user_id, chain_id) }

  chain = @chains.get(chain_id) else return false
  match kind {
    :step_to_answer => chain.status is :open and chain.awaited().has(user_id)
    :all_agreed | :meeting_set | :new_place => chain.status is :open  // No yes is ever dropped.
    :meeting_off => true
  }
}

// ## What only coaches see

pub fn State.open_chains(self, viewer: Viewer) -> List<ShownChain> {
  check_coach(viewer.rank)
  @show_chains(viewer, @chains.all_by(it => it.open_by_spare).keys())
}

// The latest to end come first.
pub fn State.ended_chains(self, viewer: Viewer, cursor: Str, limit: Int) -> store.Page<ShownChain> {
  check_coach(viewer.rank)
  latest_first = @chains.all_by(it => it.ended).reversed()
  latest_first.page(cursor, limit, (id, chain) => @show_chain(viewer, SavedChain { id, chain }))
}

// Longest wait first.
pub fn State.all_requests(self, viewer: Viewer) -> List<Request> {
  check_coach(viewer.rank)
  @requests.all().values().sorted_by(request => request.since)
}

pub fn State.shelf(self, viewer: Viewer) -> List<Spare> {
  check_coach(viewer.rank)
  @free_spares()
}

// ## Acting on a row

// Someone else's pair gets the same answer as one that's gone.
pub fn State.check_may_withdraw(self, tx: Tx, pair_id: Str) {
  may_withdraw = @spares.get(pair_id) is some(spare)
    and (spare.donor_id == tx.user_id or tx.role >= Role.coach.rank)
  if not may_withdraw { fail calls.not_found("That pair is no longer on offer.") }
}

pub fn State.spare_to_correct(self, tx: Tx, pair_id: Str) -> Spare {
  check_coach(tx.role)
  spare = @spares.get(pair_id) else fail calls.not_found("That pair is no longer on offer.")
  if @is_spare_in_chain(pair_id) {
    fail calls.invalid("That pair is in a chain, so its kind can't be changed.")
  }

  spare
}

// Anyone who isn't in the chain is told that there's no such thing.
fn State.chain_to_answer(self, runner_id: Str, chain_id: Str) -> Chain {
  chain = @chains.get(chain_id) else fail calls.not_found()
  if chain.step_of(runner_id) is none { fail calls.not_found() }
  check_open(chain)
  chain
}

fn State.chain_to_manage(self, rank: Int, chain_id: Str) -> Chain {
  check_coach(rank)
  chain = @chains.get(chain_id) else fail calls.not_found()
  check_open(chain)
  chain
}

fn check_open(chain: Chain) {
  match chain.status {
    :open => {}
    :completed(_) => fail calls.invalid("That chain has already been handed over.")
    :called_off(_, _) => fail calls.invalid("That chain has been called off.")
  }
}
