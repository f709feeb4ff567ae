// The rules that every change has to follow. Each looks only at the rows that the change edited.
part of state

fn names_are_own(before: State, after: State, tx: Tx) -> Bool {
  tx.role >= Role.coach.rank
    or after.names.all_changes(before.names, (user_id, _, _) => user_id == tx.user_id)
}

fn requests_are_own(before: State, after: State, tx: Tx) -> Bool {
  after.requests.all_changes(before.requests, (runner_id, _, _) => runner_id == tx.user_id)
}

fn only_runners_ask(before: State, after: State, tx: Tx) -> Bool {
  after.requests.all_changes(before.requests, (_, old_request, _) => {
    old_request is not none or tx.role == Role.runner.rank
  })
}

// A request's wait begins when it's made, and no edit changes that.
fn places_are_kept(before: State, after: State, tx: Tx) -> Bool {
  after.requests.all_changes(before.requests, (_, old_request, new_request) => {
    request = new_request else return true
    request.since == (old_request?.since else tx.now)
  })
}

fn offers_are_own(before: State, after: State, tx: Tx) -> Bool {
  after.spares.all_new_values(
    before.spares,
    spare => spare.donor_id,
    donor_id => { donor_id == tx.user_id and tx.role >= Role.supporter.rank },
  )
}

fn spares_are_kept(before: State, after: State, tx: Tx) -> Bool {
  after.spares.all_old_rows(
    before.spares,
    spare => spare.donor_id == tx.user_id or tx.role >= Role.coach.rank,
  )
}

// A chain begins with nobody's agreement, and a change can add only its maker's.
fn agreements_are_own(before: State, after: State, tx: Tx) -> Bool {
  after.chains.all_changes(before.chains, (_, old_chain, new_chain) => {
    chain = new_chain else return true
    previous = old_chain else return chain.agreed.is_empty()
    chain.agreed.all(runner_id => runner_id == tx.user_id or previous.agreed.has(runner_id))
  })
}

fn chains_are_fixed(before: State, after: State) -> Bool {
  after.chains.all_changes(before.chains, (_, old_chain, new_chain) => {
    chain = new_chain else return false
    previous = old_chain else return chain.status is :open
    previous.status is :open and chain.spare == previous.spare and chain.steps == previous.steps
  })
}

// This can be broken from three sides: by saving a chain, a request or a spare pair.
fn open_chains_are_current(before: State, after: State) -> Bool {
  after.chains.all_changes(before.chains, (_, _, chain) => after.is_current(chain))
    and after.requests.all_changes(before.requests, (runner_id, _, _) => {
      after.is_current(after.open_chain_of_runner(runner_id)?.chain)
    })
    and after.spares.all_changes(before.spares, (pair_id, _, _) => {
      after.is_current(after.open_chain_of_spare(pair_id)?.chain)
    })
}

fn State.is_current(self, saved: Chain?) -> Bool {
  chain = saved else return true
  if chain.status is not :open { return true }
  @spares.get(chain.spare.pair.id) == chain.spare
    and chain.steps.all(
      step => @requests.get(step.runner_id) is some(request) and step.answers(request)
    )
}
