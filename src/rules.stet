// The rules that every change has to follow. Each looks only at the rows that the change edited.
part of state

fn names_are_own(before: State, after: State, tx: Tx) -> Bool {
  tx.role >= Role.coach.rank
    or after.names.all_changes(before.names, (user_id, _, _) => user_id == tx.user_id)
}

// A coach can also remove a request, or record a pass in it.
fn requests_are_own(before: State, after: State, tx: Tx) -> Bool {
  after.requests.all_changes(before.requests, (runner_id, old_request, new_request) => {
    if runner_id == tx.user_id { return true }
    if tx.role < Role.coach.rank { return false }
    request = new_request else return true
    old_request is some(previous)
      and request.needs == previous.needs
      and request.has == previous.has
  })
}

fn only_runners_ask(before: State, after: State, tx: Tx) -> Bool {
  after.requests.all_changes(before.requests, (_, old_request, _) => {
    old_request is not none or tx.role == Role.runner.rank
  })
}

// A request's wait begins when it's made, and no edit changes that.
fn places_are_kept(before: State, after: State, tx: Tx) -> Bool {
  after.requests.all_changes(before.requests, (_, old_request, new_request) => {
    request = new_request else return true
    request.since == (old_request?.since else tx.now)
  })
}

fn offers_are_own(before: State, after: State, tx: Tx) -> Bool {
  after.spares.all_new_values(
    before.spares,
    spare => spare.donor_id,
    donor_id => match donor_id {
      some(id) => id == tx.user_id and tx.role >= Role.supporter.rank
      none => tx.role >= Role.coach.rank  // A handover has left it over.
    },
  )
}

fn spares_are_kept(before: State, after: State, tx: Tx) -> Bool {
  after.spares.all_old_rows(
    before.spares,
    spare => spare.donor_id == tx.user_id or tx.role >= Role.coach.rank,
  )
}

// A chain begins with nobody's agreement, and a change can add only its maker's.
fn agreements_are_own(before: State, after: State, tx: Tx) -> Bool {
  after.chains.all_changes(before.chains, (_, old_chain, new_chain) => {
    chain = new_chain else return true
    previous = old_chain else return chain.agreed.is_empty()
    chain.agreed.all(runner_id => runner_id == tx.user_id or previous.agreed.has(runner_id))
  })
}

fn chains_are_fixed(before: State, after: State) -> Bool {
  after.chains.all_changes(before.chains, (_, old_chain, new_chain) => {
    chain = new_chain else return false
    previous = old_chain else return chain.status is :open
    previous.status is :open and chain.spare == previous.spare and chain.steps == previous.steps
  })
}

fn coaches_confirm(before: State, after: State, tx: Tx) -> Bool {
  after.chains.all_changes(
    before.chains,
    (_, _, chain) => chain?.status is not some(:completed(_)) or tx.role >= Role.coach.rank,
  )
}

fn coaches_plan(before: State, after: State, tx: Tx) -> Bool {
  after.chains.all_new_values(
    before.chains,
    chain => chain.meeting,
    planned => {
      meeting = planned else return true
      tx.role >= Role.coach.rank and meeting.at > tx.now
    },
  )
}

// The change that completes a chain also meets its requests, uses up its spare pair, and shelves
// the pair that's left over.
fn handovers_are_whole(before: State, after: State) -> Bool {
  after.chains.all_changes(before.chains, (_, _, new_chain) => {
    chain = new_chain else return true
    chain.status is not :completed(_) or is_carried_out(chain, after.requests, after.spares)
  })
}

fn is_carried_out(
  chain: Chain,
  requests: store.Table<Text, Request>,
  spares: store.Table<Text, Spare>,
) -> Bool {
  is_last_pair_shelved = match chain.left_over() {
    some(pair) => spares.get(pair.id)?.pair == pair
    none => true
  }

  is_last_pair_shelved
    and not spares.has(chain.spare.pair.id)
    and chain.steps.all(step => not requests.has(step.runner_id))
}

// This can be broken from three sides: by saving a chain, a request or a spare pair.
fn open_chains_are_current(before: State, after: State) -> Bool {
  after.chains.all_changes(before.chains, (_, _, chain) => after.is_current(chain))
    and after.requests.all_changes(before.requests, (runner_id, _, _) => {
      after.is_current(after.open_chain_of_runner(runner_id)?.chain)
    })
    and after.spares.all_changes(before.spares, (pair_id, _, _) => {
      after.is_current(after.open_chain_of_spare(pair_id)?.chain)
    })
}

fn State.is_current(self, saved: Chain?) -> Bool {
  chain = saved else return true
  if chain.status is not :open { return true }
  @spares.get(chain.spare.pair.id) == chain.spare
    and chain.steps.all(
      step => @requests.get(step.runner_id) is some(request) and step.answers(request)
    )
}
