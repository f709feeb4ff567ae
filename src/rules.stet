// The rules that every change has to follow. Each looks only at the rows that the change edited.
part of state

fn names_are_own(before: State, after: State, tx: Tx) -> Bool {
  tx.role >= Role.coach.rank
    or after.names.all_changes(before.names, (user_id, _, _) => user_id == tx.user_id)
}

// A coach can also remove a request, add a pass to it, or leave it out of a pair's chains.
fn requests_are_own(before: State, after: State, tx: Tx) -> Bool {
  after.requests.all_changes(before.requests, (runner_id, old_request, new_request) => {
    if runner_id == tx.user_id { return true }
    if tx.role < Role.coach.rank { return false }
    request = new_request else return true
    old_request is some(previous)
      and request.needs == previous.needs
      and request.ticks == previous.ticks
      and request.has == previous.has
      and previous.passed.all(pair_id => request.passed.has(pair_id))
      and previous.left_out_of.all(pair_id => request.left_out_of.has(pair_id))
  })
}

fn only_runners_ask(before: State, after: State, tx: Tx) -> Bool {
  after.requests.all_changes(before.requests, (_, old_request, _) => {
    old_request is not none or tx.role == Role.runner.rank
  })
}

// A request's wait begins when it's made, and no edit changes that.
fn places_are_kept(before: State, after: State, tx: Tx) -> Bool {
  after.requests.all_changes(before.requests, (_, old_request, new_request) => {
    request = new_request else return true
    request.since == (old_request?.since else tx.now)
  })
}

// A no is recorded under a pair's id, so that id can't be handed on to a pair in another size.
fn pairs_keep_their_sizes(before: State, after: State) -> Bool {
  after.requests.all_changes(before.requests, (_, old_request, new_request) => {
    (some(previous), some(pair)) = (old_request?.has, new_request?.has) else return true
    pair.id != previous.id or pair.shoes.size == previous.shoes.size
  })
}

fn offers_are_own(before: State, after: State, tx: Tx) -> Bool {
  after.spares.all_new_values(
    before.spares,
    spare => spare.donor_id,
    donor_id => match donor_id {
      some(id) => id == tx.user_id and tx.role >= Role.supporter.rank
      none => tx.role >= Role.coach.rank  // A handover has left it over.
    },
  )
}

fn spares_are_kept(before: State, after: State, tx: Tx) -> Bool {
  after.spares.all_old_rows(
    before.spares,
    spare => spare.donor_id == tx.user_id or tx.role >= Role.coach.rank,
  )
}

// The oldest pair goes first, so a pair can't be backdated, or swapped for another in its place.
fn spares_are_fixed(before: State, after: State, tx: Tx) -> Bool {
  after.spares.all_changes(before.spares, (_, old_spare, new_spare) => {
    spare = new_spare else return true
    var previous = old_spare else return spare.since == tx.now
    previous.pair.shoes.kind = spare.pair.shoes.kind
    spare == previous
  })
}

fn coaches_set_kinds(before: State, after: State, tx: Tx) -> Bool {
  after.spares.all_changes(before.spares, (pair_id, old_spare, new_spare) => {
    (some(previous), some(spare)) = (old_spare, new_spare) else return true
    spare.pair.shoes.kind == previous.pair.shoes.kind
      or (tx.role >= Role.coach.rank and not before.is_spare_in_chain(pair_id))
  })
}

// A chain begins with nobody's agreement, and a change can add only its maker's, if they're in it.
fn agreements_are_own(before: State, after: State, tx: Tx) -> Bool {
  after.chains.all_changes(before.chains, (_, old_chain, new_chain) => {
    chain = new_chain else return true
    previous = old_chain else return chain.agreed.is_empty()
    chain.agreed.all(id => previous.agreed.has(id) or (id == tx.user_id and chain.includes(id)))
  })
}

// A runner who changes their mind says no, which calls the chain off.
fn agreements_are_kept(before: State, after: State) -> Bool {
  after.chains.all_changes(before.chains, (_, old_chain, new_chain) => {
    (some(previous), some(chain)) = (old_chain, new_chain) else return true
    previous.agreed.all(runner_id => chain.agreed.has(runner_id))
  })
}

fn call_offs_are_allowed(before: State, after: State, tx: Tx) -> Bool {
  is_coach = tx.role >= Role.coach.rank
  after.chains.all_changes(before.chains, (_, _, new_chain) => {
    chain = new_chain else return true
    :called_off(_, cause) = chain.status else return true
    match cause {
      :declined(id) | :request_changed(id) => chain.includes(id) and id == tx.user_id
      :left_line(id) => chain.includes(id) and (id == tx.user_id or is_coach)
      :skipped(id) => chain.includes(id) and is_coach
      :spare_withdrawn => chain.spare.donor_id == tx.user_id or is_coach
    }
  })
}

// Whatever a chain was called off for has happened, so the same chain isn't just proposed again.
fn causes_are_true(before: State, after: State) -> Bool {
  after.chains.all_changes(before.chains, (_, _, new_chain) => {
    chain = new_chain else return true
    :called_off(_, cause) = chain.status else return true
    match cause {
      :declined(id) | :skipped(id) => {
        request = after.requests.get(id) else return true
        chain.step_of(id) is some(step) and request.passed.has(step.takes.id)
      }
      :request_changed(id) => after.requests.get(id) is some(request) and not chain.answers(request)
      :left_line(id) => not after.requests.has(id)
      :spare_withdrawn => not after.spares.has(chain.spare.pair.id)
    }
  })
}

fn chains_are_fixed(before: State, after: State) -> Bool {
  after.chains.all_changes(before.chains, (_, old_chain, new_chain) => {
    chain = new_chain else return false
    previous = old_chain else return chain.status is :open
    previous.status is :open and chain.spare == previous.spare and chain.steps == previous.steps
  })
}

fn coaches_confirm(before: State, after: State, tx: Tx) -> Bool {
  after.chains.all_changes(
    before.chains,
    (_, _, chain) => chain?.status is not some(:completed(_)) or tx.role >= Role.coach.rank,
  )
}

fn coaches_plan(before: State, after: State, tx: Tx) -> Bool {
  after.chains.all_changes(before.chains, (_, old_chain, new_chain) => {
    if new_chain?.meeting == old_chain?.meeting { return true }
    if tx.role < Role.coach.rank { return false }
    meeting = new_chain?.meeting else return true
    meeting.at > tx.now
  })
}

// People have been told to come, so they're always left with a time.
fn meetings_are_kept(before: State, after: State) -> Bool {
  after.chains.all_changes(before.chains, (_, old_chain, new_chain) => {
    (some(previous), some(chain)) = (old_chain, new_chain) else return true
    previous.meeting is none or chain.meeting is not none
  })
}

// A new chain has no reminder, and one that's recorded is never cleared or backdated.
fn coaches_remind(before: State, after: State, tx: Tx) -> Bool {
  after.chains.all_changes(before.chains, (_, old_chain, new_chain) => {
    chain = new_chain else return true
    previous = old_chain else return chain.reminded is none
    chain.reminded == previous.reminded
      or (tx.role >= Role.coach.rank and chain.reminded == tx.now and not previous.is_agreed())
  })
}

fn reminders_keep_chains(before: State, after: State) -> Bool {
  after.chains.all_changes(before.chains, (_, old_chain, new_chain) => {
    (some(previous), some(chain)) = (old_chain, new_chain) else return true
    chain.reminded == previous.reminded or chain == Chain { ..previous, reminded: chain.reminded }
  })
}

// The change that completes a chain also meets its requests, uses up its spare pair, and shelves
// the pair that's left over.
fn handovers_are_whole(before: State, after: State) -> Bool {
  after.chains.all_changes(before.chains, (_, _, new_chain) => {
    chain = new_chain else return true
    chain.status is not :completed(_) or is_carried_out(chain, after.requests, after.spares)
  })
}

fn is_carried_out(
  chain: Chain,
  requests: store.Table<Text, Request>,
  spares: store.Table<Text, Spare>,
) -> Bool {
  is_last_pair_shelved = match chain.left_over() {
    some(pair) => spares.get(pair.id)?.pair == pair
    none => true
  }

  is_last_pair_shelved
    and not spares.has(chain.spare.pair.id)
    and chain.steps.all(step => not requests.has(step.runner_id))
}

// The other rules go by a row's key, and the search goes by the id that's inside it.
fn rows_are_under_own_ids(before: State, after: State) -> Bool {
  after.requests.all_changes(before.requests, (runner_id, _, request) => {
    request is none or request?.runner_id == runner_id
  })
    and after.spares.all_changes(before.spares, (pair_id, _, spare) => {
      spare is none or spare?.pair.id == pair_id
    })
}

// This can be broken from three sides: by saving a chain, a request or a spare pair.
fn open_chains_are_current(before: State, after: State) -> Bool {
  after.chains.all_changes(before.chains, (_, _, chain) => after.is_current(chain))
    and after.requests.all_changes(before.requests, (runner_id, _, _) => {
      after.is_current(after.open_chain_of_runner(runner_id)?.chain)
    })
    and after.spares.all_changes(before.spares, (pair_id, _, _) => {
      after.is_current(after.open_chain_of_spare(pair_id)?.chain)
    })
}

fn State.is_current(self, saved: Chain?) -> Bool {
  chain = saved else return true
  if chain.status is not :open { return true }
  @spares.get(chain.spare.pair.id) == chain.spare
    and chain.steps.all(
      step => @requests.get(step.runner_id) is some(request) and step.answers(request)
    )
}

// ## The rows that a server starts on

fn State.has_rows(self) -> Bool {
  @requests.size() > 0 or @spares.size() > 0 or @chains.size() > 0
}

// This walks every table, so it's too slow for each change.
fn State.has_valid_rows(self) -> Bool {
  claim if result { @has_rows_under_own_ids() }
  claim if result { @has_current_chains() }
  claim if result { @has_separate_chains() }

  @requests.all().to_list().all(((runner_id, request)) => request.runner_id == runner_id)
    and @spares.all().to_list().all(((pair_id, spare)) => spare.pair.id == pair_id)
    and @chains.all().to_list().all(((id, chain)) => @is_current(chain) and @is_alone(id, chain))
}

// The unique indexes refuse a second open chain too, but a proof doesn't know that they do.
fn State.is_alone(self, id: Str, chain: Chain) -> Bool {
  claim if result and chain.status is :open {
    every other_id: Text {
      if other_id != id and @chains.row(other_id) is some(other) and other.status is :open {
        chain.spare.pair.id != other.spare.pair.id
          and every step in chain.steps { not other.includes(step.runner_id) }
      }
    }
  }

  if chain.status is not :open { return true }
  @open_chain_of_spare(chain.spare.pair.id)?.id == id
    and chain.steps.all(step => @open_chain_of_runner(step.runner_id)?.id == id)
}
