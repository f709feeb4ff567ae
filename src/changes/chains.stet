// How a chain starts and ends.
part of state

// Has each spare pair that's free start the best chain that it can, oldest pair first. Call this
// after any change that adds or frees a pair or a runner.
fn State.start_chains(edit self, edit tx: Tx) {
  claim identical(@requests, old @requests) and identical(@spares, old @spares)
  claim @only_adds_open_chains(old self)
  claim if succeeds and (old self).is_valid() { @is_valid() and @has_no_idle_pair() }

  // `origin` is how things stood before the caller's own edits, which add and remove no chain.
  claim every origin: State {
    if succeeds and (old self).is_valid() and (old self).has_same_chain_ids(origin) {
      pairs_are_shared_fairly(origin, self)
    }
  }

  spec was_valid = @is_valid()
  var free = @free_requests()
  shelf = @free_spares()
  for done, spare in shelf {
    invariant @only_adds_open_chains(old self)
    invariant if was_valid { @is_valid() }
    invariant if was_valid { @lists_free_requests(free) }
    invariant if was_valid { @awaits_turns(old self, shelf, done) }
    invariant if was_valid { new_chains_are_best(old self, self) }
    invariant if was_valid { @has_had_turns(old self, shelf, done) }

    // Most pairs on the shelf are of no use to anyone who's free, and this saves a search for each.
    Shoes { size, kind, .. } = spare.pair.shoes
    if not free.any(request => request.needs == size and suits(kind, request.ticks)) { continue }
    line = Line(free.filter(request => request.may_join(spare)))
    steps = line.best_steps(spare.pair)
    prove if was_valid {
      @may_start(spare, steps)
        and @is_best_choice(old self, spare, steps)
        and (steps.size > 0 or @is_unwanted(old self, spare))
    } by {
      @search_is_best(old self, line.requests, line.best_chain(spare.pair), spare, steps)
    }

    if steps.is_empty() { continue }
    spec earlier = self
    @propose(edit tx, Chain { spare, steps, proposed: tx.now })
    proof @choices_stay_best(earlier, old self)
    free = @free_requests()
  }

  prove if was_valid { no_pair_is_passed_over(old self, self) }
  prove every origin: State {
    if was_valid and (old self).has_same_chain_ids(origin) { pairs_are_shared_fairly(origin, self) }
  } by {
    @only_chain_ids_matter(old self, origin)
  }
}

fn State.propose(edit self, edit tx: Tx, take chain: Chain) {
  claim identical(@requests, old @requests) and identical(@spares, old @spares)
  claim if succeeds {
    every id: Text {
      @chains.row(id) == (old @chains).row(id)
        or ((old @chains).row(id) is none and @chains.row(id) == old chain)
    }
  }

  claim if succeeds {
    any id: Text { @chains.row(id) == old chain }
  }

  claim if succeeds
      and (old self).is_valid()
      and (old self).may_start((old chain).spare, (old chain).steps) {
    @is_valid()
  }

  chain_id = tx.new_id()
  news.tell(edit tx, chain.steps.map(step => step.runner_id), :step_to_answer, chain_id)
  @chains.insert(chain_id, chain)
}

spec fn State.only_adds_open_chains(self, earlier: State) -> Bool {
  every id: Text {
    if @chains.row(id) != earlier.chains.row(id) {
      earlier.chains.row(id) is none and @chains.row(id)?.status is some(:open)
    }
  }
}

spec fn State.is_in_open_chain(self, runner_id: Text, chain_id: Text) -> Bool {
  @chains.row(chain_id) is some(chain) and chain.status is :open and chain.includes(runner_id)
}

pub fn State.agree(edit self, edit tx: Tx, chain_id: Str) {
  claim succeeds == (old self).is_in_open_chain(old tx.user_id, chain_id)
  claim if succeeds { @chains.row(chain_id)?.agreed.has(tx.user_id) == true }
  claim if succeeds and (old self).is_valid() { @is_valid() }

  var chain = @chain_to_answer(tx.user_id, chain_id)
  if chain.agreed.has(tx.user_id) { return }
  chain.agreed.push(tx.user_id)
  if chain.is_agreed() { news.tell(edit tx, coach_ids(tx), :all_agreed, chain_id) }
  @chains.put(chain_id, chain)
}

pub fn State.decline(edit self, edit tx: Tx, chain_id: Str) {
  claim succeeds == (old self).is_in_open_chain(old tx.user_id, chain_id)
  claim if succeeds {
    @chains.row(chain_id)?.status is some(:called_off(_, :declined(_)))
  }

  claim if succeeds { @is_settled_since(old self) }

  chain = @chain_to_answer(tx.user_id, chain_id)
  @record_pass(chain, tx.user_id)
  @call_off(edit tx, chain_id, :declined(tx.user_id))
  @start_chains(edit tx)
}

// `had_agreed` is what the coach saw, so that they don't skip someone whose yes has just come in.
pub fn State.skip_runner(edit self, edit tx: Tx, chain_id: Str, runner_id: Str, had_agreed: Bool) {
  claim if succeeds { @is_settled_since(old self) }
  claim if succeeds and (old self).is_valid() { skipped_runners_are_left_out(old self, self) }
  claim if succeeds and (old self).is_valid() { nobody_takes_own_spare(old self, self) }

  chain = @chain_to_manage(tx.role, chain_id)
  if chain.agreed.has(runner_id) and not had_agreed {
    fail calls.invalid("They've just agreed, so there's no need.")
  }

  @record_pass(chain, runner_id)

  // Otherwise the next chain could reach them by someone else's pair.
  _ = @requests.update(runner_id, request => request.left_out_of.push(chain.spare.pair.id))
  @call_off(edit tx, chain_id, :skipped(runner_id))
  prove @has_same_chain_ids(old self) and if (old self).is_valid() { @is_valid() }
  prove if (old self).is_valid() {
    @is_spare_free(chain.spare.pair.id)
      and @requests.row(runner_id)?.left_out_of.has(chain.spare.pair.id) == true
  }

  @start_chains(edit tx)
  proof @fair_chains_keep_exceptions(old self)
}

pub spec fn State.awaits_answer(self, runner_id: Text, chain_id: Text) -> Bool {
  @is_in_open_chain(runner_id, chain_id) and @chains.row(chain_id)?.agreed.has(runner_id) == false
}

pub fn State.remind(edit self, edit tx: Tx, chain_id: Str) {
  claim succeeds
    == (old tx.role >= Role.coach.rank
      and (old @chains).row(chain_id) is some(saved)
      and saved.status is :open
      and any step in saved.steps { not saved.agreed.has(step.runner_id) })
  claim if succeeds { news.remind called } else { news.remind never called }
  claim before news.remind(_, runner_ids, about) {
    about == chain_id
      and every id: Text { runner_ids.has(id) == (old self).awaits_answer(id, chain_id) }
  }

  // The time is all that changes.
  claim identical(@requests, old @requests) and identical(@spares, old @spares)
  claim every id: Text {
    if succeeds and id == chain_id and (old @chains).row(id) is some(saved) {
      @chains.row(id) == Chain { ..saved, reminded: tx.now }
    } else {
      @chains.row(id) == (old @chains).row(id)
    }
  }

  claim if succeeds and (old self).is_valid() { @is_valid() }

  chain = @chain_to_manage(tx.role, chain_id)
  if chain.is_agreed() {
    fail calls.invalid("Everyone has agreed, so there's nobody to remind.")
  }

  news.remind(edit tx, chain.awaited(), chain_id)
  @chains.put(chain_id, Chain { ..chain, reminded: tx.now })
}

pub fn State.set_meeting(
  edit self,
  edit tx: Tx,
  chain_id: Str,
  edited: Edit<Meeting?>,
) -> Meeting? {
  claim if succeeds and (old self).is_valid() { @is_valid() }

  chain = @chain_to_manage(tx.role, chain_id)
  meeting = edited.over(chain.meeting)
  if meeting == chain.meeting { return meeting }
  planned = meeting else fail calls.invalid("A handover's time can be changed, but not cleared.")
  if planned.at <= tx.now { fail calls.invalid("That time has already passed.") }

  kind: News = if chain.meeting?.at == planned.at { :new_place } else { :meeting_set }
  @announce(edit tx, others_in(chain, tx.user_id), kind, chain_id)
  @chains.put(chain_id, Chain { ..chain, meeting })
  meeting
}

pub fn State.complete(edit self, edit tx: Tx, chain_id: Str) {
  claim succeeds
    == (old tx.role >= Role.coach.rank
      and (old @chains).row(chain_id) is some(saved)
      and saved.status is :open
      and every step in saved.steps { saved.agreed.has(step.runner_id) })
  claim if succeeds { @chains.row(chain_id)?.status is some(:completed(_)) }
  claim if succeeds { @is_settled_since(old self) }

  // Everyone else stays in line as they were, and every other pair stays on offer.
  claim if succeeds and (old @chains).row(chain_id) is some(saved) {
    (every id: Text {
      saved.includes(id) or @requests.row(id) == (old @requests).row(id)
    })
      and every id: Text {
        if id != saved.spare.pair.id and (old @spares).row(id) is some(spare) {
          @spares.row(id) == spare
        }
      }
  }

  chain = @chain_to_manage(tx.role, chain_id)
  if not chain.is_agreed() { fail calls.invalid("Not everyone has agreed yet.") }

  completed = Chain { ..chain, status: :completed(tx.now) }
  @move_pairs(completed, tx.now)
  @chains.put(chain_id, completed)
  @start_chains(edit tx)
}

fn State.move_pairs(edit self, chain: Chain, now: Moment) {
  claim is_carried_out(chain, @requests, @spares)
  claim every id: Text {
    @requests.row(id) == if chain.includes(id) { none } else { (old @requests).row(id) }
  }

  claim every id: Text {
    if id != chain.spare.pair.id and (old @spares).row(id) is some(spare) {
      @spares.row(id) == spare
    }
  }

  claim if (old self).has_rows_under_own_ids() { @has_rows_under_own_ids() }

  for done, step in chain.steps {
    invariant every i in 0..done { not @requests.has(chain.steps[i].runner_id) }
    invariant every id: Text {
      chain.includes(id) or @requests.row(id) == (old @requests).row(id)
    }

    @requests.remove(step.runner_id)
  }

  @spares.remove(chain.spare.pair.id)
  if chain.left_over() is some(pair) {
    @spares.insert(pair.id, Spare { pair, donor_id: none, since: now })
  }
}

// Without this, the runner would be offered the same step again at once.
fn State.record_pass(edit self, chain: Chain, runner_id: Str) {
  claim if succeeds and (old self).is_valid() { @is_valid() }

  step = chain.step_of(runner_id) else fail calls.invalid("That runner isn't in this chain.")
  _ = @requests.update(runner_id, request => request.passed.push(step.takes.id))
}

// Frees an open chain's runners and its spare pair. Nothing has changed hands.
fn State.call_off(edit self, edit tx: Tx, chain_id: Str, take cause: Cause) {
  claim if succeeds and (old self).is_valid() { @is_valid() }

  var chain = @chains.get(chain_id) else return
  if chain.status is not :open { return }
  if chain.meeting is some(meeting) and meeting.at > tx.now {
    @announce(edit tx, others_in(chain, tx.user_id), :meeting_off, chain_id)
  }

  chain.status = :called_off(tx.now, cause)
  @chains.put(chain_id, chain)
}

fn coach_ids(tx: Tx) -> List<Text> {
  tx.members.list().items.filter(member => member.role >= Role.coach.rank).map(member => member.id)
}

fn others_in(chain: Chain, user_id: Str) -> List<Text> {
  chain.people().filter(id => id != user_id)
}
