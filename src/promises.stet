// The brief's promises about what a change does, in a runner's terms. `State.rules` has them proved
// for every mutation, and they never run.
part of state

// A runner's pair leaves them by a handover, or by being left over from one. They had agreed to it,
// it's the pair that they listed, and they get the size and one of the kinds that they were asking
// for at that moment.
spec fn nobody_is_short_changed(before: State, after: State) -> Bool {
  (every id: Text {
    if newly_completed(before, after, id) is some(chain) {
      every step in chain.steps {
        before.requests.row(step.runner_id) is some(request)
          and step.takes.shoes.size == request.needs
          and suits(step.takes.shoes.kind, request.ticks)
          and step.gives == request.has
          and before.chains.row(id)?.agreed.has(step.runner_id) == true
      }
    }
  })
    and every pair_id: Text {
      if before.spares.row(pair_id) is none
          and after.spares.row(pair_id) is some(spare)
          and spare.donor_id is none {
        any id: Text {
          newly_completed(before, after, id) is some(chain)
            and chain.steps.last()?.gives == spare.pair
        }
      }
    }
}

spec fn newly_completed(before: State, after: State, id: Text) -> Chain? {
  chain = try after.chains.row(id)
  was_completed = before.chains.row(id)?.status is some(:completed(_))
  if chain.status is :completed(_) and not was_completed { chain } else { none }
}

// When a coach goes on without a runner, the chain that takes its place doesn't wait for them.
spec fn skipped_runners_are_left_out(before: State, after: State) -> Bool {
  every id: Text {
    if before.chains.row(id)?.status is some(:open)
        and after.chains.row(id) is some(chain)
        and chain.status is :called_off(_, :skipped(runner_id)) {
      every next_id: Text {
        if after.chains.row(next_id) is some(next) and next.status is :open {
          next.spare.pair.id != chain.spare.pair.id or not next.includes(runner_id)
        }
      }
    }
  }
}

// No new chain asks a runner to take a spare pair that they offered.
spec fn nobody_takes_own_spare(before: State, after: State) -> Bool {
  every id: Text {
    if before.chains.row(id) is none and after.chains.row(id) is some(chain) {
      every step in chain.steps {
        step.takes != chain.spare.pair or chain.spare.donor_id != step.runner_id
      }
    }
  }
}

// ## Who gets a pair

// What's true after any change that ends with `start_chains`.
spec fn State.is_settled_since(self, before: State) -> Bool {
  if before.is_valid() {
    @is_valid() and @has_no_idle_pair() and pairs_are_shared_fairly(before, self)
  } else {
    true
  }
}

spec fn pairs_are_shared_fairly(before: State, after: State) -> Bool {
  opaque
  new_chains_are_best(before, after) and no_pair_is_passed_over(before, after)
}

// A chain that the change started is the best that its spare pair could have started.
spec fn new_chains_are_best(before: State, after: State) -> Bool {
  every id: Text {
    if before.chains.row(id) is none and after.chains.row(id) is some(chain) {
      after.is_best_choice(before, chain.spare, chain.steps)
    }
  }
}

// For a pair that's left on the shelf, starting no chain was the best that could be done.
spec fn no_pair_is_passed_over(before: State, after: State) -> Bool {
  every pair_id: Text {
    if after.spares.row(pair_id) is some(spare) and after.is_spare_free(pair_id) {
      after.is_unwanted(before, spare)
    }
  }
}

spec fn State.is_unwanted(self, before: State, spare: Spare) -> Bool {
  every runner_id: Text {
    if @requests.row(runner_id) is some(request) and @was_free_for(before, spare, runner_id) {
      not would_take(request, spare.pair)
    }
  }
}

// Whatever "best" means, no pair sits on the shelf while a runner is waiting for it.
spec fn State.has_no_idle_pair(self) -> Bool {
  every pair_id: Text {
    every runner_id: Text {
      if @spares.row(pair_id) is some(spare)
          and @is_spare_free(pair_id)
          and @requests.row(runner_id) is some(request)
          and @is_runner_free(runner_id) {
        request.needs != spare.pair.shoes.size
          or not suits(spare.pair.shoes.kind, request.ticks)
          or request.passed.has(pair_id)
          or request.left_out_of.has(pair_id)
          or spare.donor_id == runner_id
      }
    }
  }
}

pub proof fn new_state_has_no_idle_pair() { claim State {}.has_no_idle_pair() }

// Nobody in `steps` has said no to their pair, offered it or been left out, and no other runners
// would have done better.
spec fn State.is_best_choice(self, before: State, spare: Spare, steps: [Step]) -> Bool {
  opaque
  (every step in steps {
    @requests.row(step.runner_id) is some(request)
      and would_take(request, step.takes)
      and not request.left_out_of.has(spare.pair.id)
      and (step.takes != spare.pair or spare.donor_id != step.runner_id)
  })
    and every rival: [Request] {
      if could_pass_down(spare.pair, rival) and @were_free_for(before, spare, rival) {
        @is_no_worse(steps, rival)
      }
    }
}

spec fn State.were_free_for(self, before: State, spare: Spare, runners: [Request]) -> Bool {
  every request in runners {
    @requests.row(request.runner_id) == request and @was_free_for(before, spare, request.runner_id)
  }
}

// The oldest pair goes first. So a runner counts if they're in no open chain, or if this change has
// just given them to this pair or to a newer one, unless a coach has left them out of its chains,
// or they offered it and it's in the size that they need.
spec fn State.was_free_for(self, before: State, spare: Spare, runner_id: Text) -> Bool {
  if spare.donor_id == runner_id and @requests.row(runner_id)?.needs == spare.pair.shoes.size {
    return false
  }

  @requests.row(runner_id)?.left_out_of.has(spare.pair.id) != true and every id: Text {
    if @chains.row(id) is some(chain) and chain.status is :open and chain.includes(runner_id) {
      before.chains.row(id) is none and (chain.spare == spare or chain.spare.since > spare.since)
    }
  }
}

spec fn would_take(request: Request, offered: Pair?) -> Bool {
  offered is some(pair)
    and pair.shoes.size == request.needs
    and suits(pair.shoes.kind, request.ticks)
    and not request.passed.has(pair.id)
}

spec fn could_pass_down(spare: Pair, runners: [Request]) -> Bool {
  every i in 0..runners.size {
    would_take(runners[i], if i == 0 { some(spare) } else { runners[i - 1].has })
  }
}

// It's longer, or it's as long and its runner has waited at least as long where they first differ.
spec fn State.is_no_worse(self, steps: [Step], rival: [Request]) -> Bool {
  if steps.size != rival.size { return steps.size > rival.size }
  every i in 0..steps.size {
    if every j in 0..i { steps[j].runner_id == rival[j].runner_id } {
      @requests.row(steps[i].runner_id) is some(ours) and ours.since <= rival[i].since
    }
  }
}
