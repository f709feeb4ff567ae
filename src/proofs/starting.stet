// Why `start_chains` keeps the promises in promises.stet.
part of state

spec fn State.may_start(self, spare: Spare, steps: [Step]) -> Bool {
  @spares.row(spare.pair.id) == spare and @is_spare_free(spare.pair.id) and every step in steps {
    @requests.row(step.runner_id) is some(request)
      and step.answers(request)
      and @is_runner_free(step.runner_id)
  }
}

// The pairs from `done` on are still free, and no newer pair has gone before them.
spec fn State.awaits_turns(self, before: State, shelf: [Spare], done: Int) -> Bool {
  require 0 <= done

  every i in done..shelf.size { @awaits_turn(before, shelf[i]) }
}

spec fn State.awaits_turn(self, before: State, spare: Spare) -> Bool {
  @spares.row(spare.pair.id) == spare and @is_spare_free(spare.pair.id) and every id: Text {
    if before.chains.row(id) is none and @chains.row(id) is some(chain) {
      chain.spare.since <= spare.since
    }
  }
}

// Each of the first `done` pairs has started a chain, or couldn't.
spec fn State.has_had_turns(self, before: State, shelf: [Spare], done: Int) -> Bool {
  require done <= shelf.size

  every i in 0..done {
    if @is_spare_free(shelf[i].pair.id) { @is_unwanted(before, shelf[i]) }
  }
}

// `listed` has just the free runners who may join the pair's chain.
spec fn State.lists_candidates(self, listed: [Request], spare: Spare) -> Bool {
  (every request in listed {
    @requests.row(request.runner_id) == request
      and @is_runner_free(request.runner_id)
      and request.may_join(spare)
  })
    and every id: Text {
      if @requests.row(id) is some(request) and @is_runner_free(id) and request.may_join(spare) {
        listed.has(request)
      }
    }
}

proof fn State.search_is_best(
  self,
  before: State,
  line: [Request],
  best: [Int],
  spare: Spare,
  steps: [Step],
) {
  require @is_valid() and @lists_candidates(line, spare) and @awaits_turn(before, spare)
  require line.size <= Size.max_items()
  require matching.is_best(line, spare.pair, best) and steps.size == best.size
  require every i in 0..steps.size {
    line.get(best[i]) is some(request) and steps[i].answers(request)
  }

  require every step in steps {
    any request in line {
      step.answers(request) and not request.passed.has(step.takes.id)
    }
  }

  claim @may_start(spare, steps)
  claim @is_best_choice(before, spare, steps)
  claim if steps.is_empty() { @is_unwanted(before, spare) }

  prove every rival: [Request] {
    if could_pass_down(spare.pair, rival) and @were_free_for(before, spare, rival) {
      @is_no_worse(steps, rival)
    }
  } by {
    matching.best_beats(line, spare.pair, best, rival)
  }

  prove every runner_id: Text {
    if @requests.row(runner_id) is some(request)
        and @was_free_for(before, spare, runner_id)
        and would_take(request, spare.pair) {
      could_pass_down(spare.pair, [request]) and @were_free_for(before, spare, [request])
    }
  }
}

// Another chain only takes runners away from the ones that an earlier pair is judged against.
proof fn State.choices_stay_best(self, earlier: State, before: State) {
  require identical(@requests, earlier.requests) and @only_adds_open_chains(earlier)
  claim every spare: Spare {
    every steps: [Step] {
      if earlier.is_best_choice(before, spare, steps) { @is_best_choice(before, spare, steps) }
    }
  }

  claim every spare: Spare {
    if earlier.is_unwanted(before, spare) { @is_unwanted(before, spare) }
  }
}

proof fn State.fair_chains_keep_exceptions(self, before: State) {
  claim if pairs_are_shared_fairly(before, self) { nobody_takes_own_spare(before, self) }
  claim if pairs_are_shared_fairly(before, self) {
    every id: Text {
      if before.chains.row(id) is none and @chains.row(id) is some(chain) {
        every step in chain.steps {
          @requests.row(step.runner_id)?.left_out_of.has(chain.spare.pair.id) == false
        }
      }
    }
  }
}

spec fn State.has_same_chain_ids(self, other: State) -> Bool {
  every id: Text { (@chains.row(id) is none) == (other.chains.row(id) is none) }
}

// The promises only look at the earlier state to tell which chains are new.
proof fn State.only_chain_ids_matter(self, before: State, origin: State) {
  require before.has_same_chain_ids(origin)
  require new_chains_are_best(before, self) and no_pair_is_passed_over(before, self)
  claim pairs_are_shared_fairly(origin, self)
}
