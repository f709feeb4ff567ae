// What's true of all the saved rows together. These are only for proofs, and never run.
part of state

spec fn State.is_valid(self) -> Bool {
  @has_rows_under_own_ids() and @has_current_chains() and @has_separate_chains()
}

pub proof fn new_state_is_valid() { claim State {}.is_valid() }

spec fn State.has_rows_under_own_ids(self) -> Bool {
  (every id: Text {
    if @requests.row(id) is some(request) { request.runner_id == id }
  })
    and every id: Text {
      if @spares.row(id) is some(spare) { spare.pair.id == id }
    }
}

// An open chain's spare pair is still on offer, and each step is still what its runner asks for.
spec fn State.has_current_chains(self) -> Bool {
  every id: Text {
    if @chains.row(id) is some(chain) and chain.status is :open {
      @spares.row(chain.spare.pair.id) == chain.spare and every step in chain.steps {
        @requests.row(step.runner_id) is some(request) and step.answers(request)
      }
    }
  }
}

// No runner and no spare pair is in two open chains.
spec fn State.has_separate_chains(self) -> Bool {
  every first: Text {
    every second: Text {
      if first != second
          and @chains.row(first) is some(one)
          and one.status is :open
          and @chains.row(second) is some(other)
          and other.status is :open {
        one.spare.pair.id != other.spare.pair.id
          and every step in one.steps { not other.includes(step.runner_id) }
      }
    }
  }
}

spec fn State.is_runner_free(self, runner_id: Text) -> Bool {
  every id: Text {
    if @chains.row(id) is some(chain) and chain.status is :open { not chain.includes(runner_id) }
  }
}

spec fn State.is_spare_free(self, pair_id: Text) -> Bool {
  every id: Text {
    if @chains.row(id) is some(chain) and chain.status is :open { chain.spare.pair.id != pair_id }
  }
}
