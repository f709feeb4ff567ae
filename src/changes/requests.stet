// The changes that people make to requests.
part of state

pub fn State.add_request(edit self, edit tx: Tx, needs: ShoeSize, ticks: Ticks, outgrown: Shoes?) {
  claim succeeds
    == (old tx.role == Role.runner.rank
      and (old @requests).row(old tx.user_id) is none
      and is_moving_up(outgrown, needs))
  claim if succeeds { @asks_for(tx.user_id, needs, ticks, outgrown) }
  claim if succeeds { @is_settled_since(old self) }

  check_runner(tx.role)
  if @requests.has(tx.user_id) { fail calls.invalid("You're already in line for a pair.") }
  has = pair_to_pass_on(tx.new_id(), outgrown, needs)
  @requests.insert(tx.user_id, Request { runner_id: tx.user_id, needs, ticks, has, since: tx.now })
  @start_chains(edit tx)
}

pub fn State.change_request(
  edit self,
  edit tx: Tx,
  needs: ShoeSize,
  ticks: Ticks,
  outgrown: Shoes?,
) {
  claim succeeds
    == ((old @requests).row(old tx.user_id) is not none and is_moving_up(outgrown, needs))
  claim if succeeds { @asks_for(tx.user_id, needs, ticks, outgrown) }
  claim if succeeds { @is_settled_since(old self) }

  // A change doesn't undo the runner's no, or a coach's going on without them.
  claim if succeeds and (old @requests).row(tx.user_id) is some(previous) {
    @requests.row(tx.user_id) is some(request)
      and request.passed == previous.passed
      and request.left_out_of == previous.left_out_of
  }

  // If only the ticks change, and they suit the pair that the runner would take, the chain stands.
  claim every id: Text {
    if (old @requests).row(old tx.user_id) is some(previous)
        and previous.needs == needs
        and previous.has?.shoes == outgrown
        and (old self).is_valid()
        and (old @chains).row(id) is some(chain)
        and (every step in chain.steps {
          step.runner_id != old tx.user_id or suits(step.takes.shoes.kind, ticks)
        }) {
      @chains.row(id) == chain
    }
  }

  saved = @requests.get(tx.user_id) else fail calls.not_found()

  // In the same size the pair keeps its id, so that editing its description doesn't undo a no.
  pair_id = if saved.has is some(listed) and listed.shoes.size == outgrown?.size {
    listed.id
  } else {
    tx.new_id()
  }

  has = pair_to_pass_on(pair_id, outgrown, needs)
  changed = Request { ..saved, needs, ticks, has }
  if @open_chain_of_runner(tx.user_id) is some(open) and not open.chain.answers(changed) {
    @call_off(edit tx, open.id, :request_changed(tx.user_id))
  }

  @requests.put(tx.user_id, changed)
  prove @has_same_chain_ids(old self) and if (old self).is_valid() { @is_valid() }
  @start_chains(edit tx)
}

spec fn is_moving_up(outgrown: Shoes?, needs: ShoeSize) -> Bool {
  outgrown is none or (outgrown is some(old_shoes) and old_shoes.size < needs)
}

spec fn State.asks_for(
  self,
  runner_id: Text,
  needs: ShoeSize,
  ticks: Ticks,
  outgrown: Shoes?,
) -> Bool {
  @requests.row(runner_id) is some(request)
    and request.needs == needs
    and request.ticks == ticks
    and request.has?.shoes == outgrown
}

pub fn State.withdraw_request(edit self, edit tx: Tx) {
  claim succeeds and @requests.row(tx.user_id) is none
  claim if succeeds { @is_settled_since(old self) }

  @remove_request(edit tx, tx.user_id)
  @start_chains(edit tx)
}

pub fn State.remove_from_line(edit self, edit tx: Tx, runner_id: Str) {
  claim if old tx.role >= Role.coach.rank { succeeds and @requests.row(runner_id) is none }
  claim if succeeds { @is_settled_since(old self) }

  check_coach(tx.role)
  @remove_request(edit tx, runner_id)
  @start_chains(edit tx)
}

fn State.remove_request(edit self, edit tx: Tx, runner_id: Str) {
  claim if succeeds and (old self).is_valid() { @is_valid() }
  claim @only_calls_off_for(old self, runner_id)

  @call_off_for_runner(edit tx, runner_id, :left_line(runner_id))
  @requests.remove(runner_id)
}

fn State.call_off_for_runner(edit self, edit tx: Tx, runner_id: Str, take cause: Cause) {
  claim if succeeds and (old self).is_valid() { @is_valid() and @is_runner_free(runner_id) }

  if @open_chain_of_runner(runner_id) is some(saved) { @call_off(edit tx, saved.id, cause) }
}

fn pair_to_pass_on(id: Str, outgrown: Shoes?, needs: ShoeSize) -> Pair? {
  old_shoes = try outgrown
  if old_shoes.size >= needs {
    fail calls.invalid("The size you need has to be larger than the pair you've outgrown.")
  }

  Pair { id, shoes: old_shoes }
}

pub fn State.forget_passes(edit self, edit tx: Tx) {
  claim if succeeds { @is_settled_since(old self) }

  check_runner(tx.role)
  _ = @requests.update(tx.user_id, request => {
    request.passed.clear()
    request.left_out_of.clear()
  })

  @start_chains(edit tx)
}
