// The changes that people make to spare pairs.
part of state

pub fn State.add_spare(edit self, edit tx: Tx, offered: Shoes) {
  claim succeeds == (old tx.role >= Role.supporter.rank)
  claim if succeeds {
    any id: Text {
      (old @spares).row(id) is none and @spares.row(id)?.pair.shoes == offered
    }
  }

  claim if succeeds { @is_settled_since(old self) }

  check_let_in(tx.role)
  pair = Pair { id: tx.new_id(), shoes: offered }
  @spares.insert(pair.id, Spare { pair, donor_id: tx.user_id, since: tx.now })
  @start_chains(edit tx)
}

pub fn State.set_kind(edit self, edit tx: Tx, pair_id: Str, kind: Kind?) {
  claim succeeds
    == (old tx.role >= Role.coach.rank
      and (old @spares).row(pair_id) is not none
      and (old self).is_spare_free(pair_id))
  claim if succeeds {
    @spares.row(pair_id) is some(saved) and saved.pair.shoes.kind == kind
  }

  claim if succeeds { @is_settled_since(old self) }

  // Every no is in a request, so they all still stand.
  claim identical(@requests, old @requests)

  var spare = @spare_to_correct(tx, pair_id)
  spare.pair.shoes.kind = kind
  @spares.put(pair_id, spare)
  @start_chains(edit tx)
}

pub fn State.withdraw_spare(edit self, edit tx: Tx, pair_id: Str) {
  claim if (old @spares).row(pair_id)?.donor_id == old tx.user_id { succeeds }
  claim if succeeds { @spares.row(pair_id) is none }
  claim if succeeds { @is_settled_since(old self) }

  @check_may_withdraw(tx, pair_id)
  @remove_spare(edit tx, pair_id)
  @start_chains(edit tx)
}

fn State.remove_spare(edit self, edit tx: Tx, pair_id: Str) {
  claim if succeeds and (old self).is_valid() { @is_valid() }
  claim @spares.row(pair_id) is none and @spares.differs_only_at(old @spares, pair_id)
  claim every id: Text {
    if @chains.row(id) != (old @chains).row(id) {
      (old @chains).row(id) is some(previous)
        and previous.status is :open
        and previous.spare.pair.id == pair_id
        and @chains.row(id) is some(chain)
        and is_called_off(previous, chain, :spare_withdrawn)
    }
  }

  if @open_chain_of_spare(pair_id) is some(saved) { @call_off(edit tx, saved.id, :spare_withdrawn) }
  @spares.remove(pair_id)
}

// For someone who has left the team, and so could neither answer a step nor bring a pair.
pub fn State.remove_leaver(edit self, edit tx: Tx, user_id: Str) {
  claim if succeeds { @is_settled_since(old self) }
  claim every id: Text {
    @spares.row(id) is none or @spares.row(id) == (old @spares).row(id)
  }

  check_coach(tx.role)
  @remove_request(edit tx, user_id)
  for spare in @spares_from(user_id) {
    invariant if (old self).is_valid() { @is_valid() }
    invariant @only_calls_off_for(old self, user_id)
    invariant every id: Text {
      @spares.row(id) is none or @spares.row(id) == (old @spares).row(id)
    }

    @remove_spare(edit tx, spare.pair.id)
  }

  @start_chains(edit tx)
}

// Each chain that has changed was open, and has been called off because this person left the line
// or its spare pair is gone.
spec fn State.only_calls_off_for(self, earlier: State, user_id: Text) -> Bool {
  every id: Text {
    if @chains.row(id) != earlier.chains.row(id) {
      earlier.chains.row(id) is some(previous)
        and @chains.row(id) is some(chain)
        and ((is_called_off(previous, chain, :left_line(user_id)) and chain.includes(user_id))
          or (is_called_off(previous, chain, :spare_withdrawn)
            and @spares.row(chain.spare.pair.id) is none))
    }
  }
}

spec fn is_called_off(previous: Chain, chain: Chain, cause: Cause) -> Bool {
  previous.status is :open
    and chain.status is :called_off(_, given)
    and given == cause
    and chain.spare == previous.spare
    and chain.steps == previous.steps
    and chain.agreed == previous.agreed
    and chain.meeting == previous.meeting
}
