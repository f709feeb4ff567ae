// The changes that people make to spare pairs.
part of state

pub fn State.add_spare(edit self, edit tx: Tx, offered: Shoes) {
  check_let_in(tx.role)
  pair = Pair { id: tx.new_id(), shoes: offered }
  @spares.insert(pair.id, Spare { pair, donor_id: tx.user_id, since: tx.now })
  @start_chains(edit tx)
}

pub fn State.withdraw_spare(edit self, edit tx: Tx, pair_id: Str) {
  @check_may_withdraw(tx, pair_id)
  @remove_spare(edit tx, pair_id)
  @start_chains(edit tx)
}

fn State.remove_spare(edit self, edit tx: Tx, pair_id: Str) {
  if @open_chain_of_spare(pair_id) is some(saved) { @call_off(edit tx, saved.id, :spare_withdrawn) }
  @spares.remove(pair_id)
}

// For someone who has left the team, and so could neither answer a step nor bring a pair.
pub fn State.remove_leaver(edit self, edit tx: Tx, user_id: Str) {
  check_coach(tx.role)
  @remove_request(edit tx, user_id)
  for spare in @spares_from(user_id) { @remove_spare(edit tx, spare.pair.id) }
  @start_chains(edit tx)
}
