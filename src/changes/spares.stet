// The changes that people make to spare pairs.
part of state

pub fn State.add_spare(edit self, edit tx: Tx, offered: Shoes) {
  check_let_in(tx.role)
  pair = Pair { id: tx.new_id(), shoes: offered }
  @spares.insert(pair.id, Spare { pair, donor_id: tx.user_id, since: tx.now })
  @start_chains(edit tx)
}
