// The spare pairs that someone has offered, and the chains that those have started.
import calls { Seen }
import server/backend { Tx, User }
import ../share/shoes { Shoes }
import ./records { Spare }
import ./shown { ShownChain }
import ./state { State, Viewer }

// `chain` is none while the pair waits on the shelf.
pub data Offer { placement: Placement, shoes: Shoes, since: Moment, chain: ShownChain? }

// Newest first.
export query mine(user: User, db: State) -> List<Offer> {
  viewer = state.viewer(user)
  db.own_spares(viewer).reversed().map(spare => describe(db, viewer, spare))
}

fn describe(db: State, viewer: Viewer, spare: Spare) -> Offer {
  chain = db.chain_of_spare(viewer, spare.pair.id)
  placement = Placement { pair_id: spare.pair.id, chain_id: chain?.id }
  Offer { placement, shoes: spare.pair.shoes, since: spare.since, chain }
}

export mutation offer(edit db: State, edit tx: Tx, shoes: Shoes) { db.add_spare(edit tx, shoes) }

// If the pair has started a chain since they looked, they may want to leave it.
pub data Placement { pair_id: Text, chain_id: Text? }

export mutation withdraw(user: User, edit db: State, edit tx: Tx, seen: Seen<Placement>) {
  (viewer, pair_id) = (state.viewer(user), seen.value.pair_id)
  db.check_may_withdraw(tx, pair_id)
  seen.check_unchanged(Placement { pair_id, chain_id: db.chain_of_spare(viewer, pair_id)?.id })
  db.withdraw_spare(edit tx, pair_id)
}
