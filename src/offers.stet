// The spare pairs that someone has offered, and the chains that those have started.
import server/backend { Tx, User }
import ../share/shoes { Shoes }
import ./shown { ShownChain }
import ./state { State }

// `chain` is none while the pair waits on the shelf.
pub data Offer { key id: Text, shoes: Shoes, since: Moment, chain: ShownChain? }

// Newest first.
export query mine(user: User, db: State) -> List<Offer> {
  viewer = state.viewer(user)
  db.own_spares(viewer).reversed().map(spare => Offer {
    id: spare.pair.id,
    shoes: spare.pair.shoes,
    since: spare.since,
    chain: db.chain_of_spare(viewer, spare.pair.id),
  })
}

export mutation offer(edit db: State, edit tx: Tx, shoes: Shoes) { db.add_spare(edit tx, shoes) }
