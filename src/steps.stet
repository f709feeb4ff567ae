// A runner's answer to their step. A chain's steps never change, so its id says exactly what they
// saw, however old their screen is.
import server/backend { Tx }
import ./state { State }

export mutation agree(edit db: State, edit tx: Tx, chain_id: Text) { db.agree(edit tx, chain_id) }

export mutation decline(edit db: State, edit tx: Tx, chain_id: Text) {
  db.decline(edit tx, chain_id)
}

// Lets the runner be offered the pairs that they've passed on.
export mutation reconsider(edit db: State, edit tx: Tx) { db.forget_passes(edit tx) }
