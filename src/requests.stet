// A runner's own request. The page calls these as Server.requests.ask and so on.
import server/backend { Tx, User }
import ../share/shoes { Shoes, ShoeSize }
import ./shown { ShownChain }
import ./state { State }

// What a runner fills in.
pub data Wish { needs: ShoeSize, outgrown: Shoes? }

// `passes` is how many pairs they won't be offered again.
pub data OwnRequest { wish: Wish, since: Moment, passes: Int, chain: ShownChain? }

export query mine(user: User, db: State) -> OwnRequest? {
  viewer = state.viewer(user)
  request = try db.own_request(viewer)
  OwnRequest {
    wish: Wish { needs: request.needs, outgrown: request.has?.shoes },
    since: request.since,
    passes: request.passed.size,
    chain: db.own_open_chain(viewer),
  }
}

export mutation ask(edit db: State, edit tx: Tx, wish: Wish) {
  db.add_request(edit tx, wish.needs, wish.outgrown)
}
