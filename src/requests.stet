// A runner's own request. The page calls these as Server.requests.ask and so on.
import calls { Edit, Seen }
import server/backend { Tx, User }
import ../share/shoes { Shoes, ShoeSize, Ticks }
import ./records { Request }
import ./shown { ShownChain }
import ./state { State, Viewer }

// What a runner fills in.
pub data Wish { needs: ShoeSize, ticks: Ticks, outgrown: Shoes? }

fn wish_in(request: Request) -> Wish {
  Wish { needs: request.needs, ticks: request.ticks, outgrown: request.has?.shoes }
}

pub data OwnRequest {
  wish: Wish,
  standing: Standing,
  ahead: Int,   // how many free runners have waited longer for the same size, and share a tick
  passes: Int,  // how many pairs they won't be offered again
  chain: ShownChain?,
}

export query mine(user: User, db: State) -> OwnRequest? {
  viewer = state.viewer(user)
  request = try db.own_request(viewer)
  OwnRequest {
    wish: wish_in(request),
    standing: standing(db, viewer, request),
    ahead: db.runners_ahead(viewer),
    passes: request.passed.size,
    chain: db.own_open_chain(viewer),
  }
}

export mutation ask(edit db: State, edit tx: Tx, wish: Wish) {
  state.check_still_runner(tx)
  db.add_request(edit tx, wish.needs, wish.ticks, wish.outgrown)
}

export mutation change(user: User, edit db: State, edit tx: Tx, edited: Edit<Wish>) -> Wish {
  saved = wish_in(current_request(db, state.viewer(user)))
  wish = edited.over(saved)
  if wish != saved {
    db.change_request(edit tx, wish.needs, wish.ticks, wish.outgrown)
  }

  wish
}

// What a runner would lose by leaving. If a chain has come since they looked, they may want to
// stay.
pub data Standing { since: Moment, chain_id: Text? }

fn standing(db: State, viewer: Viewer, request: Request) -> Standing {
  Standing { since: request.since, chain_id: db.own_open_chain(viewer)?.id }
}

export mutation withdraw(user: User, edit db: State, edit tx: Tx, seen: Seen<Standing>) {
  viewer = state.viewer(user)
  seen.check_unchanged(standing(db, viewer, current_request(db, viewer)))
  db.withdraw_request(edit tx)
}

fn current_request(db: State, viewer: Viewer) -> Request {
  db.own_request(viewer) else fail calls.invalid("You aren't in line any more.")
}
