// How the exchange is doing, and which sizes would help most.
import server/backend { User }
import ./state { Demand, OwnSize, State, Totals }

// `wanted` has the sizes that would start the longest chains first, and is the same for everyone.
// `own_size` is for the forecast on a runner's offer form.
pub data Board { totals: Totals, wanted: List<Demand>, own_size: OwnSize? }

export query summary(user: User, db: State) -> Board {
  viewer = state.viewer(user)
  wanted = db.demand(viewer).sorted_by(demand => (-longest_chain(demand), -demand.waiting))
  Board { totals: db.totals(viewer), wanted, own_size: db.own_size(viewer) }
}

fn longest_chain(demand: Demand) -> Int {
  demand.reaches.map(reach => reach.runners).max() else panic("whoever waits has ticked a kind")
}
