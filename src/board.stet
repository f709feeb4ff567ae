// How the exchange is doing, and which sizes would help most.
import server/backend { User }
import ./state { Demand, State, Totals }

// `wanted` has the sizes that would start the longest chains first.
pub data Board { totals: Totals, wanted: List<Demand> }

export query summary(user: User, db: State) -> Board {
  viewer = state.viewer(user)
  wanted = db.demand(viewer).sorted_by(demand => (-demand.reach, -demand.waiting))
  Board { totals: db.totals(viewer), wanted }
}
