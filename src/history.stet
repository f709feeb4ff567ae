// Chains that have ended, newest first.
import server/backend { Staff, User }
import ./shown { ShownChain }
import ./state { State }

// `setback` is the runner's last chain to end, if that was called off while they were waiting for
// the pair that they still need.
pub data OwnHistory { received: List<ShownChain>, setback: ShownChain? }

export query as_runner(user: User, db: State) -> OwnHistory {
  viewer = state.viewer(user)
  chains = db.own_chains(viewer)
  since = db.own_request(viewer)?.since
  latest = copy chains.first_where(chain => chain.outcome is not :open)
  is_setback = latest?.outcome is some(:called_off(at, _)) and since is some(began) and at > began
  OwnHistory {
    received: chains.filter(chain => chain.outcome is :completed(_)),
    setback: if is_setback { latest } else { none },
  }
}

// The completed chains that the user's pairs started.
export query as_donor(user: User, db: State) -> List<ShownChain> {
  db.chains_started_by(state.viewer(user))
}

// `next` is what to pass as `before` for the following page, if there is one.
pub data HistoryPage { chains: List<ShownChain>, next: Text? }

const page_size = 20

export query of_team(staff: Staff, db: State, before: Text?) -> HistoryPage {
  page = db.ended_chains(state.viewer(User.of_staff(staff)), before else "", page_size)
  HistoryPage { chains: page.items, next: page.next }
}
