// What coaches do with chains. A chain's steps never change, so its id says exactly what they saw.
import calls { Edit }
import server/backend { Staff, Tx, User }
import ../share/meeting { Meeting }
import ./shown { ShownChain }
import ./state { State }

// Those that everyone has agreed to come first, and then the oldest.
export query open_chains(staff: Staff, db: State) -> List<ShownChain> {
  chains = db.open_chains(state.viewer(User.of_staff(staff)))
  chains.sorted_by(chain => (chain.steps.any(step => not step.has_agreed), chain.proposed))
}

export mutation set_meeting(
  _: Staff,
  edit db: State,
  edit tx: Tx,
  chain_id: Text,
  meeting: Edit<Meeting?>,
) -> Meeting? {
  db.set_meeting(edit tx, chain_id, meeting)
}

export mutation confirm_handover(_: Staff, edit db: State, edit tx: Tx, chain_id: Text) {
  db.complete(edit tx, chain_id)
}

// Emails whoever hasn't agreed by now, whatever the coach's screen showed.
export mutation remind(_: Staff, edit db: State, edit tx: Tx, chain_id: Text) {
  db.remind(edit tx, chain_id)
}

// For a runner who doesn't answer, or doesn't turn up. It counts as their no, and also
// leaves them out of any other chain that the same spare pair starts.
export mutation skip_runner(
  _: Staff,
  edit db: State,
  edit tx: Tx,
  chain_id: Text,
  runner_id: Text,
  had_agreed: Bool,
) {
  db.skip_runner(edit tx, chain_id, runner_id, had_agreed)
}
