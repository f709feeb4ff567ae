// The brief's promises about what a change does, in a runner's terms. `State.rules` has them proved
// for every mutation, and they never run.
part of state

// A runner's pair leaves them by a handover, or by being left over from one. They had agreed to it,
// it's the pair that they listed, and they get the size that they were asking for at that moment.
spec fn nobody_is_short_changed(before: State, after: State) -> Bool {
  (every id: Text {
    if newly_completed(before, after, id) is some(chain) {
      every step in chain.steps {
        before.requests.row(step.runner_id) is some(request)
          and step.takes.shoes.size == request.needs
          and step.gives == request.has
          and before.chains.row(id)?.agreed.has(step.runner_id) == true
      }
    }
  })
    and every pair_id: Text {
      if before.spares.row(pair_id) is none
          and after.spares.row(pair_id) is some(spare)
          and spare.donor_id is none {
        any id: Text {
          newly_completed(before, after, id) is some(chain)
            and chain.steps.last()?.gives == spare.pair
        }
      }
    }
}

spec fn newly_completed(before: State, after: State, id: Text) -> Chain? {
  chain = try after.chains.row(id)
  was_completed = before.chains.row(id)?.status is some(:completed(_))
  if chain.status is :completed(_) and not was_completed { chain } else { none }
}
