// What a chain shows. Only coaches learn who is in it. Anyone else sees sizes, and the pairs that
// they handle.
part of state

fn State.show_chains(self, viewer: Viewer, ids: [Text]) -> List<ShownChain> {
  ids.filter_map(id => @chains.get(id).map(chain => @show_chain(viewer, SavedChain { id, chain })))
}

fn State.show_chain(self, viewer: Viewer, saved: SavedChain) -> ShownChain {
  claim if viewer.rank < Role.coach.rank {
    result.donor is none
      and every step in result.steps { step.runner is none or step.runner?.id == viewer.id }
  }

  SavedChain { id, chain } = saved
  steps = chain.steps.map(step => ShownStep {
    runner: @show_runner(viewer, step.runner_id),
    is_mine: step.runner_id == viewer.id,
    has_agreed: chain.agreed.has(step.runner_id),
    takes: show_pair(viewer, chain, step.takes),
    gives: step.gives.map(pair => show_pair(viewer, chain, pair)),
  })

  donor = if viewer.is_coach() and chain.spare.donor_id is some(donor_id) {
    @names.get(donor_id)
  } else {
    none
  }

  outcome = @show_outcome(viewer, chain.status)
  spare_id = if viewer.is_coach() { some(chain.spare.pair.id) } else { none }
  ShownChain {
    id,
    donor,
    spare_id,
    steps,
    proposed: chain.proposed,
    meeting: chain.meeting,
    outcome,
  }
}

fn State.show_runner(self, viewer: Viewer, id: Str) -> Runner? {
  if not viewer.is_coach() and id != viewer.id { return none }
  Runner { id, name: @names.get(id) else "" }
}

fn show_pair(viewer: Viewer, chain: Chain, pair: Pair) -> ShownPair {
  is_own_spare = chain.spare.donor_id == viewer.id and chain.spare.pair == pair
  is_in_own_step =
    chain.step_of(viewer.id) is some(step) and (step.takes == pair or step.gives == pair)
  may_see = viewer.is_coach() or is_own_spare or is_in_own_step
  ShownPair { size: pair.shoes.size, shoes: if may_see { pair.shoes } else { none } }
}

fn State.show_outcome(self, viewer: Viewer, status: Status) -> Outcome {
  match status {
    :open => :open
    :completed(at) => :completed(at)
    :called_off(at, cause) => :called_off(at, @explain(viewer, cause))
  }
}

fn State.explain(self, viewer: Viewer, cause: Cause) -> Text {
  match cause {
    :declined(id) => "{@name_for(viewer, id, "You", "A runner")} said no"
    :skipped(id) => "A coach went on without {@name_for(viewer, id, "you", "a runner")}"
    :request_changed(id) => "{@name_for(viewer, id, "You", "A runner")} changed a request"
    :left_line(id) => "{@name_for(viewer, id, "You", "A runner")} left the line"
    :spare_withdrawn => "The spare pair was withdrawn"
  }
}

fn State.name_for(self, viewer: Viewer, id: Str, if_own: Str, if_hidden: Str) -> Text {
  if id == viewer.id { if_own } else { @show_runner(viewer, id)?.name else if_hidden }
}
