// What a chain shows. Only coaches learn who is in it. Anyone else sees sizes, and the pairs that
// they handle.
part of state

fn State.show_chains(self, viewer: Viewer, ids: [Text]) -> List<ShownChain> {
  found = ids.filter_map(id => @chains.get(id).map(chain => SavedChain { id, chain }))
  found.map(saved => @show_chain(viewer, saved))
}

fn State.show_chain(self, viewer: Viewer, saved: SavedChain) -> ShownChain {
  claim if viewer.rank < Role.coach.rank { @names_nobody_but(viewer.id, result) }
  claim if viewer.rank < Role.coach.rank {
    describes_only_own_pairs(viewer.id, saved.chain, result)
  }

  claim if viewer.rank < Role.coach.rank or saved.chain.status is not :open {
    result.reminded is none
  }

  show_with(@names_for(viewer, saved.chain), viewer, saved)
}

// The names that the viewer may read, by user id. Nothing below this is given any others.
fn State.names_for(self, viewer: Viewer, chain: Chain) -> Map<Text, Text> {
  var names = Map<Text, Text>()
  if not viewer.is_coach() {
    if @names.get(viewer.id) is some(name) { names[viewer.id] = name }
    return names
  }

  for id in chain.people() {
    if @names.get(id) is some(name) { names[id] = name }
  }

  names
}

fn show_with(names: Map<Text, Text>, viewer: Viewer, saved: SavedChain) -> ShownChain {
  SavedChain { id, chain } = saved
  steps = chain.steps.map(step => ShownStep {
    runner: show_runner(names, viewer, step.runner_id),
    is_mine: step.runner_id == viewer.id,
    has_agreed: chain.agreed.has(step.runner_id),
    takes: show_pair(viewer, chain, step.takes),
    gives: step.gives.map(pair => show_pair(viewer, chain, pair)),
  })

  donor = if viewer.is_coach() and chain.spare.donor_id is some(donor_id) {
    names.get(donor_id)
  } else {
    none
  }

  outcome = show_outcome(names, viewer, chain.status)
  spare_id = if viewer.is_coach() { some(chain.spare.pair.id) } else { none }
  reminded = if viewer.is_coach() and chain.status is :open { chain.reminded } else { none }
  ShownChain {
    id,
    donor,
    spare_id,
    steps,
    proposed: chain.proposed,
    meeting: chain.meeting,
    reminded,
    outcome,
  }
}

fn show_runner(names: Map<Text, Text>, viewer: Viewer, id: Str) -> Runner? {
  if not viewer.is_coach() and id != viewer.id { return none }
  Runner { id, name: names.get(id) else "" }
}

fn show_pair(viewer: Viewer, chain: Chain, pair: Pair) -> ShownPair {
  is_own_spare = chain.spare.donor_id == viewer.id and chain.spare.pair == pair
  is_in_own_step =
    chain.step_of(viewer.id) is some(step) and (step.takes == pair or step.gives == pair)
  may_see = viewer.is_coach() or is_own_spare or is_in_own_step
  ShownPair { size: pair.shoes.size, shoes: if may_see { pair.shoes } else { none } }
}

fn show_outcome(names: Map<Text, Text>, viewer: Viewer, status: Status) -> Outcome {
  match status {
    :open => :open
    :completed(at) => :completed(at)
    :called_off(at, cause) => :called_off(at, explain(names, viewer, cause))
  }
}

fn explain(names: Map<Text, Text>, viewer: Viewer, cause: Cause) -> Text {
  match cause {
    :declined(id) => "{name_for(names, viewer, id, "You", "A runner")} said no"
    :skipped(id) => "A coach went on without {name_for(names, viewer, id, "you", "a runner")}"
    :request_changed(id) => "{name_for(names, viewer, id, "You", "A runner")} changed a request"
    :left_line(id) => "{name_for(names, viewer, id, "You", "A runner")} left the line"
    :spare_withdrawn => "The spare pair was withdrawn"
  }
}

fn name_for(names: Map<Text, Text>, viewer: Viewer, id: Str, if_own: Str, if_hidden: Str) -> Text {
  if id == viewer.id { if_own } else { show_runner(names, viewer, id)?.name else if_hidden }
}

// ## What someone who isn't a coach may be shown

const nameless_reasons: List<Text> = [
  "You said no", "A runner said no",
  "A coach went on without you", "A coach went on without a runner",
  "You changed a request", "A runner changed a request",
  "You left the line", "A runner left the line",
  "The spare pair was withdrawn",
]

spec fn State.names_nobody_but(self, reader_id: Text, shown: ShownChain) -> Bool {
  // A new field won't compile until it's listed here.
  ShownChain { id: _, proposed: _, meeting: _, reminded: _, donor, spare_id, steps, outcome } =
    shown

  donor is none
    and spare_id is none
    and (every step in steps {
      if step.runner is some(runner) {
        runner.id == reader_id and runner.name == (@names.row(reader_id) else "")
      }
    })
    and if outcome is :called_off(_, why) { nameless_reasons.has(why) }
}

spec fn describes_only_own_pairs(reader_id: Text, chain: Chain, shown: ShownChain) -> Bool {
  every step in shown.steps {
    (if step.takes.shoes is some(described) { handles(reader_id, chain, described) })
      and if step.gives?.shoes is some(described) { handles(reader_id, chain, described) }
  }
}

spec fn handles(user_id: Text, chain: Chain, described: Shoes) -> Bool {
  (chain.spare.donor_id == user_id and chain.spare.pair.shoes == described)
    or any step in chain.steps {
      step.runner_id == user_id
        and (step.takes.shoes == described or step.gives?.shoes == described)
    }
}
