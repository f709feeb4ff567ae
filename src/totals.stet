// What everyone who has been let in may know about the whole team. It's all counts, sizes and
// kinds.
part of state

pub data Totals { runners_moved: Int = 0, handovers: Int = 0, longest_chain: Int = 0, in_line: Int }

pub fn State.totals(self, _viewer: Viewer) -> Totals {
  var totals = Totals { in_line: @requests.size() }
  for row in @chains.all() {
    chain = row.value()
    if chain.status is not :completed(_) { continue }
    totals.runners_moved += chain.steps.size
    totals.handovers += 1
    totals.longest_chain = max(totals.longest_chain, chain.steps.size)
  }

  totals
}

// The length of the chain that a new pair of some kind would start.
pub data Reach { kind: Kind?, runners: Int }

pub data Demand { key size: ShoeSize, waiting: Int, reaches: List<Reach> }

// The sizes that free runners are waiting for, smallest first.
pub fn State.demand(self, _viewer: Viewer) -> List<Demand> {
  line = Line(@free_requests())
  shoes.all_sizes.filter_map(size => {
    waiting = line.requests.count(request => request.needs == size)
    if waiting == 0 { return none }
    Demand { size, waiting, reaches: reaches_in(line, size) }
  })
}

// The chains that a runner would start by offering a pair in the size that they need.
pub data OwnSize { size: ShoeSize, reaches: List<Reach> }

// That's the one size at which it matters who offers a pair, since nobody takes their own.
pub fn State.own_size(self, viewer: Viewer) -> OwnSize? {
  size = try @requests.get(viewer.id)?.needs
  others = Line(@free_requests().filter(request => request.runner_id != viewer.id))
  OwnSize { size, reaches: reaches_in(others, size) }
}

// This leaves out the kinds that would wait on the shelf.
fn reaches_in(line: Line, size: ShoeSize) -> List<Reach> {
  shoes.kind_choices.filter_map(kind => {
    runners = line.best_chain(Pair { id: "", shoes: Shoes { size, model: "Any", kind } }).size
    if runners == 0 { none } else { Reach { kind, runners } }
  })
}
