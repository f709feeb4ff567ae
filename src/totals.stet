// What everyone who has been let in may know about the whole team. It's all counts and sizes.
part of state

pub data Totals { runners_moved: Int = 0, handovers: Int = 0, longest_chain: Int = 0, in_line: Int }

pub fn State.totals(self, _viewer: Viewer) -> Totals {
  var totals = Totals { in_line: @requests.size() }
  for row in @chains.all() {
    chain = row.value()
    if chain.status is not :completed(_) { continue }
    totals.runners_moved += chain.steps.size
    totals.handovers += 1
    totals.longest_chain = max(totals.longest_chain, chain.steps.size)
  }

  totals
}

// `reach` is the length of the chain that a new pair in this size would start.
pub data Demand { key size: ShoeSize, waiting: Int, reach: Int }

// The sizes that free runners are waiting for, smallest first.
pub fn State.demand(self, _viewer: Viewer) -> List<Demand> {
  line = Line(@free_requests())
  shoes.all_sizes.filter_map(size => {
    waiting = line.requests.count(request => request.needs == size)
    if waiting == 0 { return none }
    Demand { size, waiting, reach: line.best_chain(new_pair(size)).size }
  })
}

// The length of the chain that a runner would start by offering a pair in the size that they need.
pub data OwnSize { size: ShoeSize, reach: Int }

// That's the one size at which it matters who offers a pair, since nobody takes their own.
pub fn State.own_size(self, viewer: Viewer) -> OwnSize? {
  size = try @requests.get(viewer.id)?.needs
  others = Line(@free_requests().filter(request => request.runner_id != viewer.id))
  OwnSize { size, reach: others.best_chain(new_pair(size)).size }
}

fn new_pair(size: ShoeSize) -> Pair { Pair { id: "", shoes: Shoes { size, model: "Any" } } }
