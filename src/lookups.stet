// Ways of finding rows that this module's parts share. None of them checks who is asking.
part of state

data SavedChain { id: Text, chain: Chain }

fn State.open_chain_of_runner(self, runner_id: Str) -> SavedChain? {
  (id, chain) = try @chains.find(it => it.open_by_runner, runner_id)
  SavedChain { id, chain }
}

fn State.open_chain_of_spare(self, pair_id: Str) -> SavedChain? {
  (id, chain) = try @chains.find(it => it.open_by_spare, pair_id)
  SavedChain { id, chain }
}

// The requests that aren't in an open chain, longest wait first.
fn State.free_requests(self) -> List<Request> {
  var free = @requests.all().values()
  free.retain(request => @chains.count_by(it => it.open_by_runner, request.runner_id) == 0)
  free.sorted_by(request => request.since)
}

// The spare pairs that aren't in an open chain, oldest first.
fn State.free_spares(self) -> List<Spare> {
  var free = @spares.all().values()
  free.retain(spare => @chains.count_by(it => it.open_by_spare, spare.pair.id) == 0)
  free.sorted_by(spare => spare.since)
}

// Oldest first, since that's the order of their ids.
fn State.spares_from(self, donor_id: Str) -> List<Spare> {
  @spares.all().values().filter(spare => spare.donor_id == donor_id)
}
