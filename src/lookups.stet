// Ways of finding rows that this module's parts share. None of them checks who is asking.
part of state

data SavedChain { id: Text, chain: Chain }

fn State.open_chain_of_runner(self, runner_id: Str) -> SavedChain? {
  claim (result is none) == @is_runner_free(runner_id)
  claim if result is some(found) {
    identical(@chains.row(found.id), some(found.chain))
      and found.chain.status is :open
      and found.chain.includes(runner_id)
  }

  (id, chain) = try @chains.find(it => it.open_by_runner, runner_id)
  SavedChain { id, chain }
}

fn State.open_chain_of_spare(self, pair_id: Str) -> SavedChain? {
  claim (result is none) == @is_spare_free(pair_id)
  claim if result is some(found) {
    identical(@chains.row(found.id), some(found.chain))
      and found.chain.status is :open
      and found.chain.spare.pair.id == pair_id
  }

  (id, chain) = try @chains.find(it => it.open_by_spare, pair_id)
  SavedChain { id, chain }
}

fn State.is_runner_in_chain(self, runner_id: Str) -> Bool {
  claim result != @is_runner_free(runner_id)

  @chains.count_by(it => it.open_by_runner, runner_id) > 0
}

fn State.is_spare_in_chain(self, pair_id: Str) -> Bool {
  claim result != @is_spare_free(pair_id)

  @chains.count_by(it => it.open_by_spare, pair_id) > 0
}

// The requests that aren't in an open chain, longest wait first.
fn State.free_requests(self) -> List<Request> {
  claim if @has_rows_under_own_ids() { @lists_free_requests(result) }

  all = @requests.all().values()
  prove if @has_rows_under_own_ids() {
    every request in all { @requests.row(request.runner_id) == request }
  }

  free = all.filter(request => not @is_runner_in_chain(request.runner_id))
  free.sorted_by(request => request.since)
}

// The spare pairs that aren't in an open chain, oldest first.
fn State.free_spares(self) -> List<Spare> {
  claim if @has_rows_under_own_ids() {
    every spare in result {
      @spares.row(spare.pair.id) == spare and @is_spare_free(spare.pair.id)
    }
  }

  claim every id: Text {
    if @spares.row(id) is some(spare) and @is_spare_free(spare.pair.id) { result.has(spare) }
  }

  claim if @has_rows_under_own_ids() { are_different_pairs(result) }
  claim every j in 0..result.size {
    every i in 0..j { result[i].since <= result[j].since }
  }

  all = @spares.all().values()

  prove if @has_rows_under_own_ids() {
    every i in 0..all.size { all[i].pair.id == @spares.entries()[i].0 }
  }

  prove if @has_rows_under_own_ids() { are_different_pairs(all) }

  free = all.filter(spare => not @is_spare_in_chain(spare.pair.id))
  free.sorted_by(spare => spare.since)
}

// Oldest first, since that's the order of their ids.
fn State.spares_from(self, donor_id: Str) -> List<Spare> {
  @spares.all().values().filter(spare => spare.donor_id == donor_id)
}

spec fn State.lists_free_requests(self, listed: [Request]) -> Bool {
  (every request in listed {
    @requests.row(request.runner_id) == request and @is_runner_free(request.runner_id)
  })
    and every id: Text {
      if @requests.row(id) is some(request) and @is_runner_free(id) { listed.has(request) }
    }
}

spec fn are_different_pairs(spares: [Spare]) -> Bool {
  every j in 0..spares.size {
    every i in 0..j { spares[i].pair.id != spares[j].pair.id }
  }
}
