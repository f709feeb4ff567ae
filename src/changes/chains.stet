// How a chain starts and ends.
part of state

// Has each spare pair that's free start the best chain that it can, oldest pair first. Call this
// after any change that adds or frees a pair or a runner.
fn State.start_chains(edit self, edit tx: Tx) {
  var line = Line(@free_requests())
  for spare in @free_spares() {
    steps = line.best_steps(spare.pair)
    if steps.is_empty() { continue }
    @chains.insert(tx.new_id(), Chain { spare, steps, proposed: tx.now })
    line = Line(@free_requests())
  }
}
