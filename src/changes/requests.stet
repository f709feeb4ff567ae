// The changes that people make to requests.
part of state

pub fn State.add_request(edit self, edit tx: Tx, needs: ShoeSize, outgrown: Shoes?) {
  check_runner(tx.role)
  if @requests.has(tx.user_id) { fail calls.invalid("You're already in line for a pair.") }
  has = pair_to_pass_on(tx.new_id(), outgrown, needs)
  @requests.insert(tx.user_id, Request { runner_id: tx.user_id, needs, has, since: tx.now })
  @start_chains(edit tx)
}

fn pair_to_pass_on(id: Str, outgrown: Shoes?, needs: ShoeSize) -> Pair? {
  old_shoes = try outgrown
  if old_shoes.size >= needs {
    fail calls.invalid("The size you need has to be larger than the pair you've outgrown.")
  }

  Pair { id, shoes: old_shoes }
}

pub fn State.forget_passes(edit self, edit tx: Tx) {
  check_runner(tx.role)
  _ = @requests.update(tx.user_id, request => request.passed.clear())
  @start_chains(edit tx)
}
