// The rules that every change has to follow. Each looks only at the rows that the change edited.
part of state

fn names_are_own(before: State, after: State, tx: Tx) -> Bool {
  tx.role >= Role.coach.rank
    or after.names.all_changes(before.names, (user_id, _, _) => user_id == tx.user_id)
}

fn requests_are_own(before: State, after: State, tx: Tx) -> Bool {
  after.requests.all_changes(before.requests, (runner_id, _, _) => runner_id == tx.user_id)
}

fn only_runners_ask(before: State, after: State, tx: Tx) -> Bool {
  after.requests.all_changes(before.requests, (_, old_request, _) => {
    old_request is not none or tx.role == Role.runner.rank
  })
}

// A request's wait begins when it's made, and no edit changes that.
fn places_are_kept(before: State, after: State, tx: Tx) -> Bool {
  after.requests.all_changes(before.requests, (_, old_request, new_request) => {
    request = new_request else return true
    request.since == (old_request?.since else tx.now)
  })
}
