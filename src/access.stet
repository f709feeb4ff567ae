// Who may see and do what. State's tables are private, so queries get their rows from these
// functions.
part of state

// ## Roles

fn check_let_in(rank: Int) {
  if rank < Role.supporter.rank { fail calls.forbidden("A coach hasn't let you in yet.") }
}

fn check_runner(rank: Int) {
  check_let_in(rank)
  if rank != Role.runner.rank { fail calls.forbidden("Only runners can ask for a pair.") }
}

pub fn check_head_coach(rank: Int) {
  if rank < Role.head_coach.rank {
    fail calls.forbidden("Only a head coach can appoint a coach.")
  }
}

// ## Requests

pub fn State.own_request(self, user: User) -> Request? {
  check_runner(user.role)
  @requests.get(user.id)
}
