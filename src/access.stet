// Who may see what. State's tables are private, so queries get their rows from these functions.
part of state

pub fn State.own_request(self, user: User) -> Request? { @requests.get(user.id) }
