// These tests break each rule on purpose. The mutations never do, so nothing else would notice if a
// rule were weakened or removed.

const now = Moment.epoch() + 24h

fn request_by(runner_id: Str, since: Moment = now) -> Request {
  Request { runner_id, needs: 16, has: none, since }
}

// Ann has been in line for a day.
fn sample_state() -> State {
  var sample = State {}
  sample.requests.insert("ann", request_by("ann", since: now - 24h))
  sample
}

// Returns the name of the first rule that this edit breaks, if any.
fn broken_rule(user_id: Str, role: Role, make_edit: fn(edit State)) -> Text? {
  before = sample_state()
  var after = copy before, tx = saved_state.fake_tx(user_id, now, role.rank)
  make_edit(edit after)
  saved_state.run_rules(before, after, edit tx)
  tx.broken_rule.map(rule => "{rule.text()}")
}

test "only a coach can set someone else's name" {
  expect broken_rule("ann", :runner, db => db.names.put("ann", "Ann")) is none
  expect broken_rule("bo", :coach, db => db.names.put("ann", "Ann")) is none
  expect broken_rule("bo", :runner, db => db.names.put("ann", "Ann"))
    == "only a coach can set someone else's name"
}

test "only its runner can change a request" {
  rule = "only its runner can change a request"
  expect broken_rule("bo", :runner, db => db.requests.put("bo", request_by("bo"))) is none
  expect broken_rule("bo", :runner, db => db.requests.put("cy", request_by("cy"))) == rule
  expect broken_rule("bo", :runner, db => db.requests.remove("ann")) == rule
}

test "only a runner gets in line" {
  role = each(Role.newcomer, Role.supporter, Role.coach)
  expect broken_rule("bo", role, db => db.requests.put("bo", request_by("bo")))
    == "only a runner gets in line"
}

test "nobody jumps the line" {
  user_id = each("ann", "bo")
  early = request_by(user_id, since: now - 25h)
  expect broken_rule(user_id, :runner, db => db.requests.put(user_id, early))
    == "nobody jumps the line"
}
