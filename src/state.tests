// These tests break each rule on purpose. The mutations never do, so nothing else would notice if a
// rule were weakened or removed.

const now = Moment.epoch() + 24h

fn pair(id: Str, size: ShoeSize) -> Pair { Pair { id, shoes: Shoes { size, model: "Spikes" } } }

fn request_by(runner_id: Str, since: Moment = now) -> Request {
  Request { runner_id, needs: 16, has: none, since }
}

fn spare_from(donor_id: Text?, id: Str) -> Spare {
  Spare { pair: pair(id, 20), donor_id, since: now }
}

// Flo takes Sam's pair and passes hers to Gus, whose own is left over.
fn sample_chain() -> Chain {
  steps: List<Step> = [
    Step { runner_id: "flo", needs: 20, takes: pair("sam's", 20), gives: pair("flo's", 18) },
    Step { runner_id: "gus", needs: 18, takes: pair("flo's", 18), gives: pair("gus's", 17) },
  ]

  Chain { spare: spare_from("sam", "sam's"), steps, proposed: now }
}

// That chain is open, an earlier one has ended, and Ann has been in line for a day.
fn sample_state() -> State {
  var sample = State {}
  sample.requests.insert("ann", request_by("ann", since: now - 24h))
  chain = sample_chain()
  for step in chain.steps {
    Step { runner_id, needs, gives, .. } = step
    sample.requests.insert(runner_id, Request { runner_id, needs, has: gives, since: now })
  }

  sample.spares.insert("sam's", chain.spare)
  sample.spares.insert("shelved", spare_from("sam", "shelved"))
  sample.chains.insert("chain", chain)
  sample.chains.insert("ended", Chain {
    ..sample_chain(),
    status: :called_off(now, :declined("gus")),
  })

  sample
}

// Returns the name of the first rule that this edit breaks, if any.
fn broken_rule(user_id: Str, role: Role, make_edit: fn(edit State)) -> Text? {
  broken_rule_from(sample_state(), user_id, role, make_edit)
}

fn broken_rule_from(before: State, user_id: Str, role: Role, make_edit: fn(edit State)) -> Text? {
  var after = copy before, tx = saved_state.fake_tx(user_id, now, role.rank)
  make_edit(edit after)
  saved_state.run_rules(before, after, edit tx)
  tx.broken_rule.map(rule => "{rule.text()}")
}

test "only a coach can set someone else's name" {
  expect broken_rule("ann", :runner, db => db.names.put("ann", "Ann")) is none
  expect broken_rule("bo", :coach, db => db.names.put("ann", "Ann")) is none
  expect broken_rule("bo", :runner, db => db.names.put("ann", "Ann"))
    == "only a coach can set someone else's name"
}

test "only its runner changes what a request asks for" {
  rule = "only its runner changes what a request asks for"
  expect broken_rule("bo", :runner, db => db.requests.put("bo", request_by("bo"))) is none
  expect broken_rule("bo", :runner, db => db.requests.put("cy", request_by("cy"))) == rule
  expect broken_rule("bo", :runner, db => db.requests.remove("ann")) == rule
  expect broken_rule("kim", :coach, db => db.requests.remove("ann")) is none
  expect broken_rule("kim", :coach, db => _ = db.requests.update("ann", it => { it.needs = 20 }))
    == rule
  expect broken_rule("kim", :coach, db => tick_only_sprint(edit db, "ann")) == rule
  expect broken_rule("ann", :runner, db => tick_only_sprint(edit db, "ann")) is none
}

fn tick_only_sprint(edit db: State, runner_id: Str) {
  _ = db.requests.update(runner_id, it => { it.ticks = [:sprint] })
}

test "only its runner takes back a pass" {
  var before = sample_state()
  _ = before.requests.update("ann", it => it.passed.push("sam's"))
  expect broken_rule_from(before, "kim", :coach, db => pass_on(edit db, "ann", "shelved")) is none
  expect broken_rule_from(before, "ann", :runner, forget_anns_passes) is none
  expect broken_rule_from(before, "kim", :coach, forget_anns_passes)
    == "only its runner changes what a request asks for"
}

test "only its runner gets back into the chains that they were left out of" {
  var before = sample_state()
  _ = before.requests.update("ann", it => it.left_out_of.push("sam's"))
  expect broken_rule_from(before, "ann", :runner, let_ann_back_in) is none
  expect broken_rule_from(before, "kim", :coach, let_ann_back_in)
    == "only its runner changes what a request asks for"
}

fn let_ann_back_in(edit db: State) { _ = db.requests.update("ann", it => it.left_out_of.clear()) }

fn pass_on(edit db: State, runner_id: Str, pair_id: Str) {
  _ = db.requests.update(runner_id, it => it.passed.push(pair_id))
}

fn forget_anns_passes(edit db: State) { _ = db.requests.update("ann", it => it.passed.clear()) }

test "a request or a spare pair is saved under its own id" {
  rule = "a request or a spare pair is saved under its own id"
  expect broken_rule("bo", :runner, db => db.requests.put("bo", request_by("cy"))) == rule
  expect rule == broken_rule("kim", :coach, db => _ =
    db.requests.update("ann", it => { it.runner_id = "cy" }))
  expect broken_rule("sam", :supporter, db => db.spares.put("new", spare_from("sam", "other")))
    == rule
}

test "only a runner gets in line" {
  role = each(Role.newcomer, Role.supporter, Role.coach)
  expect broken_rule("bo", role, db => db.requests.put("bo", request_by("bo")))
    == "only a runner gets in line"
}

test "nobody jumps the line" {
  user_id = each("ann", "bo")
  early = request_by(user_id, since: now - 25h)
  expect broken_rule(user_id, :runner, db => db.requests.put(user_id, early))
    == "nobody jumps the line"
}

test "a pair in another size is another pair" {
  var before = sample_state()
  list_pair(edit before, "ann's", 14)
  expect broken_rule_from(before, "ann", :runner, db => list_pair(edit db, "new", 15)) is none
  expect broken_rule_from(before, "ann", :runner, db => list_pair(edit db, "ann's", 15))
    == "a pair in another size is another pair"
}

fn list_pair(edit db: State, id: Str, size: ShoeSize) {
  _ = db.requests.update("ann", it => { it.has = pair(id, size) })
}

test "nobody offers a pair in another's name" {
  rule = "nobody offers a pair in another's name"
  expect broken_rule("sam", :supporter, db => db.spares.put("new", spare_from("sam", "new")))
    is none
  expect broken_rule("sam", :newcomer, db => db.spares.put("new", spare_from("sam", "new"))) == rule
  expect broken_rule("bo", :supporter, db => db.spares.put("new", spare_from("sam", "new"))) == rule
  expect broken_rule("bo", :supporter, db => db.spares.put("new", spare_from(none, "new"))) == rule
}

test "only its donor or a coach takes a spare pair away" {
  expect broken_rule("sam", :supporter, db => db.spares.remove("shelved")) is none
  expect broken_rule("kim", :coach, db => db.spares.remove("shelved")) is none
  expect broken_rule("ann", :runner, db => db.spares.remove("shelved"))
    == "only its donor or a coach takes a spare pair away"
}

test "a spare pair is never backdated, and only its kind is edited" {
  rule = "a spare pair is never backdated, and only its kind is edited"
  early = Spare { ..spare_from("sam", "new"), since: now - 1s }
  expect broken_rule("sam", :supporter, db => db.spares.put("new", early)) == rule
  smaller = Spare { ..spare_from("sam", "shelved"), pair: pair("shelved", 16) }
  expect broken_rule("sam", :supporter, db => db.spares.put("shelved", smaller)) == rule
  expect rule == broken_rule("kim", :coach, db => {
    db.spares.put("shelved", spare_from(none, "shelved"))
    make_jumps(edit db, "shelved")
  })
}

test "only a coach changes a spare pair's kind, and only on the shelf" {
  rule = "only a coach changes a spare pair's kind, and only on the shelf"
  expect broken_rule("kim", :coach, db => make_jumps(edit db, "shelved")) is none
  expect broken_rule("sam", :supporter, db => make_jumps(edit db, "shelved")) == rule
  expect broken_rule("kim", :coach, db => make_jumps(edit db, "sam's")) == rule
}

fn make_jumps(edit db: State, pair_id: Str) {
  _ = db.spares.update(pair_id, it => { it.pair.shoes.kind = :jumps })
}

test "an open chain gives each runner what they're asking for" {
  rule = "an open chain gives each runner what they're asking for"
  expect broken_rule("flo", :runner, db => _ = db.requests.update("flo", it => { it.needs = 21 }))
    == rule
  expect broken_rule("flo", :runner, db => _ = db.requests.update("flo", it => { it.has = none }))
    == rule
  expect broken_rule("flo", :runner, db => tick_only_sprint(edit db, "flo")) == rule
  expect broken_rule("flo", :runner, db => db.requests.remove("flo")) == rule
  expect broken_rule("sam", :supporter, db => db.spares.remove("sam's")) == rule

  spare = spare_from("sam", "new")
  too_large = Step { runner_id: "ann", needs: 20, takes: spare.pair, gives: none }
  expect rule == broken_rule("sam", :supporter, db => {
    db.spares.put("new", spare)
    db.chains.put("new", Chain { spare, steps: [too_large], proposed: now })
  })
}

fn edit_chain(edit db: State, change: fn(edit Chain)) {
  var chain = db.chains.get("chain") else never
  change(edit chain)
  db.chains.put("chain", chain)
}

test "nobody agrees for someone else" {
  expect broken_rule("flo", :runner, db => edit_chain(edit db, it => it.agreed.push("flo"))) is none
  expect broken_rule("kim", :coach, db => edit_chain(edit db, it => it.agreed.push("flo")))
    == "nobody agrees for someone else"
  expect broken_rule("ann", :runner, db => edit_chain(edit db, it => it.agreed.push("ann")))
    == "nobody agrees for someone else"
  ended = Chain { ..sample_chain(), agreed: ["flo"], status: :called_off(now, :declined("flo")) }
  expect broken_rule("flo", :runner, db => db.chains.put("new", ended))
    == "nobody agrees for someone else"
}

test "a runner's yes is never dropped" {
  (user_id, role) = each(("flo", Role.runner), ("gus", Role.runner), ("kim", Role.coach))
  expect broken_rule_from(agreed_state(), user_id, role, db => edit_chain(edit db, it => {
    it.agreed = ["flo"]
  })) == "a runner's yes is never dropped"
}

fn mark_called_off(edit db: State, cause: Cause) {
  edit_chain(edit db, it => { it.status = :called_off(now, cause) })
}

// Calls the chain off, and does what its cause says.
fn call_off_for(edit db: State, cause: Cause) {
  mark_called_off(edit db, cause)
  match cause {
    :declined(id) | :skipped(id) => pass_on(edit db, id, "flo's")
    :request_changed(id) => _ = db.requests.update(id, it => { it.needs = 21 })
    :left_line(id) => db.requests.remove(id)
    :spare_withdrawn => db.spares.remove("sam's")
  }
}

const people: List<(Text, Role)> = [
  ("ann", :runner), ("flo", :runner), ("gus", :runner), ("sam", :supporter), ("sue", :supporter),
  ("kim", :coach),
]

test "each cause for calling a chain off is open to just the people that it's about" {
  cases: List<(Cause, List<Text>)> = [
    (:declined("gus"), ["gus"]),
    (:request_changed("gus"), ["gus"]),
    (:left_line("gus"), ["gus", "kim"]),
    (:skipped("gus"), ["kim"]),
    (:spare_withdrawn, ["sam", "kim"]),

    // Ann isn't in the chain.
    (:declined("ann"), []),
    (:request_changed("ann"), []),
    (:left_line("ann"), []),
    (:skipped("ann"), []),
  ]

  for (cause, allowed) in cases {
    for (user_id, role) in people {
      expect (broken_rule(user_id, role, db => call_off_for(edit db, cause)) is none)
        == allowed.has(user_id)

      // With no other edit, no rule about requests or pairs can be the one that objects.
      if not allowed.has(user_id) {
        expect broken_rule(user_id, role, db => mark_called_off(edit db, cause))
          == "only its runners, its donor or a coach call a chain off"
      }
    }
  }
}

test "a chain is called off for a reason that's true" {
  rule = "a chain is called off for a reason that's true"
  expect broken_rule("gus", :runner, db => mark_called_off(edit db, :declined("gus"))) == rule
  expect broken_rule("gus", :runner, db => mark_called_off(edit db, :request_changed("gus")))
    == rule
  cause = each(Cause.skipped("gus"), :left_line("gus"), :spare_withdrawn)
  expect broken_rule("kim", :coach, db => mark_called_off(edit db, cause)) == rule
  expect rule == broken_rule("gus", :runner, db => {
    mark_called_off(edit db, :declined("gus"))
    pass_on(edit db, "gus", "shelved")
  })
}

test "a chain's steps never change, and an ended one stays ended" {
  rule = "a chain's steps never change, and an ended one stays ended"
  shorter = Chain { ..sample_chain(), steps: sample_chain().steps[..1] }
  expect broken_rule("kim", :coach, db => db.chains.put("chain", shorter)) == rule
  expect broken_rule("kim", :coach, db => db.chains.remove("ended")) == rule
  expect rule == broken_rule("kim", :coach, db => {
    call_off_for(edit db, :skipped("gus"))
    db.chains.put("ended", sample_chain())
  })
}

fn agreed_state() -> State {
  var agreed = sample_state()
  edit_chain(edit agreed, it => { it.agreed = ["flo", "gus"] })
  agreed
}

fn hand_over(edit db: State) {
  for runner_id in ["flo", "gus"] { db.requests.remove(runner_id) }
  db.spares.remove("sam's")
  db.spares.put("gus's", Spare { pair: pair("gus's", 17), donor_id: none, since: now })
  edit_chain(edit db, it => { it.status = :completed(now) })
}

test "only a coach confirms a handover" {
  expect broken_rule_from(agreed_state(), "kim", :coach, hand_over) is none
  expect broken_rule_from(agreed_state(), "flo", :runner, db => edit_chain(edit db, it => {
    it.status = :completed(now)
  })) == "only a coach confirms a handover"
}

type Slip = request_stays | spare_stays | last_pair_is_lost

test "a chain completes all at once" {
  (before, slip) = (agreed_state(), each(Slip.all))
  expect "a chain completes all at once" == broken_rule_from(before, "kim", :coach, db => {
    hand_over(edit db)
    match slip {
      :request_stays => db.requests.put("gus", before.requests.get("gus") else never)
      :spare_stays => db.spares.put("sam's", sample_chain().spare)
      :last_pair_is_lost => db.spares.remove("gus's")
    }
  })
}

test "only a coach plans a handover, and not for the past" {
  (role, at) = (each(Role.runner, Role.coach), each(now - 1s, now + 1s))
  broken = broken_rule("flo", role, db => edit_chain(edit db, it => {
    it.meeting = Meeting { at, place: "The shed" }
  }))

  if role is :coach and at > now {
    expect broken is none
  } else {
    expect broken == "only a coach plans a handover, and not for the past"
  }
}

test "a handover's time is never cleared" {
  var before = sample_state()
  edit_chain(edit before, it => { it.meeting = Meeting { at: now + 1h, place: "The shed" } })
  expect broken_rule_from(before, "kim", :coach, clear_meeting)
    == "a handover's time is never cleared"
  expect broken_rule_from(before, "flo", :runner, clear_meeting)
    == "only a coach plans a handover, and not for the past"
}

fn clear_meeting(edit db: State) {
  edit_chain(edit db, it => { it.meeting = none })
}

fn mark_reminded(edit db: State, at: Moment? = now) {
  edit_chain(edit db, it => { it.reminded = at })
}

test "only a coach reminds a chain, and only while it awaits an answer" {
  rule = "only a coach reminds a chain, and only while it awaits an answer"
  for (user_id, role) in people {
    broken = broken_rule(user_id, role, db => mark_reminded(edit db))
    expect broken == if role is :coach { none } else { some(rule) }
  }

  expect broken_rule_from(agreed_state(), "kim", :coach, db => mark_reminded(edit db)) == rule
  expect broken_rule("kim", :coach, db => mark_reminded(edit db, at: now - 1s)) == rule

  var reminded = sample_state()
  mark_reminded(edit reminded)
  expect broken_rule_from(reminded, "kim", :coach, db => mark_reminded(edit db, at: none)) == rule
  expect rule == broken_rule("kim", :coach, db => {
    call_off_for(edit db, :skipped("gus"))
    db.chains.put("new", Chain { ..sample_chain(), reminded: now })
  })
}

test "a reminder changes nothing else about its chain" {
  is_planned = each(true, false)
  expect "a reminder changes nothing else about its chain" == broken_rule("kim", :coach, db => {
    mark_reminded(edit db)
    if is_planned {
      edit_chain(edit db, it => { it.meeting = Meeting { at: now + 1h, place: "The shed" } })
    } else {
      call_off_for(edit db, :skipped("gus"))
    }
  })
}

test "a chain that an earlier release began with its pair's donor stays open, and can complete" {
  var db = agreed_state(), tx = saved_state.fake_tx("kim", now, Role.coach.rank)
  db.spares.put("sam's", spare_from("flo", "sam's"))
  edit_chain(edit db, it => { it.spare = spare_from("flo", "sam's") })
  expect db.has_valid_rows()

  before = copy db
  db.remove_from_line(edit tx, "ann")
  db.complete(edit tx, "chain")
  saved_state.run_rules(before, db, edit tx)
  expect tx.broken_rule is none and db.chains.get("chain")?.status == :completed(now)
}

test "a server starts only on rows that agree with one another" {
  expect sample_state().has_valid_rows()

  var db = sample_state()
  match each(0..5) {
    0 => db.requests.put("bo", request_by("cy"))
    1 => db.spares.put("new", spare_from("sam", "other"))
    2 => db.requests.remove("gus")
    3 => tick_only_sprint(edit db, "gus")
    else => db.spares.remove("sam's")
  }

  expect not db.has_valid_rows()
}
