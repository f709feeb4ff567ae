// Plays generated seasons on the real State and on a plain model, and compares them after each
// event.
import ../season_model { Event, Labeled, Model, Proposal, SmallSize, Who }

// Makes one change as the server would, and expects it to keep every rule.
fn change_as(
  edit db: State,
  user_id: Str,
  role: Role,
  turn: Int,
  change: fn(edit State, edit Tx) fails calls.CallError,
) {
  before = copy db
  var tx = saved_state.fake_tx(user_id, Moment.epoch() + 1h * turn, role.rank)
  change(edit db, edit tx)
  saved_state.run_rules(before, db, edit tx)
  expect tx.broken_rule is none
}

fn role_of(who: Who, model: Model) -> Role { Role.from_name(model.part(who.name).name) else never }

fn play_event(edit db: State, event: Event, turn: Int, model: Model) {
  match event {
    :ask(who, needs, ticks, old_size, kind) => {
      has = model.outgrown(who.name, needs, old_size, kind, turn)
      outgrown = has.map(pair => Shoes { size: old_size, model: shoes.Model(pair.label), kind })
      is_refused = change_as(edit db, who.name, role_of(who, model), turn, (it, tx) => {
        if it.requests.has(who.name) {
          it.change_request(edit tx, needs, ticks, outgrown)
        } else {
          it.add_request(edit tx, needs, ticks, outgrown)
        }
      }) fails _

      expect is_refused == (model.part(who.name) is not :runner)
    }
    :tick(who, ticks) => {
      saved = db.requests.get(who.name) else return
      change_as(edit db, who.name, :runner, turn, (it, tx) => {
        it.change_request(edit tx, saved.needs, ticks, saved.has?.shoes)
      })
    }
    :set_kind(pick, kind) => {
      picked = model.picked_spare(pick) else return
      spares = db.spares.all().values()
      id = spares.first_where(spare => labeled(spare.pair) == picked)?.pair.id else never
      is_refused =
        change_as(edit db, "kim", :coach, turn, (it, tx) => it.set_kind(edit tx, id, kind)) fails _
      expect is_refused != model.is_shelved(picked)
    }
    :give(who, size, kind) => {
      offered = Shoes { size, model: shoes.Model("{turn}"), kind }
      is_refused = change_as(
        edit db,
        who.name,
        role_of(who, model),
        turn,
        (it, tx) => it.add_spare(edit tx, offered),
      ) fails _
      expect is_refused == (model.part(who.name) is :newcomer)
    }
    :agree(who) => {
      id = db.open_chain_of_runner(who.name)?.id else return
      change_as(edit db, who.name, :runner, turn, (it, tx) => it.agree(edit tx, id))
    }

    // That people.stet makes these same calls is for seasons.tests.
    :set_role(who, :newcomer) | :set_disabled(who, true) =>
      change_as(edit db, "kim", :coach, turn, (it, tx) => it.remove_leaver(edit tx, who.name))
    :set_role(_, :runner) | :set_disabled(_, false) => {}
    :remove(who) | :set_role(who, _) =>
      change_as(edit db, "kim", :coach, turn, (it, tx) => it.remove_from_line(edit tx, who.name))
    :leave(who) =>
      change_as(edit db, who.name, :runner, turn, (it, tx) => it.withdraw_request(edit tx))
    :offer(size, kind) => change_as(
      edit db,
      "sam",
      :supporter,
      turn,
      (it, tx) => it.add_spare(edit tx, Shoes { size, model: shoes.Model("{turn}"), kind }),
    )
    :take_back(pick) => {
      spares = db.spares.all().values().sorted_by(spare => spare.since)
      if spares.is_empty() { return }
      change_as(
        edit db,
        "kim",
        :coach,
        turn,
        (it, tx) => it.withdraw_spare(edit tx, spares[Int(pick) % spares.size].pair.id),
      )
    }
    :reconsider(who) =>
      change_as(edit db, who.name, :runner, turn, (it, tx) => it.forget_passes(edit tx))
    :decline(who) => {
      id = db.open_chain_of_runner(who.name)?.id else return
      change_as(edit db, who.name, :runner, turn, (it, tx) => it.decline(edit tx, id))
    }
    :skip(who) => {
      SavedChain { id, chain } = db.open_chain_of_runner(who.name) else return
      change_as(
        edit db,
        "kim",
        :coach,
        turn,
        (it, tx) => it.skip_runner(edit tx, id, who.name, chain.agreed.has(who.name)),
      )
    }
    :remind(who) => {
      id = db.open_chain_of_runner(who.name)?.id else return
      is_refused =
        change_as(edit db, "kim", :coach, turn, (it, tx) => it.remind(edit tx, id)) fails _
      expect is_refused == model.is_agreed(who.name)
    }
    :confirm(who, everyone_agrees) => {
      SavedChain { id, chain } = db.open_chain_of_runner(who.name) else return
      if everyone_agrees {
        for step in chain.steps {
          change_as(edit db, step.runner_id, :runner, turn, (it, tx) => it.agree(edit tx, id))
        }
      }

      is_refused =
        change_as(edit db, "kim", :coach, turn, (it, tx) => it.complete(edit tx, id)) fails _
      expect is_refused != (everyone_agrees or model.is_agreed(who.name))
    }
  }
}

fn labeled(pair: Pair) -> Labeled {
  Labeled { label: pair.shoes.model, size: pair.shoes.size, kind: pair.shoes.kind }
}

fn expect_alike(db: State, model: Model) {
  requests = db.requests.all().values().sorted_by(it => it.since)
  expect requests.map(it => (it.runner_id, Int(it.needs), it.ticks, it.has.map(labeled)))
    == model.line.sorted_by(it => it.turn).map(it => (it.name, it.needs, it.ticks, it.has))
  expect db.spares.all().values().sorted_by(it => it.since).map(it => labeled(it.pair))
    == model.spares

  open = db.chains.all().values().filter(chain => chain.status is :open)
  proposals = open.map(chain => Proposal {
    spare: labeled(chain.spare.pair),
    names: chain.steps.map(step => step.runner_id),
    agreed: chain.steps.map(step => step.runner_id).filter(id => chain.agreed.has(id)),
    is_reminded: chain.reminded is not none,
  })

  expect proposals.sorted_by(it => it.spare.label[..])
    == model.proposals.sorted_by(it => it.spare.label[..])
}

fn play_season(season: [Event]) {
  var db = State {}, model = Model {}
  for turn, event in season {
    play_event(edit db, event, turn, model)
    model.play(event, turn)
    expect_alike(db, model)
  }
}

// A season opens with some requests, or few chains would be longer than one. It closes with
// an offer and a round of handovers, which are otherwise rare.
test "a season goes as the brief says" (
  opening: [(Who, SmallSize, Ticks?, SmallSize, Kind?); 12],
  events: [Event; 45],
) {
  var season: List<Event> = opening.map(
    ((who, needs, ticks, has, kind)) => :ask(who, needs, ticks else shoes.all_ticked, has, kind)
  )
  season.extend(events)
  season.push(:offer(5, :sprint))
  for who in Who.all { season.push(:confirm(who, true)) }
  play_season(season)
}

test "a busy season goes as the brief says" (seed: u32) {
  play_season(season_model.busy_season(seed, 120))
}
