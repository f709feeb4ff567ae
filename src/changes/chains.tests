// Plays generated seasons on the real State and on a plain model of the brief, and compares them
// after each event. The model shares no code with the server. It knows each pair by a label.
import random

// With so few runners and sizes, events often collide.
type Who = ann | bo | cy | di | ed | flo | gus | hal
type SmallSize = Int where 2 <= it <= 5

type Event =
  | ask(Who, SmallSize, SmallSize)  // This changes their request if they have one.
  | leave(Who)
  | offer(SmallSize)
  | take_back(u8)
  | decline(Who)
  | skip(Who)
  | reconsider(Who)
  | confirm(Who, everyone_agrees: Bool)  // This is for the chain that they're in.

// ## The model

data Labeled { label: Text, size: Int }
data Waiter { name: Text, needs: Int, has: Labeled?, turn: Int, passed: List<Text> = [] }
data Proposal { spare: Labeled, names: List<Text> }
data Model { line: List<Waiter> = [], spares: List<Labeled> = [], proposals: List<Proposal> = [] }

fn every_chain(free: [Waiter], freed: Labeled?) -> List<List<Waiter>> {
  var chains: List<List<Waiter>> = [[]]
  pair = freed else return chains
  for waiter in free {
    if waiter.needs != pair.size or waiter.passed.has(pair.label) { continue }
    for rest in every_chain(free, waiter.has) {
      var chain: List<Waiter> = [waiter]
      chain.extend(rest)
      chains.push(chain)
    }
  }

  chains
}

fn Model.propose(edit self) {
  for spare in copy @spares {
    if @proposals.any(it => it.spare == spare) { continue }
    free = @line.filter(waiter => not @proposals.any(it => it.names.has(waiter.name)))
    best =
      every_chain(free, spare).min_by(chain => (-chain.size, chain.map(it => it.turn))) else never
    if not best.is_empty() {
      @proposals.push(Proposal { spare, names: best.map(it => it.name) })
    }
  }
}

fn Model.waiter(self, name: Str) -> Waiter? { @line.first_where(it => it.name == name) }
fn Model.proposal(self, name: Str) -> Proposal? { @proposals.first_where(it => it.names.has(name)) }
fn Model.dissolve(edit self, name: Str) { @proposals.retain(it => not it.names.has(name)) }

fn Model.pass(edit self, name: Str) {
  Proposal { spare, names } = @proposal(name) else return
  position = names.find(name) else never
  refused = if position == 0 { spare } else { @waiter(names[position - 1])?.has else never }
  for edit waiter in @line {
    if waiter.name == name { waiter.passed.push(refused.label) }
  }

  @dissolve(name)
}

fn Model.hand_over(edit self, name: Str) {
  Proposal { spare, names } = @proposal(name) else return
  if @waiter(names[names.size - 1])?.has is some(last) { @spares.push(last) }
  @spares.retain(it => it != spare)
  @line.retain(it => not names.has(it.name))
  @dissolve(name)
}

// A runner's pair keeps its label when they change their request.
fn Model.label_for(self, name: Str, turn: Int) -> Text { @waiter(name)?.has?.label else "{turn}" }

fn Model.play(edit self, event: Event, turn: Int) {
  match event {
    :ask(who, needs, old_size) => {
      has = if old_size < needs {
        some(Labeled { label: @label_for(who.name, turn), size: old_size })
      } else {
        none
      }

      earlier = @waiter(who.name) else Waiter { name: who.name, needs, has, turn }
      @line.retain(it => it.name != who.name)
      @line.push(Waiter { ..earlier, needs, has })
      @dissolve(who.name)
    }
    :leave(who) => {
      @line.retain(it => it.name != who.name)
      @dissolve(who.name)
    }
    :offer(size) => @spares.push(Labeled { label: "{turn}", size })
    :take_back(pick) => if not @spares.is_empty() {
      spare = @spares.remove(Int(pick) % @spares.size)
      @proposals.retain(it => it.spare != spare)
    }
    :decline(who) | :skip(who) => @pass(who.name)
    :reconsider(who) => for edit waiter in @line {
      if waiter.name == who.name { waiter.passed.clear() }
    }
    :confirm(who, everyone_agrees) => if everyone_agrees { @hand_over(who.name) }
  }

  @propose()
}

// ## The real State

// Makes one change as the server would, and expects it to keep every rule.
fn change_as(
  edit db: State,
  user_id: Str,
  role: Role,
  turn: Int,
  change: fn(edit State, edit Tx) fails calls.CallError,
) {
  before = copy db
  var tx = saved_state.fake_tx(user_id, Moment.epoch() + 1h * turn, role.rank)
  change(edit db, edit tx)
  saved_state.run_rules(before, db, edit tx)
  expect tx.broken_rule is none
}

fn play_event(edit db: State, event: Event, turn: Int, model: Model) {
  match event {
    :ask(who, needs, old_size) => change_as(edit db, who.name, :runner, turn, (it, tx) => {
      label = shoes.Model(model.label_for(who.name, turn))
      outgrown = if old_size < needs { some(Shoes { size: old_size, model: label }) } else { none }
      if it.requests.has(who.name) {
        it.change_request(edit tx, needs, outgrown)
      } else {
        it.add_request(edit tx, needs, outgrown)
      }
    })
    :leave(who) =>
      change_as(edit db, who.name, :runner, turn, (it, tx) => it.withdraw_request(edit tx))
    :offer(size) => change_as(
      edit db,
      "sam",
      :supporter,
      turn,
      (it, tx) => it.add_spare(edit tx, Shoes { size, model: shoes.Model("{turn}") }),
    )
    :take_back(pick) => {
      spares = db.spares.all().values().sorted_by(spare => spare.since)
      if spares.is_empty() { return }
      change_as(
        edit db,
        "kim",
        :coach,
        turn,
        (it, tx) => it.withdraw_spare(edit tx, spares[Int(pick) % spares.size].pair.id),
      )
    }
    :reconsider(who) =>
      change_as(edit db, who.name, :runner, turn, (it, tx) => it.forget_passes(edit tx))
    :decline(who) => {
      id = db.open_chain_of_runner(who.name)?.id else return
      change_as(edit db, who.name, :runner, turn, (it, tx) => it.decline(edit tx, id))
    }
    :skip(who) => {
      id = db.open_chain_of_runner(who.name)?.id else return
      change_as(
        edit db,
        "kim",
        :coach,
        turn,
        (it, tx) => it.skip_runner(edit tx, id, who.name, false),
      )
    }
    :confirm(who, everyone_agrees) => {
      SavedChain { id, chain } = db.open_chain_of_runner(who.name) else return
      if everyone_agrees {
        for step in chain.steps {
          change_as(edit db, step.runner_id, :runner, turn, (it, tx) => it.agree(edit tx, id))
        }
      }

      is_refused =
        change_as(edit db, "kim", :coach, turn, (it, tx) => it.complete(edit tx, id)) fails _
      expect is_refused != everyone_agrees
    }
  }
}

fn labeled(pair: Pair) -> Labeled { Labeled { label: pair.shoes.model, size: pair.shoes.size } }

fn expect_alike(db: State, model: Model) {
  requests = db.requests.all().values().sorted_by(it => it.since)
  expect requests.map(it => (it.runner_id, Int(it.needs), it.has.map(labeled)))
    == model.line.sorted_by(it => it.turn).map(it => (it.name, it.needs, it.has))
  expect db.spares.all().values().sorted_by(it => it.since).map(it => labeled(it.pair))
    == model.spares

  open = db.chains.all().values().filter(chain => chain.status is :open)
  proposals = open.map(chain => Proposal {
    spare: labeled(chain.spare.pair),
    names: chain.steps.map(step => step.runner_id),
  })

  expect proposals.sorted_by(it => it.spare.label[..])
    == model.proposals.sorted_by(it => it.spare.label[..])
}

fn play_season(season: [Event]) {
  var db = State {}, model = Model {}
  for turn, event in season {
    play_event(edit db, event, turn, model)
    model.play(event, turn)
    expect_alike(db, model)
  }
}

// A season opens with some requests, or few chains would be longer than one. It closes with
// an offer and a round of handovers, which are otherwise rare.
test "a season goes as the brief says" (
  opening: [(Who, SmallSize, SmallSize); 12],
  events: [Event; 30],
) {
  var season: List<Event> = opening.map(((who, needs, has)) => :ask(who, needs, has))
  season.extend(events)
  season.push(:offer(5))
  for who in Who.all { season.push(:confirm(who, true)) }
  play_season(season)
}

// Generated values lean toward small ones, so that test seldom has a long chain. This one draws
// evenly, with more requests than anything else.
test "a busy season goes as the brief says" (seed: u32) {
  var rng = random.new(seed), season = List<Event>()
  for _ in 0..80 {
    who = Who.all[rng.below(Who.all.size)]
    size = SmallSize(2 + rng.below(4))
    season.push(match rng.below(14) {
      0 => :leave(who)
      1 => :take_back(u8(rng.below(256)))
      2 => :decline(who)
      3 => :skip(who)
      4 => :reconsider(who)
      5 => :offer(size)
      6..=8 => :confirm(who, rng.below(4) > 0)
      else => :ask(who, size, SmallSize(max(2, size - rng.below(3))))
    })
  }

  play_season(season)
}
