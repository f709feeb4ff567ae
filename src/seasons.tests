// Plays generated seasons through the server's exports, and compares what a coach is shown with a
// plain model after each event. This covers the code between a call and the State's own methods.
import calls { Edit, Seen }
import random
import server/scenarios { Checkpoint, TestClient, checkpoint, kill, set_peer, start, wait }
import ../share/roles { Role }
import ../share/shoes { Shoes, all_ticked }
import ./account { signed_in }
import ./board { Board }
import ./coaching
import ./helpers { agree, chain_id, set_ticks }
import ./line { PairKind }
import ./main { play }
import ./news { News }
import ./offers { Placement }
import ./people { invited, supporter }
import ./requests { Wish }
import ./season_model { Event, Labeled, Model, Proposal, Who }
import ./shown { ShownChain }
import ./steps

// `members` has a client and an id for each Who.
data Team { admin: TestClient, sam: TestClient, members: List<(TestClient, Text)> }

fn Team.client(self, who: Who) -> TestClient { copy @members[Int(who)].0 }
fn Team.id(self, who: Who) -> Text { copy @members[Int(who)].1 }

fn shoes_for(pair: Labeled) -> Shoes {
  Shoes { size: shoes.ShoeSize(pair.size), model: shoes.Model(pair.label), kind: pair.kind }
}

fn labeled(pair: Shoes) -> Labeled {
  Labeled { label: pair.model, size: pair.size, kind: pair.kind }
}

fn spare_of(chain: ShownChain) -> Labeled { labeled(chain.steps[0].takes.shoes else never) }

fn Team.placement_of(self, spare: Labeled) -> Placement {
  for chain in @admin.send(Server.coaching.open_chains()) {
    if spare_of(chain) == spare {
      return Placement { pair_id: chain.spare_id else never, chain_id: chain.id }
    }
  }

  shelf = @admin.send(Server.line.shelf())
  copy (shelf.first_where(it => labeled(it.shoes) == spare)
    else panic("the pair is gone")).placement
}

// `model` is as it was before the event.
fn Team.play(edit self, event: Event, turn: Int, model: Model) {
  match event {
    :ask(who, needs, ticks, old_size, kind) => {
      wish = Wish {
        needs,
        ticks,
        outgrown: model.outgrown(who.name, needs, old_size, kind, turn).map(shoes_for),
      }

      if model.waiter(who.name) is none {
        is_refused = @client(who).send(Server.requests.ask(wish)) fails _
        expect is_refused == (model.part(who.name) is not :runner)
      } else {
        saved = @client(who).send(Server.requests.mine())?.wish else never
        expect @client(who).send(Server.requests.change(Edit.of(saved, wish))) == wish
      }
    }
    :tick(who, ticks) => if model.waiter(who.name) is not none { set_ticks(@client(who), ticks) }
    :leave(who) => if model.waiter(who.name) is not none {
      standing = @client(who).send(Server.requests.mine())?.standing else never
      @client(who).send(Server.requests.withdraw(Seen.of(standing)))
    }
    :remove(who) => for entry in @admin.send(Server.line.entries()) {
      if entry.name == who.name { @admin.send(Server.line.remove(Seen.of(entry.place))) }
    }
    :offer(size, kind) =>
      @sam.send(Server.offers.offer(shoes_for(Labeled { label: "{turn}", size, kind })))
    :give(who, size, kind) => {
      offering = Server.offers.offer(shoes_for(Labeled { label: "{turn}", size, kind }))
      if model.part(who.name) is :newcomer {
        expect @client(who).send(offering) fails _
        return
      }

      // The pair starts a chain of the length that was forecast for its donor.
      Board { wanted, own_size, .. } = @client(who).send(Server.board.summary())
      for_anyone = wanted.first_where(it => it.size == size)?.reaches else []
      reaches = if own_size is some(own) and own.size == size { own.reaches } else { for_anyone }
      forecast = reaches.first_where(it => it.kind == kind)?.runners else 0
      @client(who).send(offering)
      expect (@client(who).send(Server.offers.mine())[0].chain?.steps.size else 0) == forecast
    }
    :take_back(pick) => if not model.spares.is_empty() {
      spare = model.spares[Int(pick) % model.spares.size]
      @admin.send(Server.offers.withdraw(Seen.of(@placement_of(spare))))
    }
    :set_kind(pick, kind) => if model.picked_spare(pick) is some(spare) {
      seen = Seen.of(PairKind { pair_id: @placement_of(spare).pair_id, kind: spare.kind })
      is_refused = @admin.send(Server.line.set_kind(seen, kind)) fails _
      expect is_refused != model.is_shelved(spare)
    }
    :agree(who) => if model.proposal(who.name) is not none { agree(@client(who)) }
    :decline(who) => if model.proposal(who.name) is not none {
      @client(who).send(Server.steps.decline(chain_id(@client(who))))
    }
    :skip(who) => if model.proposal(who.name) is some(proposal) {
      had_agreed = proposal.agreed.has(who.name)
      @admin.send(Server.coaching.skip_runner(chain_id(@client(who)), @id(who), had_agreed))
    }
    :remind(who) => if model.proposal(who.name) is not none {
      is_refused = @admin.send(Server.coaching.remind(chain_id(@client(who)))) fails _
      expect is_refused == model.is_agreed(who.name)
    }
    :reconsider(who) => if model.part(who.name) is :runner {
      @client(who).send(Server.steps.reconsider())
    }
    :confirm(who, everyone_agrees) => if model.proposal(who.name) is some(proposal) {
      if everyone_agrees {
        for name in proposal.names { agree(@client(Who.from_name(name) else never)) }
      }

      is_refused = @admin.send(Server.coaching.confirm_handover(chain_id(@client(who)))) fails _
      expect is_refused != (everyone_agrees or model.is_agreed(who.name))
    }
    :set_role(who, part) =>
      @admin.send(Server.people.set_role(@id(who), Role.from_name(part.name) else never))
    :set_disabled(who, is_disabled) => {
      @admin.send(Server.people.set_disabled(@id(who), is_disabled))
      if not is_disabled { @members[Int(who)].0 = signed_in(who.name) }
    }
  }
}

fn expect_alike(coach: TestClient, model: Model) {
  expect coach.send(Server.line.entries()).map(it => (it.name, Int(it.needs), it.model))
    == model.line
      .sorted_by(it => it.turn)
      .map(it => (it.name, it.needs, Text(it.has?.label else "")))

  shelved = model.spares.filter(spare => not model.proposals.any(it => it.spare == spare))
  expect coach.send(Server.line.shelf()).map(it => labeled(it.shoes))
    == shelved.sorted_by(it => it.size)

  proposals = coach.send(Server.coaching.open_chains()).map(chain => Proposal {
    spare: spare_of(chain),
    names: chain.steps.filter_map(step => step.runner?.name),
    agreed: chain.steps.filter(step => step.has_agreed).filter_map(step => step.runner?.name),
    is_reminded: chain.reminded is not none,
  })

  expect proposals.sorted_by(it => it.spare.label[..])
    == model.proposals.sorted_by(it => it.spare.label[..])
}

test "a season on the whole server goes as the brief says" (seed: u32) with scenarios {
  set_time_limit(10m)
  play(() => {
    members = Who.all.map(who => invited(who.name))
    var team = Team { admin: signed_in("admin"), sam: supporter("sam"), members }, model = Model {}
    for turn, event in season_model.busy_season(seed, 80) {
      team.play(event, turn, model)
      model.play(event, turn)
      expect_alike(team.admin, model)
      wait(1s)
    }
  })
}

// ## The mail that a season sends
// Times here are in milliseconds since the scene began.

const hour = 3_600_000

// A time during which a person has something to hear about one chain.
data Reason {
  name: Text,
  news: News,
  chain_id: Text,
  from: Int,
  until: Int? = none,
  is_reminder: Bool = false,
}

fn Reason.reminds(self, name: Str, at: Int) -> Bool {
  @is_reminder and @name == name and @from <= at and at < (@until else at + 1)
}

// `outages` has the times at which the relay was out of order.
data Season { since: Checkpoint, reasons: List<Reason> = [], outages: List<(Int, Int)> = [] }

// The head coach stands for the coaches, since the others come and go.
fn Season.note_reasons(edit self, coach: TestClient, now: Int) {
  var current = List<(Text, News, Text)>()
  for chain in coach.send(Server.coaching.open_chains()) {
    awaited = chain.steps.filter(step => not step.has_agreed).filter_map(step => step.runner?.name)
    for name in awaited { current.push((name, :step_to_answer, chain.id)) }
    if awaited.is_empty() { current.push(("admin", :all_agreed, chain.id)) }
  }

  var known = List<(Text, News, Text)>()
  for edit reason in @reasons {
    if reason.until is not none { continue }
    about = (reason.name, reason.news, reason.chain_id)
    if current.has(about) { known.push(about) } else { reason.until = now }
  }

  for (name, news, chain_id) in current.filter(it => not known.has(it)) {
    @reasons.push(Reason { name, news, chain_id, from: now })
  }
}

// Each press of Remind is a new reason for those who haven't agreed.
fn Season.note_reminder(edit self, proposal: Proposal, chain_id: Str, now: Int) {
  for name in proposal.names.filter(it => not proposal.agreed.has(it)) {
    @reasons.push(Reason { name, news: :step_to_answer, chain_id, from: now, is_reminder: true })
  }
}

fn Season.reminders_to(self, name: Str) -> List<Int> {
  sent = @since.outgoing_calls("MAIL {name}@example.com")
  sent.filter(call => call.body.contains("Your coach is waiting")).map(call => call.at)
}

fn Season.mail_to(self, name: Str, news: News) -> List<Int> {
  sent = @since.outgoing_calls("MAIL {name}@example.com")
  sent.filter(call => call.header("subject") == news.subject).map(call => call.at)
}

// An event comes every seven minutes and a second, so that none comes just as an hour ends.
fn play_mailed_season(seed: u32, has_outages: Bool) -> Season {
  members = Who.all.map(who => invited(who.name))
  var team = Team { admin: signed_in("admin"), sam: supporter("sam"), members }, model = Model {}
  var season = Season { since: checkpoint() }, rng = random.new(seed), is_down = false
  var events = List<Event>()
  for who in Who.all {
    needs = season_model.SmallSize(3 + rng.below(3))
    events.push(:ask(who, needs, all_ticked, needs - 1, none))
  }

  events.extend([:offer(5, :sprint), :offer(4, none)])
  opening = events.size
  events.extend(season_model.busy_season(seed, 40))
  for turn, event in events {
    now = checkpoint().since

    // A chain that's agreed stays ready for a while, and isn't handed over at once.
    acts: List<Event> = match event {
      :confirm(who, true) => (model.proposal(who.name)?.names else []).map(
        name => :agree(Who.from_name(name) else never)
      )
      else => [event]
    }

    for act in acts {
      team.play(act, turn, model)
      model.play(act, turn)
    }

    season.note_reasons(team.admin, now)
    if event is :remind(who) and model.proposal(who.name) is some(proposal) {
      season.note_reminder(proposal, chain_id(team.client(who)), now)
    }

    if turn < opening - 2 {
      wait(1s)
      continue
    }

    wait(10s)
    if rng.below(10) == 0 {
      kill()
      start([])
    }

    if has_outages and rng.below(10) == 0 {
      is_down = not is_down
      set_peer("smtp", if is_down { :down } else { :ok }, optional: true)
    }

    wait(421s - Duration.from_ms(checkpoint().since - now))
    if is_down { season.outages.push((now, checkpoint().since)) }
  }

  set_peer("smtp", :ok, optional: true)
  for _ in 0..12 { wait(10m) }  // A longer wait moves the clock in jumps.
  season
}

// When one person should be sent one kind of mail, up to `end`.
fn expected_mail(reasons: [Reason], end: Int) -> List<Int> {
  var times = List<Int>()
  loop {
    last = times.last() else -hour
    due = reasons.filter_map(reason => {
      at = max(reason.from, last + hour)
      if reason.from > last and at < (reason.until else end) { at } else { none }
    })

    times.push(due.min() else return times)
  }
}

// The server's own work takes a little time, which the model leaves out.
const leeway = 5_000

test "a season's mail goes at once, or else once for all that was held and is still true" (
  seed: u32,
) with scenarios {
  set_time_limit(10m)
  play(() => {
    season = play_mailed_season(seed, has_outages: false)
    var readers = Who.all.map(who => (Text(who.name), News.step_to_answer))
    readers.push(("admin", :all_agreed))
    for (name, news) in readers {
      expected = expected_mail(season.reasons.filter(it => it.name == name), checkpoint().since)
      sent = season.mail_to(name, news)
      expect sent.size == expected.size
      for i, at in sent { expect expected[i] <= at < expected[i] + leeway }

      // An email has the added line if it stands for a reminder that's still true.
      for i, at in expected {
        last = if i == 0 { -hour } else { expected[i - 1] }
        is_due = season.reasons.any(it => it.reminds(name, at) and it.from > last)
        expect season.reminders_to(name).has(sent[i]) == is_due
      }
    }
  })
}

test "even if the relay comes and goes, nobody is mailed twice in an hour, or left unaware" (
  seed: u32,
) with scenarios {
  set_time_limit(10m)
  play(() => {
    season = play_mailed_season(seed, has_outages: true)
    for name in Who.all.map(who => Text(who.name)) + ["admin"] {
      for news in [News.step_to_answer, :all_agreed] {
        sent = season.mail_to(name, news)
        for i in 1..sent.size { expect sent[i] - sent[i - 1] >= hour }
      }

      for at in season.reminders_to(name) { expect season.reasons.any(it => it.reminds(name, at)) }
    }

    for reason in season.reasons {
      // After an outage, the hour is counted from when the relay came back.
      var deadline = reason.from + hour + leeway
      for (from, until) in season.outages {
        if from < deadline and until > reason.from { deadline = until + hour + leeway }
      }

      if (reason.until else checkpoint().since) < deadline { continue }
      expect season.mail_to(reason.name, reason.news).any(at => reason.from <= at <= deadline)
    }
  })
}
