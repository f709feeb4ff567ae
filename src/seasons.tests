// Plays generated seasons through the server's exports, and compares what a coach is shown with a
// plain model after each event. This covers the code between a call and the State's own methods.
import calls { Edit, Seen }
import server/scenarios { TestClient, wait }
import ../share/roles { Role }
import ../share/shoes { Shoes }
import ./account { signed_in }
import ./coaching
import ./helpers { agree, chain_id }
import ./line
import ./main { play }
import ./offers { Placement }
import ./people { invited, supporter }
import ./requests { Wish }
import ./season_model { Event, Labeled, Model, Proposal, Who }
import ./shown { ShownChain }
import ./steps

// `members` has a client and an id for each Who.
data Team { admin: TestClient, sam: TestClient, members: List<(TestClient, Text)> }

fn Team.client(self, who: Who) -> TestClient { copy @members[Int(who)].0 }
fn Team.id(self, who: Who) -> Text { copy @members[Int(who)].1 }

fn shoes_for(pair: Labeled) -> Shoes {
  Shoes { size: shoes.ShoeSize(pair.size), model: shoes.Model(pair.label) }
}

fn labeled(pair: Shoes) -> Labeled { Labeled { label: pair.model, size: pair.size } }
fn spare_of(chain: ShownChain) -> Labeled { labeled(chain.steps[0].takes.shoes else never) }

fn Team.placement_of(self, spare: Labeled) -> Placement {
  for chain in @admin.send(Server.coaching.open_chains()) {
    if spare_of(chain) == spare {
      return Placement { pair_id: chain.spare_id else never, chain_id: chain.id }
    }
  }

  shelf = @admin.send(Server.line.shelf())
  copy (shelf.first_where(it => labeled(it.shoes) == spare)
    else panic("the pair is gone")).placement
}

// `model` is as it was before the event.
fn Team.play(edit self, event: Event, turn: Int, model: Model) {
  match event {
    :ask(who, needs, old_size) => {
      wish = Wish {
        needs,
        outgrown: model.outgrown(who.name, needs, old_size, turn).map(shoes_for),
      }

      if model.waiter(who.name) is none {
        is_refused = @client(who).send(Server.requests.ask(wish)) fails _
        expect is_refused == (model.part(who.name) is not :runner)
      } else {
        saved = @client(who).send(Server.requests.mine())?.wish else never
        expect @client(who).send(Server.requests.change(Edit.of(saved, wish))) == wish
      }
    }
    :leave(who) => if model.waiter(who.name) is not none {
      standing = @client(who).send(Server.requests.mine())?.standing else never
      @client(who).send(Server.requests.withdraw(Seen.of(standing)))
    }
    :remove(who) => for entry in @admin.send(Server.line.entries()) {
      if entry.name == who.name { @admin.send(Server.line.remove(Seen.of(entry.place))) }
    }
    :offer(size) => @sam.send(Server.offers.offer(shoes_for(Labeled { label: "{turn}", size })))
    :give(who, size) => {
      offering = Server.offers.offer(shoes_for(Labeled { label: "{turn}", size }))
      is_refused = @client(who).send(offering) fails _
      expect is_refused == (model.part(who.name) is :newcomer)
    }
    :take_back(pick) => if not model.spares.is_empty() {
      spare = model.spares[Int(pick) % model.spares.size]
      @admin.send(Server.offers.withdraw(Seen.of(@placement_of(spare))))
    }
    :agree(who) => if model.proposal(who.name) is not none { agree(@client(who)) }
    :decline(who) => if model.proposal(who.name) is not none {
      @client(who).send(Server.steps.decline(chain_id(@client(who))))
    }
    :skip(who) => if model.proposal(who.name) is some(proposal) {
      had_agreed = proposal.agreed.has(who.name)
      @admin.send(Server.coaching.skip_runner(chain_id(@client(who)), @id(who), had_agreed))
    }
    :reconsider(who) => if model.part(who.name) is :runner {
      @client(who).send(Server.steps.reconsider())
    }
    :confirm(who, everyone_agrees) => if model.proposal(who.name) is some(proposal) {
      if everyone_agrees {
        for name in proposal.names { agree(@client(Who.from_name(name) else never)) }
      }

      is_refused = @admin.send(Server.coaching.confirm_handover(chain_id(@client(who)))) fails _
      expect is_refused != (everyone_agrees or model.is_agreed(who.name))
    }
    :set_role(who, part) =>
      @admin.send(Server.people.set_role(@id(who), Role.from_name(part.name) else never))
    :set_disabled(who, is_disabled) => {
      @admin.send(Server.people.set_disabled(@id(who), is_disabled))
      if not is_disabled { @members[Int(who)].0 = signed_in(who.name) }
    }
  }
}

fn expect_alike(coach: TestClient, model: Model) {
  expect coach.send(Server.line.entries()).map(it => (it.name, Int(it.needs), it.model))
    == model.line
      .sorted_by(it => it.turn)
      .map(it => (it.name, it.needs, Text(it.has?.label else "")))

  shelved = model.spares.filter(spare => not model.proposals.any(it => it.spare == spare))
  expect coach.send(Server.line.shelf()).map(it => labeled(it.shoes))
    == shelved.sorted_by(it => it.size)

  proposals = coach.send(Server.coaching.open_chains()).map(chain => Proposal {
    spare: spare_of(chain),
    names: chain.steps.filter_map(step => step.runner?.name),
    agreed: chain.steps.filter(step => step.has_agreed).filter_map(step => step.runner?.name),
  })

  expect proposals.sorted_by(it => it.spare.label[..])
    == model.proposals.sorted_by(it => it.spare.label[..])
}

test "a season on the whole server goes as the brief says" (seed: u32) with scenarios {
  set_time_limit(10m)
  play(() => {
    members = Who.all.map(who => invited(who.name))
    var team = Team { admin: signed_in("admin"), sam: supporter("sam"), members }, model = Model {}
    for turn, event in season_model.busy_season(seed, 80) {
      team.play(event, turn, model)
      model.play(event, turn)
      expect_alike(team.admin, model)
      wait(1s)
    }
  })
}
