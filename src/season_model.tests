// A plain model of the brief and NOTES.md, which shares no logic with the server. It knows each
// pair by a label. changes/chains.tests compares it with the State, and seasons.tests with the
// server.
import random
import ../share/shoes { Kind, Ticks }

// With so few runners and sizes, events often collide.
pub type Who = ann | bo | cy | di | ed | flo | gus | hal
pub type SmallSize = Int where 2 <= it <= 5

pub type Part = newcomer | supporter | runner | coach

pub type Event =
  | ask(Who, SmallSize, Ticks, SmallSize, Kind?)  // This changes their request if they have one.
  | tick(Who, Ticks)
  | leave(Who)
  | offer(SmallSize, Kind?)
  | give(Who, SmallSize, Kind?)  // This is an offer by one of them, and not by Sam.
  | take_back(u8)
  | set_kind(u8, Kind?)
  | agree(Who)
  | decline(Who)
  | skip(Who)
  | remind(Who)  // This is for the chain that they're in.
  | reconsider(Who)
  | confirm(Who, everyone_agrees: Bool)  // This is for the chain that they're in.
  | remove(Who)
  | set_role(Who, Part)
  | set_disabled(Who, Bool)

pub data Labeled { label: Text, size: Int, kind: Kind? }

pub data Waiter {
  name: Text,
  needs: Int,
  ticks: Ticks,
  has: Labeled?,
  turn: Int,
  passed: List<Text> = [],
  missed: List<Text> = [],  // the spare pairs whose chains went on without them
}

pub data Proposal {
  spare: Labeled,
  names: List<Text>,
  agreed: List<Text> = [],
  is_reminded: Bool = false,
}

pub data Model {
  line: List<Waiter> = [],
  spares: List<Labeled> = [],
  proposals: List<Proposal> = [],
  donors: Map<Text, Text> = Map(),  // by label
  parts: Map<Text, Part> = Map(),   // Everyone begins as a runner.
  disabled: Set<Text> = Set(),
}

fn can_use(ticks: Ticks, pair: Labeled) -> Bool {
  if pair.kind is some(kind) { ticks.has(kind) } else { Set.of(ticks).size == 4 }
}

fn every_chain(free: [Waiter], freed: Labeled?) -> List<List<Waiter>> {
  var chains: List<List<Waiter>> = [[]]
  pair = freed else return chains
  for waiter in free {
    if waiter.needs != pair.size or waiter.passed.has(pair.label) { continue }
    if not can_use(waiter.ticks, pair) { continue }
    for rest in every_chain(free, waiter.has) {
      var chain: List<Waiter> = [waiter]
      chain.extend(rest)
      chains.push(chain)
    }
  }

  chains
}

fn Model.propose(edit self) {
  for spare in copy @spares {
    if @proposals.any(it => it.spare == spare) { continue }
    free =
      @line.filter(waiter => @proposal(waiter.name) is none and not waiter.missed.has(spare.label))
    donor = @donors.get(spare.label)
    allowed = every_chain(free, spare).filter(chain => chain.is_empty() or chain[0].name != donor)
    best = allowed.min_by(chain => (-chain.size, chain.map(it => it.turn))) else never
    if not best.is_empty() {
      @proposals.push(Proposal { spare, names: best.map(it => it.name) })
    }
  }
}

pub fn Model.waiter(self, name: Str) -> Waiter? { @line.first_where(it => it.name == name) }

pub fn Model.proposal(self, name: Str) -> Proposal? {
  @proposals.first_where(it => it.names.has(name))
}

fn Model.dissolve(edit self, name: Str) { @proposals.retain(it => not it.names.has(name)) }

// Someone who is disabled can do no more than a newcomer.
pub fn Model.part(self, name: Str) -> Part {
  if @disabled.has(name) { :newcomer } else { @parts.get(name) else :runner }
}

pub fn Model.is_agreed(self, name: Str) -> Bool {
  @proposal(name) is some(proposal) and proposal.agreed == proposal.names
}

fn Model.leave(edit self, name: Str) {
  @line.retain(it => it.name != name)
  @dissolve(name)
}

fn Model.take_back(edit self, spare: Labeled) {
  @spares.retain(it => it != spare)
  @proposals.retain(it => it.spare != spare)
}

fn Model.leave_team(edit self, name: Str) {
  @leave(name)
  for spare in copy @spares {
    if @donors.get(spare.label) == name { @take_back(spare) }
  }
}

// `agreed` is kept in the chain's order.
fn Model.agree(edit self, name: Str) {
  for edit proposal in @proposals {
    proposal.agreed = proposal.names.filter(it => it == name or proposal.agreed.has(it))
  }
}

fn Model.pair_for(self, name: Str) -> Labeled? {
  Proposal { spare, names, .. } = try @proposal(name)
  position = names.find(name) else never
  if position == 0 { spare } else { @waiter(names[position - 1])?.has else never }
}

fn Model.pass(edit self, name: Str) {
  refused = @pair_for(name) else return
  for edit waiter in @line {
    if waiter.name == name { waiter.passed.push(refused.label) }
  }

  @dissolve(name)
}

fn Model.skip(edit self, name: Str) {
  spare = @proposal(name)?.spare else return
  for edit waiter in @line {
    if waiter.name == name { waiter.missed.push(spare.label) }
  }

  @pass(name)
}

fn Model.hand_over(edit self, name: Str) {
  Proposal { spare, names, .. } = @proposal(name) else return
  if @waiter(names[names.size - 1])?.has is some(last) { @spares.push(last) }
  @spares.retain(it => it != spare)
  @line.retain(it => not names.has(it.name))
  @dissolve(name)
}

// The pair that they'd list, which is the one that they've listed if it's the same size.
pub fn Model.outgrown(
  self,
  name: Str,
  needs: Int,
  old_size: Int,
  kind: Kind?,
  turn: Int,
) -> Labeled? {
  if old_size >= needs { return none }
  if @waiter(name)?.has is some(listed) and listed.size == old_size {
    return Labeled { ..listed, kind }
  }

  Labeled { label: "{turn}", size: old_size, kind }
}

fn Model.is_asking(self, name: Str, needs: Int, has: Labeled?) -> Bool {
  @waiter(name) is some(waiter) and waiter.needs == needs and waiter.has == has
}

fn Model.ask(edit self, name: Str, needs: Int, ticks: Ticks, has: Labeled?, turn: Int) {
  if @part(name) is not :runner { return }
  if @is_asking(name, needs, has) {
    @tick(name, ticks)
    return
  }

  earlier = @waiter(name) else Waiter { name, needs, ticks, has, turn }
  @leave(name)
  @line.push(Waiter { ..earlier, needs, ticks, has })
}

fn Model.tick(edit self, name: Str, ticks: Ticks) {
  for edit waiter in @line {
    if waiter.name == name { waiter.ticks = ticks }
  }

  if @pair_for(name) is some(pair) and not can_use(ticks, pair) { @dissolve(name) }
}

pub fn Model.picked_spare(self, pick: u8) -> Labeled? {
  if @spares.is_empty() { none } else { @spares[Int(pick) % @spares.size] }
}

pub fn Model.is_shelved(self, spare: Labeled) -> Bool {
  not @proposals.any(it => it.spare == spare)
}

pub fn Model.play(edit self, event: Event, turn: Int) {
  match event {
    :ask(who, needs, ticks, old_size, kind) =>
      @ask(who.name, needs, ticks, @outgrown(who.name, needs, old_size, kind, turn), turn)
    :tick(who, ticks) => @tick(who.name, ticks)
    :leave(who) | :remove(who) => @leave(who.name)
    :offer(size, kind) => @spares.push(Labeled { label: "{turn}", size, kind })
    :give(who, size, kind) => if @part(who.name) is not :newcomer {
      @spares.push(Labeled { label: "{turn}", size, kind })
      @donors["{turn}"] = who.name
    }
    :take_back(pick) => if not @spares.is_empty() {
      @take_back(copy @spares[Int(pick) % @spares.size])
    }
    :set_kind(pick, kind) => if @picked_spare(pick) is some(spare) and @is_shelved(spare) {
      position = @spares.find(spare) else never
      @spares[position].kind = kind
    }
    :agree(who) => @agree(who.name)
    :decline(who) => @pass(who.name)
    :skip(who) => @skip(who.name)
    :remind(who) => for edit proposal in @proposals {
      if proposal.names.has(who.name) and proposal.agreed != proposal.names {
        proposal.is_reminded = true
      }
    }
    :reconsider(who) => for edit waiter in @line {
      if waiter.name == who.name { waiter = Waiter { ..waiter, passed: [], missed: [] } }
    }
    :confirm(who, everyone_agrees) => if everyone_agrees or @is_agreed(who.name) {
      @hand_over(who.name)
    }
    :set_role(who, part) => {
      @parts[who.name] = part
      match part {
        :newcomer => @leave_team(who.name)
        :supporter | :coach => @leave(who.name)
        :runner => {}
      }
    }
    :set_disabled(who, is_disabled) => if is_disabled {
      _ = @disabled.add(who.name)
      @leave_team(who.name)
    } else {
      _ = @disabled.swap_remove(who.name)
    }
  }

  @propose()
}

// Generated values lean toward small ones, and so seldom make a long chain. This draws evenly, with
// more requests than anything else, and brings people back more often than it sends them away.
pub fn busy_season(seed: u32, length: Int) -> List<Event> {
  var rng = random.new(seed), season = List<Event>()
  for _ in 0..length {
    who = Who.all[rng.below(Who.all.size)]
    size = SmallSize(2 + rng.below(4))
    kind = copy Kind.all.get(rng.below(5))
    ticks = Ticks.of(Kind.all.filter(_ => rng.below(4) > 0)) else [:sprint]
    season.push(match rng.below(28) {
      0 => :leave(who)
      1 => :take_back(u8(rng.below(256)))
      2 => :decline(who)
      3 => :skip(who)
      4 => :reconsider(who)
      5 => :offer(size, kind)
      6..=8 => :confirm(who, rng.below(4) > 0)
      9 => :give(who, size, kind)
      10 => :agree(who)
      11 => :remove(who)
      12 => :set_role(who, if rng.below(2) == 0 { :runner } else { Part.all[rng.below(4)] })
      13 => :set_disabled(who, rng.below(5) < 2)
      14 | 15 => :tick(who, ticks)
      16 => :set_kind(u8(rng.below(256)), kind)
      17..=19 => :remind(who)
      else => :ask(who, size, ticks, SmallSize(max(2, size - rng.below(3))), kind)
    })
  }

  season
}
