// What the scenes share. Sizes here are as people write them, such as 8.5.
import calls { Edit, Seen }
import server/scenarios { Reply, TestClient, wait }
import ../share/shoes { Kind, Model, Shoes, ShoeSize, Ticks, all_ticked }
import ./coaching
import ./line
import ./offers
import ./people { id_of, runner }
import ./requests { Wish }
import ./shown { ShownChain }
import ./steps

pub fn size(written: F64) -> ShoeSize {
  ShoeSize((written * 2.0).to_int() else panic("not a size"))
}

pub fn spikes(written_size: F64, model: Str, kind: Kind? = none) -> Shoes {
  Shoes { size: size(written_size), model: Model(model), kind }
}

// Adds a runner, who gets in line after everyone who is there already. `kind` is their old pair's.
pub fn in_line(
  name: Str,
  needs: F64,
  ticks: Ticks = all_ticked,
  has: F64? = none,
  kind: Kind? = none,
) -> TestClient {
  client = runner(name)
  outgrown = has.map(old_size => spikes(old_size, "{name}'s old pair", kind: kind))
  client.send(Server.requests.ask(Wish { needs: size(needs), ticks, outgrown }))
  wait(1s)
  client
}

// Ann, Bo, Cy and Di, whose sizes would make a chain whichever of the first two began it.
pub fn mixed_line() -> (TestClient, TestClient, TestClient, TestClient) {
  (
    in_line("ann", needs: 10.0, ticks: [:sprint], has: 9.0, kind: :sprint),
    in_line("bo", needs: 10.0, ticks: [:distance], has: 9.0, kind: :distance),
    in_line("cy", needs: 9.0, ticks: [:distance], has: 8.0, kind: :jumps),
    in_line("di", needs: 8.0, ticks: [:jumps, :all_round]),
  )
}

pub fn offer(donor: TestClient, written_size: F64, model: Str = "Zoom Rival", kind: Kind? = none) {
  donor.send(Server.offers.offer(spikes(written_size, model, kind: kind)))
}

pub fn open_chain(client: TestClient) -> ShownChain? { client.send(Server.requests.mine())?.chain }

pub fn chain_id(client: TestClient) -> Text { open_chain(client)?.id else panic("not in a chain") }

pub fn agree(client: TestClient) { client.send(Server.steps.agree(chain_id(client))) }

// Edits the description of the runner's old pair, which replaces any chain that they're in.
pub fn describe_pair(client: TestClient, model: Str) {
  saved = client.send(Server.requests.mine())?.wish else panic("not in line")
  outgrown = saved.outgrown.map(pair => Shoes { ..pair, model: Model(model) })
  _ = client.send(Server.requests.change(Edit.of(saved, Wish { ..saved, outgrown })))
}

pub fn set_ticks(client: TestClient, ticks: Ticks) {
  saved = client.send(Server.requests.mine())?.wish else panic("not in line")
  _ = client.send(Server.requests.change(Edit.of(saved, Wish { ..saved, ticks })))
}

// The size that each runner takes, in the client's open chain.
pub fn sizes_taken(client: TestClient) -> List<F64> {
  chain = open_chain(client) else return []
  chain.steps.map(step => F64(step.takes.size) / 2.0)
}

// Who is in each open chain.
pub fn names_in_chains(coach: TestClient) -> List<List<Text>> {
  chains = coach.send(Server.coaching.open_chains())
  chains.map(chain => chain.steps.filter_map(step => step.runner?.name))
}

// The ways in which a chain can end on account of one of its runners.
pub type Ending =
  | says_no
  | is_skipped
  | changes_request
  | leaves
  | is_removed
  | is_disabled
  | is_handed_over

// For a handover, the chain's other runners have to have agreed.
pub fn end_chain(ending: Ending, name: Str, member: TestClient, coach: TestClient) -> Reply {
  own = member.send(Server.requests.mine()) else panic("not in line")
  (chain, id) = (chain_id(member), id_of(coach, name))
  reply = match ending {
    :says_no => member.post_call(Server.steps.decline(chain))
    :is_skipped => coach.post_call(Server.coaching.skip_runner(chain, id, false))
    :changes_request => member.post_call(Server.requests.change(Edit.of(own.wish, Wish {
      ..own.wish,
      needs: size(16.0),
    })))
    :leaves => member.post_call(Server.requests.withdraw(Seen.of(own.standing)))
    :is_removed => {
      entry = coach.send(Server.line.entries()).first_where(it => it.name == name) else never
      coach.post_call(Server.line.remove(Seen.of(entry.place)))
    }
    :is_disabled => coach.post_call(Server.people.set_disabled(id, true))
    :is_handed_over => {
      agree(member)
      coach.post_call(Server.coaching.confirm_handover(chain))
    }
  }

  expect reply.status() == 200
  reply
}
