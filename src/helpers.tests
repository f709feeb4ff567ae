// What the scenes share. Sizes here are as people write them, such as 8.5.
import server/scenarios { TestClient, wait }
import ../share/shoes { Model, Shoes, ShoeSize }
import ./offers
import ./people { runner }
import ./requests { Wish }
import ./shown { ShownChain }
import ./steps

pub fn size(written: F64) -> ShoeSize {
  ShoeSize((written * 2.0).to_int() else panic("not a size"))
}

pub fn spikes(written_size: F64, model: Str) -> Shoes {
  Shoes { size: size(written_size), model: Model(model) }
}

// Adds a runner, who gets in line after everyone who is there already.
pub fn in_line(name: Str, needs: F64, has: F64? = none) -> TestClient {
  client = runner(name)
  outgrown = has.map(old_size => spikes(old_size, "{name}'s old pair"))
  client.send(Server.requests.ask(Wish { needs: size(needs), outgrown }))
  wait(1s)
  client
}

pub fn offer(donor: TestClient, written_size: F64, model: Str = "Zoom Rival") {
  donor.send(Server.offers.offer(spikes(written_size, model)))
}

pub fn open_chain(client: TestClient) -> ShownChain? { client.send(Server.requests.mine())?.chain }

pub fn chain_id(client: TestClient) -> Text { open_chain(client)?.id else panic("not in a chain") }

pub fn agree(client: TestClient) { client.send(Server.steps.agree(chain_id(client))) }

// The size that each runner takes, in the client's open chain.
pub fn sizes_taken(client: TestClient) -> List<F64> {
  chain = open_chain(client) else return []
  chain.steps.map(step => F64(step.takes.size) / 2.0)
}
