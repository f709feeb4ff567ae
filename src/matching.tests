import ../share/shoes { Kind, Shoes, ShoeSize, Ticks }

fn pair(id: Str, size: ShoeSize, kind: Kind? = none) -> Pair {
  Pair { id, shoes: Shoes { size, model: "Spikes", kind } }
}

// A runner's old pair has their name as its id.
fn asking(name: Str, needs: ShoeSize, has: ShoeSize?, day: Int) -> Request {
  Request {
    runner_id: name,
    needs,
    has: has.map(size => pair(name, size)),
    since: Moment.epoch() + 24h * day,
  }
}

fn names_in_chain(requests: [Request], size: ShoeSize) -> List<Text> {
  Line(requests).best_chain(pair("spare", size)).map(i => requests[i].runner_id)
}

test "nobody is offered a pair in another size" {
  expect names_in_chain([], 20).is_empty()
  expect names_in_chain([asking("ann", 19, 18, day: 1), asking("bo", 21, 20, day: 2)], 20)
    .is_empty()
}

test "the longest chain wins, even over a runner who has waited longer" {
  requests = [
    asking("ann", 20, none, day: 1),
    asking("bo", 20, 19, day: 2),
    asking("cy", 20, 18, day: 3),
    asking("di", 18, 16, day: 4),
    asking("ed", 16, none, day: 5),
    asking("flo", 19, none, day: 6),
  ]

  expect names_in_chain(requests, 20) == ["cy", "di", "ed"]
}

test "a tie goes by the first step that differs, and not by the total wait or a later step" {
  requests = [
    asking("ann", 22, 20, day: 50),
    asking("bo", 20, 19, day: 11),
    asking("cy", 20, 18, day: 10),
    asking("di", 19, none, day: 1),
    asking("ed", 18, none, day: 99),
    asking("flo", 18, 17, day: 98),
  ]

  expect names_in_chain(requests, 22) == ["ann", "cy", "flo"]
}

test "a runner who has passed on one pair can still take another of that size" {
  requests = [
    asking("ann", 20, 18, day: 1),
    asking("bo", 20, 18, day: 2),
    Request { ..asking("cy", 18, none, day: 3), passed: ["ann"] },
  ]

  expect names_in_chain(requests, 20) == ["bo", "cy"]
}

test "a chain can run through every size, with ten runners to choose from at each" {
  var requests = List<Request>()
  for size in shoes.all_sizes {
    for day in reverse 0..10 {
      requests.push(asking("{size}/{day}", size, ShoeSize.of(size - 1), day))
    }
  }

  expect names_in_chain(requests, 32) == shoes.all_sizes.reversed().map(size => "{size}/0")
}

// ## Against a search of every chain

// With so few sizes, runners often compete.
type SmallSize = Int where 2 <= it <= 6
type SmallIndex = Int where 0 <= it < 8

data Entry {
  needs: SmallSize,
  has: SmallSize,
  day: u8,
  passes_on: SmallIndex?,
  kind: Kind?,
  ticks: Ticks?,
}

fn every_chain(requests: [Request], freed: Pair?) -> List<List<Request>> {
  var chains: List<List<Request>> = [[]]
  offered = freed else return chains
  for request in requests {
    if request.needs != offered.shoes.size or request.passed.has(offered.id) { continue }
    if Kind.all.any(
      kind => (offered.shoes.kind else kind) == kind and not request.ticks.has(kind)
    ) {
      continue
    }

    for rest in every_chain(requests, request.has) {
      var chain: List<Request> = [request]
      chain.extend(rest)
      chains.push(chain)
    }
  }

  chains
}

test "it agrees with a search of every chain" (entries: [Entry; 12], size: SmallSize, kind: Kind?) {
  var requests = List<Request>()
  for i, entry in entries {
    has: ShoeSize? = if entry.has < entry.needs { entry.has } else { none }
    var request = asking("{i}", entry.needs, has, day: Int(entry.day) * entries.size + i)
    request.has = has.map(old_size => pair("{i}", old_size, kind: entry.kind))
    if entry.ticks is some(ticks) { request.ticks = ticks }
    if entry.passes_on is some(other) { request.passed.push("{other}") }
    requests.push(request)
  }

  spare = pair("spare", size, kind: kind)
  chains = every_chain(requests, spare)
  best = chains.min_by(chain => (-chain.size, chain.map(request => request.since))) else never
  expect Line(requests).best_chain(spare).map(i => requests[i]) == best
}
