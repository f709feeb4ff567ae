// The search's claims are about positions in its line. These restate them for any list of requests.
part of matching

pub proof fn best_beats(requests: [Request], pair: Pair, best: [Int], rival: [Request]) {
  require requests.size <= Size.max_items() and is_best(requests, pair, best)
  require every request in rival { requests.has(request) }
  require every i in 0..rival.size {
    accepts(rival[i], if i == 0 { some(pair) } else { rival[i - 1].has })
  }

  claim rival.size <= best.size
  claim if rival.size == best.size {
    every i in 0..best.size {
      if every j in 0..i { requests.get(best[j]) == rival[j] } {
        requests.get(best[i]) is some(ours) and ours.since <= rival[i].since
      }
    }
  }

  spec other = range_list(0, rival.size).map(i => position_of(requests, rival[i], best.get(i)))
  steps_make_a_chain(requests, pair, other)
  prove every i in 0..best.size {
    if rival.size == best.size and every j in 0..i { requests.get(best[j]) == rival[j] } {
      requests.get(best[i]) is some(ours) and ours.since <= rival[i].since
    }
  } by {
    first_difference_is_fair(requests, best, other, i)
  }
}

// A request could be listed twice, so this tries `preferred` first.
spec fn position_of(requests: [Request], request: Request, preferred: Int?) -> Int {
  claim if requests.has(request) { requests.get(result) == request }

  if preferred is some(at) and requests.get(at) == request {
    at
  } else {
    requests.find(request) else 0
  }
}

proof fn steps_make_a_chain(requests: [Request], pair: Pair?, chain: [Int]) {
  require every i in 0..chain.size { 0 <= chain[i] < requests.size }
  require every i in 0..chain.size {
    accepts(requests[chain[i]], if i == 0 { pair } else { requests[chain[i - 1]].has })
  }

  decreases chain.size
  claim is_chain(requests, pair, chain)

  if chain.size > 0 {
    steps_make_a_chain(requests, requests[chain[0]].has, chain[1..])
  }
}

proof fn first_difference_is_fair(requests: [Request], chain: [Int], other: [Int], at: Int) {
  require 0 <= at < chain.size == other.size and is_fairer(requests, chain, other)
  require every j in 0..at { chain[j] == other[j] }
  decreases at
  claim chain[at] == other[at]
    or (requests.get(chain[at]) is some(ours)
      and requests.get(other[at]) is some(theirs)
      and ours.since <= theirs.since)

  if at > 0 {
    first_difference_is_fair(requests, chain[1..], other[1..], at - 1)
  }
}
