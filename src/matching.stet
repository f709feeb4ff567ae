// Finds the chain that a spare pair should start.
//
// Each runner frees a smaller pair than they take, so a chain never comes back to a size. The best
// way to go on after a runner therefore doesn't depend on who came before them, and it's worked out
// once for each runner, from the smallest size up.
part proofs/matching

import ../share/shoes { suits }
import ./records { Pair, Request, Step }

// The runners who are free to join a chain. Here a chain is a list of positions in `requests`.
pub type Line {
  pub readonly requests: List<Request>,
  onward: List<List<Int>>,  // For each runner, the best chain that their old pair could start.
}
  claim @onward.size == @requests.size
  claim every i in 0..@requests.size { is_best(@requests, @requests[i].has, @onward[i]) }

pub fn Line.new(take requests: List<Request>) -> Line {
  claim result.requests == requests

  var onward = List.filled(requests.size, List<Int>())
  for size in 0..=shoes.largest_size {
    // Whoever could take a runner's old pair needs a smaller size, and so is done before them.
    invariant every j in 0..requests.size {
      if requests[j].needs < size { is_best(requests, requests[j].has, onward[j]) }
    }

    for i, request in requests {
      invariant every j in 0..requests.size {
        if requests[j].needs < size or (requests[j].needs == size and j < i) {
          is_best(requests, requests[j].has, onward[j])
        }
      }

      if request.needs == size { onward[i] = best_from(requests, onward, request.has) }
    }
  }

  Line { requests, onward }
}

// The chain is empty if nobody can take the pair.
pub fn Line.best_chain(self, spare: Pair) -> List<Int> {
  claim is_best(@requests, spare, result)

  best_from(@requests, @onward, spare)
}

// The same chain, as what each runner takes and gives.
pub fn Line.best_steps(self, spare: Pair) -> List<Step> {
  spec best = @best_chain(spare)
  claim is_best(@requests, spare, best) and result.size == best.size
  claim every i in 0..result.size {
    @requests.get(best[i]) is some(request) and result[i].answers(request)
  }

  // Whatever "best" means, nobody may be promised a pair that isn't freed, or be served twice.
  claim every i in 0..result.size {
    result[i].takes == if i == 0 { some(spare) } else { result[i - 1].gives }
  }

  claim every step in result {
    any request in @requests {
      step.answers(request) and not request.passed.has(step.takes.id)
    }
  }

  claim every i in 1..result.size { result[i].needs < result[i - 1].needs }
  claim never panics

  var steps = List<Step>(), freed: Pair? = spare
  chain = @best_chain(spare)
  for done, position in chain {
    invariant is_chain(@requests, freed, chain[done..])
    invariant steps.size == done
      and freed == if done == 0 { some(spare) } else { steps[done - 1].gives }

    Request { runner_id, needs, has, .. } = @requests[position]
    takes = freed else panic("only a chain's last runner can have no pair")
    steps.push(Step { runner_id, needs, takes, gives: has })
    freed = has
  }

  steps
}

fn best_from(requests: [Request], onward: [List<Int>], freed: Pair?) -> List<Int> {
  proved require onward.size == requests.size
  proved require every i in 0..requests.size {
    if accepts(requests[i], freed) { is_best(requests, requests[i].has, onward[i]) }
  }

  claim is_best(requests, freed, result)

  pair = freed else return []
  first = best_taker(requests, onward, pair) else return []
  var chain: List<Int> = [first]
  chain.extend(onward[first])
  chain
}

// Of the runners who can take the pair, this finds the one with the longest chain after them, and
// then the longest wait.
fn best_taker(requests: [Request], onward: [List<Int>], pair: Pair) -> Size? {
  proved require onward.size == requests.size
  claim is_best_taker(requests, onward, pair, result, among: requests.size)

  var best: Size? = none
  for i, request in requests {
    // `best` is the answer for the runners so far.
    invariant is_best_taker(requests, onward, pair, best, among: i)

    if request.needs != pair.shoes.size or request.passed.has(pair.id) { continue }
    if not suits(pair.shoes.kind, request.ticks) { continue }
    is_better = match best {
      none => true
      some(rival) if onward[i].size == onward[rival].size => request.since < requests[rival].since
      some(rival) => onward[i].size > onward[rival].size
    }

    if is_better { best = i }
  }

  best
}

// Whether `best` is the right answer for the first `among` runners.
spec fn is_best_taker(
  requests: [Request],
  onward: [List<Int>],
  pair: Pair,
  best: Size?,
  among: Int,
) -> Bool {
  require 0 <= among <= requests.size == onward.size

  chosen = best else return every i in 0..among { not accepts(requests[i], pair) }
  chosen < among and accepts(requests[chosen], pair) and every i in 0..among {
    if accepts(requests[i], pair) {
      onward[i].size < onward[chosen].size
        or (onward[i].size == onward[chosen].size and requests[chosen].since <= requests[i].since)
    }
  }
}

// ## What "best" means
// These are the brief's words, for the claims above. They never run.

pub spec fn is_best(requests: [Request], pair: Pair?, chain: [Int]) -> Bool {
  is_chain(requests, pair, chain) and every other: [Int] {
    if is_chain(requests, pair, other) {
      other.size < chain.size or (other.size == chain.size and is_fairer(requests, chain, other))
    }
  }
}

// The first runner takes `pair`, and each of the rest takes the one that was freed before them.
spec fn is_chain(requests: [Request], pair: Pair?, chain: [Int]) -> Bool {
  decreases chain.size

  first = chain.first() else return true
  0 <= first < requests.size
    and accepts(requests[first], pair)
    and is_chain(requests, requests[first].has, chain[1..])
}

pub spec fn accepts(request: Request, pair: Pair?) -> Bool {
  pair is some(offered)
    and offered.shoes.size == request.needs
    and suits(offered.shoes.kind, request.ticks)
    and not request.passed.has(offered.id)
}

// At the first step where they differ, the runner in `chain` has waited at least as long.
spec fn is_fairer(requests: [Request], chain: [Int], other: [Int]) -> Bool {
  decreases chain.size

  if chain.is_empty() or other.is_empty() { return true }
  if chain[0] == other[0] { return is_fairer(requests, chain[1..], other[1..]) }
  requests.get(chain[0]) is some(ours)
    and requests.get(other[0]) is some(theirs)
    and ours.since <= theirs.since
}
