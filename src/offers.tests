import tasks
import test_tabs { css }
import server/scenarios { TestClient, anonymous, becomes_true, kill, start, wait }
import ./account { joined }
import ./coaching
import ./helpers {
  agree, chain_id, in_line, mixed_line, names_in_chains, offer, open_chain, sizes_taken, spikes,
}
import ./line
import ./main { play }
import ./people { coach, supporter }
import ./requests
import ./steps

test "an offer starts the longest chain, which can end with someone who has no pair"
    with scenarios {
  play(() => {
    ann = in_line("ann", needs: 10.0)
    (bo, cy) = (in_line("bo", needs: 10.0, has: 9.0), in_line("cy", needs: 9.0, has: 8.5))
    (di, ed) = (in_line("di", needs: 8.5), in_line("ed", needs: 8.5))
    offer(supporter("sam"), 10.0)
    for member in [bo, cy, di] { expect sizes_taken(member) == [10.0, 9.0, 8.5] }
    expect open_chain(ann) is none and open_chain(ed) is none
  })
}

test "each runner takes a kind that they've ticked, and a left-over pair keeps its kind"
    with scenarios {
  play(() => {
    ((ann, _, _, _), sam, kim) = (mixed_line(), supporter("sam"), coach("kim"))
    offer(sam, 10.0, kind: :distance)
    expect names_in_chains(kim) == [["bo", "cy", "di"]]
    offer(sam, 10.0, kind: :all_round)
    expect open_chain(ann) is none
    offer(sam, 10.0, kind: :sprint)
    expect names_in_chains(kim) == [["bo", "cy", "di"], ["ann"]]

    agree(ann)
    kim.send(Server.coaching.confirm_handover(chain_id(ann)))
    expect kim.send(Server.line.shelf()).map(it => it.shoes) == [
      spikes(9.0, "ann's old pair", kind: :sprint),
      spikes(10.0, "Zoom Rival", kind: :all_round),
    ]
  })
}

test "a second pair goes to runners who aren't in a chain yet" with scenarios {
  play(() => {
    (ann, bo) = (in_line("ann", needs: 10.0, has: 9.0), in_line("bo", needs: 10.0, has: 9.0))
    (cy, sam) = (in_line("cy", needs: 9.0), supporter("sam"))
    for _ in 0..3 { offer(sam, 10.0) }
    expect sizes_taken(ann) == [10.0, 9.0] and open_chain(cy)?.id == open_chain(ann)?.id
    expect sizes_taken(bo) == [10.0]
    expect sam.send(Server.offers.mine()).map(it => it.chain?.steps.size) == [none, 1, 2]
  })
}

test "pairs that nobody needs wait on the shelf, and the oldest goes first" with scenarios {
  play(() => {
    sam = supporter("sam")
    offer(sam, 7.0, "First")
    wait(1h)
    offer(sam, 7.0, "Second")
    chain = open_chain(in_line("ann", needs: 7.0)) else never
    expect chain.steps[0].takes.shoes == spikes(7.0, "First")
  })
}

test "a runner's own spare pair waits for someone else, even if they reconsider or rejoin"
    with scenarios {
  play(() => {
    ann = in_line("ann", needs: 10.0)
    offer(ann, 10.0)
    expect open_chain(ann) is none
    ann.send(Server.steps.reconsider())
    expect open_chain(ann) is none

    own = ann.send(Server.requests.mine()) else never
    ann.send(Server.requests.withdraw(Seen.of(own.standing)))
    ann.send(Server.requests.ask(own.wish))
    expect ann.send(Server.offers.mine()).map(it => it.chain) == [none]
    expect sizes_taken(in_line("bo", needs: 10.0)) == [10.0] and open_chain(ann) is none
  })
}

test "its donor can still come later in a pair's chain" with scenarios {
  play(() => {
    (ann, bo) = (in_line("ann", needs: 9.0, has: 8.0), in_line("bo", needs: 10.0, has: 9.0))
    offer(ann, 10.0)
    expect sizes_taken(ann) == [10.0, 9.0] and open_chain(bo)?.id == open_chain(ann)?.id
  })
}

test "a runner sees their own two pairs, a donor sees theirs, and neither sees another's name"
    with scenarios {
  play(() => {
    _ = in_line("ann", needs: 10.0, has: 9.0)
    bo = in_line("bo", needs: 9.0, has: 8.0)
    (_, sam) = (in_line("cy", needs: 8.0, has: 7.0), supporter("sam"))
    offer(sam, 10.0)

    for_bo = (open_chain(bo) else never).steps
    expect for_bo.map(step => step.runner?.name) == [none, "bo", none]
    expect for_bo.map(step => step.takes.shoes?.model) == [none, "ann's old pair", "bo's old pair"]
    expect for_bo[2].gives?.shoes is none

    for_sam = (sam.send(Server.offers.mine())[0].chain else never).steps
    expect for_sam.all(step => step.runner is none and step.gives?.shoes is none)
    expect for_sam.map(step => step.takes.shoes?.model) == ["Zoom Rival", none, none]
  })
}

test "only someone who has been let in can offer a pair" with scenarios {
  play(() => {
    expect offer(joined("mal"), 9.0) fails e and e.message == "A coach hasn't let you in yet."
    expect offer(anonymous(), 9.0) fails e and e.kind is :signed_out
  })
}

test "only its donor or a coach can withdraw a pair, and not from a screen that's behind"
    with scenarios {
  play(() => {
    sam = supporter("sam")
    offer(sam, 10.0)
    pair_id = copy sam.send(Server.offers.mine())[0].placement.pair_id
    from_shelf = Server.offers.withdraw(Seen.of(Placement { pair_id, chain_id: none }))
    ann = in_line("ann", needs: 10.0)
    expect ann.send(from_shelf) fails e and e.kind is :not_found
    expect sam.send(from_shelf) fails e and e.code == "changed_elsewhere"

    coach("kim")
      .send(Server.offers.withdraw(Seen.of(Placement { pair_id, chain_id: open_chain(ann)?.id })))
    expect open_chain(ann) is none
    expect sam.send(from_shelf) fails e and e.message == "That pair is no longer on offer."
  })
}

test "three pairs that are offered at once start just one chain for the same runners"
    with scenarios {
  play(() => {
    (ann, _) = (in_line("ann", needs: 10.0, has: 9.0), in_line("bo", needs: 9.0))
    donors = ["sam", "sue", "sy"].map(supporter)
    simulate(only: [], () => {
      _ = tasks.map_index(donors.size, i => offer(donors[i], 10.0))
      expect donors.count(donor => donor.send(Server.offers.mine())[0].chain is not none) == 1
      expect sizes_taken(ann) == [10.0, 9.0]
    })
  })
}

test "an offer that's sent again after a restart is saved once, and its chain is kept"
    with scenarios {
  play(() => {
    ann = in_line("ann", needs: 10.0)
    same_call = supporter("sam").with_header("idempotency-key", "first-offer")
    offer(same_call, 10.0)
    agree(ann)
    before = open_chain(ann)
    kill()
    start([])
    offer(same_call, 10.0)
    expect open_chain(ann) == before
    expect same_call.without_header("idempotency-key").send(Server.offers.mine()).size == 1
  })
}

// ## Through the page

test "a supporter offers a pair, and watches its chain appear" with scenarios, test_tabs {
  play(() => {
    _ = in_line("ann", needs: 9.5, has: 8.0)
    tab = supporter("sam").open_tab("/")
    tab.type("Size", "10")
    tab.type("Make or model", "Zoom Rival")
    kind = each("Distance", "Not sure")
    tab.type("Kind", kind)
    tab.click("Offer this pair")
    expect tab.texts(css(".kind-tag")) == [kind]
    expect tab.has_text(css("article"), "Nobody can take it yet.")
      and tab.value("Make or model") == ""

    _ = in_line("bo", needs: 10.0, has: 9.5)
    expect becomes_true(15s, () => tab.is_visible("It has started a chain of 2 runners."))
    expect tab.texts(css(".who")) == ["A runner", "A runner"]
    expect tab.texts(css(".leg")) == ["takes 10 {kind} and passes on 9½", "takes 9½ and shelves 8"]
  })
}

test "a chain shows the kinds of the pairs that its reader handles, and a coach sees them all"
    with scenarios, test_tabs {
  play(() => {
    ((_, _, _, di), sam) = (mixed_line(), supporter("sam"))
    offer(sam, 10.0, kind: :distance)
    (for_di, for_sam) = (di.open_tab("/"), sam.open_tab("/"))
    expect for_di.texts(css(".baton")) == ["10", "9", "9", "8 Jumps", "8 Jumps"]
    expect for_di.texts(css(".who")) == ["A runner", "A runner", "You"]
    expect for_sam.texts(css(".baton")) == ["10 Distance", "9", "9", "8", "8"]
    expect for_sam.texts(css(".who")) == ["A runner", "A runner", "A runner"]

    for_kim = coach("kim").open_tab("/")
    expect for_kim.texts(css(".baton"))
      == ["10 Distance", "9 Distance", "9 Distance", "8 Jumps", "8 Jumps"]
  })
}

fn forecast_for(donor: TestClient, written_size: Str, kind: Str = "Not sure") -> List<Text> {
  tab = donor.open_tab("/give")
  tab.type("Size", written_size)
  tab.type("Kind", kind)
  tab.texts(css("form [role=status].primary"))
}

test "a runner's own pair starts the best chain that begins with someone else, as forecast"
    with scenarios, test_tabs {
  play(() => {
    (ann, bo) = (in_line("ann", needs: 10.0, has: 9.0), in_line("bo", needs: 10.0))
    (cy, sam) = (in_line("cy", needs: 9.0), supporter("sam"))
    expect forecast_for(sam, "10") == ["That would start a chain of 2 runners."]
    expect forecast_for(ann, "10") == ["That would start a chain of 1 runner."]
    expect ann.open_tab("/give").texts(css(".bar"))
      == ["2 runners", "1 runner"].flat_map(bar => List.filled(4, Text(bar)))

    offer(ann, 10.0)
    expect sizes_taken(bo) == [10.0] and open_chain(ann) is none
    offer(sam, 10.0)
    expect sizes_taken(ann) == [10.0, 9.0] and open_chain(cy)?.id == open_chain(ann)?.id
  })
}

test "a forecast leaves its donor out of the first step, and of no other"
    with scenarios, test_tabs {
  play(() => {
    ann = in_line("ann", needs: 10.0)
    expect forecast_for(ann, "10")
      == ["Nobody else needs that size today, so it would wait on the shelf."]
    _ = in_line("bo", needs: 11.0, has: 10.0)
    expect forecast_for(ann, "11") == ["That would start a chain of 2 runners."]
  })
}

test "a forecast goes by kind, and says when that's why a pair would wait"
    with scenarios, test_tabs {
  play(() => {
    ((_, bo, cy, _), sam) = (mixed_line(), supporter("sam"))
    would_wait = "It would wait on the shelf because of its kind. In that size we need"
    expect forecast_for(sam, "10", kind: "Distance") == ["That would start a chain of 3 runners."]
    for kind in ["Jumps", "Not sure"] {
      expect forecast_for(sam, "10", kind: kind) == ["{would_wait} Sprint or Distance."]
    }

    expect forecast_for(bo, "10", kind: "Distance") == ["{would_wait} Sprint."]
    expect forecast_for(cy, "9", kind: "Jumps")
      == ["Nobody else needs that size today, so it would wait on the shelf."]
  })
}

test "a pair of unknown kind needs one runner with all four ticks" with scenarios, test_tabs {
  play(() => {
    (_, sam) = (mixed_line(), supporter("sam"))
    _ = in_line("ed", needs: 10.0, ticks: [:jumps, :all_round])
    expect forecast_for(sam, "10")[0].starts_with("It would wait on the shelf because of its kind.")
    _ = in_line("flo", needs: 10.0)
    expect forecast_for(sam, "10") == ["That would start a chain of 1 runner."]
  })
}

test "when a donor takes a pair back, its runners move to another" with scenarios, test_tabs {
  play(() => {
    (ann, sam) = (in_line("ann", needs: 10.0), supporter("sam"))
    offer(sam, 10.0, "First")
    offer(sam, 10.0, "Second")
    tab = sam.open_tab("/give")
    tab.click("Take back First")
    expect tab.is_visible("That calls off the chain that it has started.")
    tab.click("Withdraw")
    expect tab.texts(css(".pair strong")) == ["Second"]
    expect open_chain(ann)?.steps[0].takes.shoes?.model == "Second"
  })
}
