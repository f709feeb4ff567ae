import tasks
import test_tabs { css, in_row }
import server/scenarios { TestClient, becomes_true, wait }
import ./helpers { agree, chain_id, in_line, offer, open_chain, sizes_taken }
import ./main { play }
import ./people { coach, id_of, supporter }
import ./requests
import ./steps
import ./offers

// Sam's size 10 has started a chain of Ann and then Bo, whose size 8 would be left over.
data Team { ann: TestClient, bo: TestClient, sam: TestClient, kim: TestClient, chain: Text }

fn team() -> Team {
  (ann, bo) =
    (in_line("ann", needs: 10.0, has: 9.0, kind: :sprint), in_line("bo", needs: 9.0, has: 8.0))
  sam = supporter("sam")
  offer(sam, 10.0)
  Team { ann, bo, sam, kim: coach("kim"), chain: chain_id(ann) }
}

fn is_in_line(runner: TestClient) -> Bool { runner.send(Server.requests.mine()) is not none }

test "a handover needs everyone's yes and a coach, and then meets every request" with scenarios {
  play(() => {
    Team { ann, bo, sam, kim, chain } = team()
    confirming = Server.coaching.confirm_handover(chain)
    agree(ann)
    expect kim.send(confirming) fails e and e.message == "Not everyone has agreed yet."
    agree(bo)
    for other in [copy ann, copy sam] {
      expect other.send(confirming) fails e and e.kind is :forbidden
    }

    expect is_in_line(ann) and is_in_line(bo)

    kim.send(confirming)
    expect not is_in_line(ann) and not is_in_line(bo) and sam.send(Server.offers.mine()).is_empty()
    expect kim.send(confirming) fails e and e.message == "That chain has already been handed over."
    expect bo.send(Server.steps.decline(chain)) fails e
      and e.message == "That chain has already been handed over."
  })
}

test "the pair that's left over starts the next chain" with scenarios {
  play(() => {
    Team { ann, bo, kim, chain, .. } = team()
    cy = in_line("cy", needs: 8.0)
    expect open_chain(cy) is none
    for member in [ann, bo] { agree(member) }
    kim.send(Server.coaching.confirm_handover(chain))
    expect open_chain(cy)?.steps[0].takes.shoes?.model == "bo's old pair"
  })
}

test "a coach goes on without a runner who doesn't answer, but not one who just has"
    with scenarios {
  play(() => {
    Team { ann, bo, kim, chain, .. } = team()
    (skip_ann, skip_bo) = (
      Server.coaching.skip_runner(chain, id_of(kim, "ann"), false),
      Server.coaching.skip_runner(chain, id_of(kim, "bo"), false),
    )
    agree(ann)
    expect ann.send(skip_bo) fails e and e.kind is :forbidden
    expect kim.send(skip_ann) fails e and e.message == "They've just agreed, so there's no need."
    expect kim.send(Server.coaching.skip_runner(chain, id_of(kim, "sam"), false)) fails e
      and e.message == "That runner isn't in this chain."
    kim.send(skip_bo)
    expect sizes_taken(ann) == [10.0] and is_in_line(bo)
  })
}

test "the chain that goes on without a runner doesn't reach them by another pair" with scenarios {
  play(() => {
    Team { ann, bo, kim, chain, .. } = team()
    cy = in_line("cy", needs: 10.0, has: 9.0)
    kim.send(Server.coaching.skip_runner(chain, id_of(kim, "bo"), false))
    expect open_chain(bo) is none
    expect sizes_taken(ann) == [10.0] and open_chain(cy) is none
  })
}

test "a skipped runner can join another pair's chain, or the same one's once they reconsider"
    with scenarios {
  play(() => {
    Team { ann, bo, sam, kim, chain } = team()
    cy = in_line("cy", needs: 10.0, has: 9.0)
    kim.send(Server.coaching.skip_runner(chain, id_of(kim, "bo"), false))
    if each(true, false) {
      offer(sam, 10.0)
    } else {
      bo.send(Server.steps.reconsider())
      ann.send(Server.steps.decline(chain_id(ann)))
    }

    expect sizes_taken(cy) == [10.0, 9.0] and chain_id(bo) == chain_id(cy)
  })
}

test "if a runner backs out as two coaches confirm, just one of them succeeds" with scenarios {
  play(() => {
    Team { ann, bo, kim, chain, .. } = team()
    lee = coach("lee")
    for member in [copy ann, copy bo] { agree(member) }
    simulate(only: [], () => {
      replies = tasks.map_index(3, i => match i {
        0 => kim.post_call(Server.coaching.confirm_handover(chain))
        1 => bo.post_call(Server.steps.decline(chain))
        else => lee.post_call(Server.coaching.confirm_handover(chain))
      })

      expect replies.count(reply => reply.status() == 200) == 1
      has_backed_out = replies[1].status() == 200
      expect is_in_line(ann) == has_backed_out and is_in_line(bo) == has_backed_out
    })
  })
}

test "a handover happens whole or not at all, even if the server crashes or its disk fails"
    with scenarios {
  play(() => {
    Team { ann, bo, sam, kim, chain } = team()
    for member in [copy ann, copy bo] { agree(member) }
    same_call = kim.with_header("idempotency-key", "handover")
    _ = simulate(() => same_call.post_call(Server.coaching.confirm_handover(chain)))
    is_waiting = is_in_line(ann)
    expect is_in_line(bo) == is_waiting and sam.send(Server.offers.mine()).is_empty() != is_waiting

    same_call.send(Server.coaching.confirm_handover(chain))
    expect not is_in_line(ann) and not is_in_line(bo)
  })
}

// ## Through the page

test "a coach sees who has agreed, with the chains that are ready first" with scenarios, test_tabs {
  play(() => {
    Team { bo, sam, kim, .. } = team()
    agree(bo)
    cy = in_line("cy", needs: 7.0)
    offer(sam, 7.0, "Newer")
    tab = kim.open_tab("/")
    expect tab.texts(css(".who")) == ["ann", "bo", "cy"]
    expect tab.texts(css("article .status")) == ["1 of 2 agreed", "0 of 1 agreed"]
    expect not tab.is_visible("Hand over")

    agree(cy)
    expect becomes_true(15s, () => tab.texts(css(".who")) == ["cy", "ann", "bo"])
    tab.click(in_row("Zoom Rival", "Go on without…"))
    expect tab.texts(css("[role=menuitem]")) == ["ann", "bo (agreed)"]
    tab.click(css("[role=menuitem]", text: "ann"))
    tab.click("Go on")
    expect tab.texts(css(".who")) == ["cy"]
  })
}

test "a coach ticks off each pair and confirms, once, whatever the network does"
    with scenarios, test_tabs {
  play(() => {
    Team { ann, bo, kim, .. } = team()
    for member in [copy ann, copy bo] { agree(member) }
    tab = kim.open_tab("/")
    tab.click("Hand over")
    routes: List<Text> = ["sam → ann", "ann → bo", "bo → The shelf"]
    expect tab.texts(css(".transfer strong")) == routes
    expect tab.texts(css(".transfer small")) == [
      "Size 10, Zoom Rival (Not sure)",
      "Size 9, ann's old pair (Sprint)",
      "Size 8, bo's old pair (Not sure)",
    ]
    for route in routes {
      expect tab.is_disabled("Confirm handover")
      tab.click(css(".transfer", showing: route))
    }

    tab.set_network(each(:ok, :lost_request(1), :lost_reply(1), :repeat(5s)))
    tab.click("Confirm handover")
    expect becomes_true(45s, () => tab.is_visible("2 runners have spikes that fit."))
    wait(10s)
    expect tab.is_visible("No chains are open") and not is_in_line(ann) and not is_in_line(bo)
  })
}

test "a coach plans a handover, but not for the past, and its people see when"
    with scenarios, test_tabs {
  play(() => {
    Team { bo, sam, kim, chain, .. } = team()
    tab = kim.open_tab("/")
    tab.click("Set a time")
    tab.type("When", "2027-02-28T15:30")
    tab.type("Where", "The shed")
    tab.click("Save")
    expect tab.is_visible("That time has already passed.")
    tab.type("When", "2027-03-04T15:30")
    tab.click("Save")
    for member in [copy bo, sam] {
      expect member.open_tab("/").texts(css(".meeting > span:not(.badge)"))
        == ["Handover on Thursday, Mar 4, 2027, 3:30 PM · The shed"]
    }

    other: Meeting? = Meeting { at: Clock.now() + 1h, place: "The gym" }
    from_old_screen = Server.coaching.set_meeting(chain, Edit.of(none, other))
    expect bo.send(from_old_screen) fails e and e.kind is :forbidden
    expect kim.send(from_old_screen) fails e and e.code == "changed_elsewhere"
  })
}

test "a chain can still be handed over after its time has passed" with scenarios, test_tabs {
  play(() => {
    Team { ann, bo, kim, chain, .. } = team()
    meeting: Meeting? = Meeting { at: Clock.now() + 1h, place: "The gym" }
    _ = kim.send(Server.coaching.set_meeting(chain, Edit.of(none, meeting)))
    wait(49h)
    expect kim.open_tab("/").texts(css(".meeting .badge")) == ["2 days ago"]
    for member in [copy ann, bo] { agree(member) }
    kim.send(Server.coaching.confirm_handover(chain))
    expect not is_in_line(ann)
  })
}

test "a coach deals with a runner, and then a donor, who doesn't turn up"
    with scenarios, test_tabs {
  play(() => {
    Team { ann, bo, sam, kim, .. } = team()
    for member in [copy ann, copy bo] { agree(member) }
    tab = kim.open_tab("/")
    tab.click("Go on without…")
    tab.click("bo (agreed)")
    tab.click("Go on")
    expect tab.texts(css(".who")) == ["ann"]

    tab.click("Withdraw pair Zoom Rival")
    tab.click("Withdraw")
    expect tab.is_visible("No chains are open") and sam.send(Server.offers.mine()).is_empty()
    expect is_in_line(ann) and is_in_line(bo)
  })
}
