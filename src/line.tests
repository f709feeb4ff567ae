import tasks
import test_tabs { css }
import server/scenarios { TestClient, wait }
import ../share/shoes { all_ticked }
import ./account { signed_in }
import ./coaching
import ./helpers { agree, chain_id, in_line, offer, open_chain, sizes_taken }
import ./main { play }
import ./people { coach, id_of, invited, supporter }
import ./requests { Wish }
import ./steps

test "a coach reads the line and the shelf, and removes from each" with scenarios, test_tabs {
  play(() => {
    (kim, sam, cy) =
      (coach("kim"), supporter("sam"), in_line("cy", needs: 7.0, has: 6.0, kind: :jumps))
    offer(sam, 7.0)
    agree(cy)
    kim.send(Server.coaching.confirm_handover(chain_id(cy)))
    _ = in_line("zoe", needs: 9.5, ticks: [:jumps, :sprint], has: 8.5, kind: :all_round)
    wait(48h)
    _ = in_line("bo", needs: 10.0)
    offer(sam, 10.0)
    offer(sam, 4.0, "Tiny")

    tab = kim.open_tab("/line")
    expect tab.texts(css("tbody td")) == [
      "zoe",
      "9½",
      "Sprint, Jumps",
      "8½",
      "zoe's old pair",
      "All-round",
      "Mar 1, 2027",
      "Waiting",
      "",
      "bo",
      "10",
      "Sprint, Distance, Jumps, All-round",
      "None",
      "",
      "",
      "Mar 3, 2027",
      "In a chain",
      "",
    ]
    expect tab.texts(css(".list strong")) == ["Tiny", "cy's old pair"]
    expect tab.texts(css(".list .kind-tag")) == ["Not sure", "Jumps"]
    expect tab.texts(css(".list .end")) == ["Offered by sam", "Left over from a chain"]

    tab.click("Remove bo")
    tab.click(css("dialog button", text: "Remove"))
    tab.click("Remove cy's old pair")
    expect tab.is_visible("Withdraw cy's old pair (Jumps)?")
    tab.click("Withdraw")
    expect tab.count(css("tbody tr")) == 1
      and tab.texts(css(".list strong")) == ["Tiny", "Zoom Rival"]
  })
}

test "a coach can't remove a request whose chain they haven't seen, and nobody else can at all"
    with scenarios {
  play(() => {
    (ann, kim) = (in_line("ann", needs: 9.0), coach("kim"))
    removing = Server.line.remove(Seen.of(kim.send(Server.line.entries())[0].place))
    expect in_line("bo", needs: 9.0).send(removing) fails e and e.kind is :forbidden
    expect ann.send(Server.line.entries()) fails e and e.kind is :forbidden
    offer(kim, 9.0)
    expect kim.send(removing) fails e and e.code == "changed_elsewhere"
  })
}

test "someone who stops being a runner doesn't hold up a chain" with scenarios {
  play(() => {
    (ann, _) = (in_line("ann", needs: 10.0, has: 9.0), in_line("bo", needs: 9.0))
    (cy, kim) = (in_line("cy", needs: 9.0), coach("kim"))
    offer(kim, 10.0)
    bo_id = id_of(kim, "bo")
    kim.send(Server.people.set_role(bo_id, :runner))
    expect open_chain(cy) is none

    kim.send(
      each(Server.people.set_disabled(bo_id, true), Server.people.set_role(bo_id, :supporter))
    )
    expect sizes_taken(cy) == [10.0, 9.0] and chain_id(cy) == chain_id(ann)
    expect kim.send(Server.line.entries()).map(entry => entry.name) == ["ann", "cy"]
  })
}

test "a disabled donor's pairs are withdrawn" with scenarios {
  play(() => {
    (ann, sam, kim) = (in_line("ann", needs: 10.0), supporter("sam"), coach("kim"))
    for size in [10.0, 10.0, 5.0] { offer(sam, size) }
    offer(kim, 6.0, "Kim's")
    kim.send(Server.people.set_disabled(id_of(kim, "sam"), true))
    expect open_chain(ann) is none
    expect kim.send(Server.line.shelf()).map(pair => pair.shoes.model) == ["Kim's"]
  })
}

test "a runner whose request races with a change to their account isn't left in line"
    with scenarios {
  play(() => {
    ((ann, id), admin) = (invited("ann"), signed_in("admin"))
    change = each(
      Server.people.set_disabled(id, true),
      Server.people.set_role(id, :supporter),
      Server.people.set_role(id, :coach),
    )

    simulate(only: [], () => {
      replies = tasks.map_index(2, i => match i {
        0 => ann.post_call(Server.requests.ask(Wish {
          needs: 18,
          ticks: all_ticked,
          outgrown: none,
        }))
        else => admin.post_call(change)
      })

      expect replies[1].status() == 200
      expect admin.send(Server.line.entries()).is_empty()
    })
  })
}

test "a request that's still arriving when its runner is made a coach is refused" with scenarios {
  play(() => {
    ((ann, id), admin) = (invited("ann"), signed_in("admin"))
    replies = tasks.map_index(2, i => match i {
      0 => ann.with_slow_body(2s)
        .post_call(Server.requests.ask(Wish { needs: 18, ticks: all_ticked, outgrown: none }))
      else => {
        wait(1s)
        admin.post_call(Server.people.set_role(id, :coach))
      }
    })

    expect replies.map(reply => reply.status()) == [403, 200]
    expect admin.send(Server.line.entries()).is_empty()
  })
}

// ## A shelved pair's kind

fn see_kinds(staff: TestClient) -> List<Seen<PairKind>> {
  shelved = staff.send(Server.line.shelf())
  shelved.map(it => Seen.of(PairKind { pair_id: it.placement.pair_id, kind: it.shoes.kind }))
}

test "a corrected pair keeps its turn, and only a coach who has seen it on the shelf can correct it"
    with scenarios {
  play(() => {
    (sam, kim, lee) = (supporter("sam"), coach("kim"), coach("lee"))
    offer(sam, 10.0, "First")
    wait(1s)
    offer(sam, 10.0, "Second", kind: :sprint)
    wait(1s)
    earlier = see_kinds(lee)
    kim.send(Server.line.set_kind(earlier[0], :sprint))
    expect lee.send(Server.line.set_kind(earlier[0], :jumps)) fails e
      and e.code == "changed_elsewhere"

    later = see_kinds(kim)
    ann = in_line("ann", needs: 10.0, ticks: [:sprint])
    expect open_chain(ann)?.steps[0].takes.shoes?.model == "First"
    expect kim.send(Server.line.set_kind(later[0], :jumps)) fails e
      and e.message == "That pair is in a chain, so its kind can't be changed."
    expect sam.send(Server.line.set_kind(later[1], :jumps)) fails e and e.kind is :forbidden
  })
}

test "a corrected pair keeps its no and starts a chain, and the history has its old kind"
    with scenarios, test_tabs {
  play(() => {
    ann = in_line("ann", needs: 10.0, ticks: [:sprint, :distance])
    (bo, sam) = (in_line("bo", needs: 10.0, ticks: [:jumps]), supporter("sam"))
    offer(sam, 10.0, kind: :sprint)
    ann.send(Server.steps.decline(chain_id(ann)))

    tab = coach("kim").open_tab("/line")
    for kind in ["Distance", "Not sure", "Jumps"] {
      expect open_chain(ann) is none and open_chain(bo) is none
      tab.click("Set kind of Zoom Rival")
      tab.click(css("[role=menuitemradio]", text: kind))
      if kind != "Jumps" { expect tab.texts(css(".list .kind-tag")) == [kind] }
    }

    expect sizes_taken(bo) == [10.0] and tab.is_visible("The shelf is empty.")
    expect sam.open_tab("/").texts(css(".pair .kind-tag")) == ["Jumps"]
    tab.visit("/history")
    expect tab.texts(css(".past summary .kind-tag")) == ["Sprint"]
  })
}

test "of two coaches who correct a pair at once, one is refused" with scenarios {
  play(() => {
    (coaches, ann) = (["kim", "lee"].map(coach), in_line("ann", needs: 10.0, ticks: [:sprint]))
    offer(supporter("sam"), 10.0)
    (seen, kinds) = (see_kinds(coaches[0]), [Kind.sprint, Kind.jumps])
    simulate(only: [], () => {
      replies =
        tasks.map_index(2, i => coaches[i].post_call(Server.line.set_kind(seen[0], kinds[i])))
      expect replies.count(reply => reply.status() == 200) == 1
      expect (open_chain(ann) is not none) == (replies[0].status() == 200)
    })
  })
}
