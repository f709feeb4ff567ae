import calls { Seen }
import test_tabs { css }
import server/scenarios { TestClient, wait }
import ../share/shoes { all_ticked }
import ./coaching
import ./helpers { Ending, agree, chain_id, end_chain, in_line, offer, size }
import ./main { play }
import ./people { coach, id_of, supporter }
import ./requests { Wish }
import ./offers
import ./steps

test "each person's history has their own pair, and only a coach's has names"
    with scenarios, test_tabs {
  play(() => {
    (ann, bo) = (in_line("ann", needs: 10.0, has: 9.0, kind: :jumps), in_line("bo", needs: 9.0))
    (cy, sam, kim) = (in_line("cy", needs: 9.0), supporter("sam"), coach("kim"))
    offer(sam, 10.0, kind: :sprint)
    bo.send(Server.steps.decline(chain_id(bo)))
    wait(24h)
    for member in [copy ann, copy cy] { agree(member) }
    kim.send(Server.coaching.confirm_handover(chain_id(ann)))

    (for_cy, for_sam) = (cy.open_tab("/"), sam.open_tab("/"))
    expect for_cy.texts(css(".past summary strong")) == ["ann's old pair"]
    expect for_sam.texts(css(".past summary strong")) == ["Zoom Rival"]
    expect for_cy.texts(css(".past summary .kind-tag")) == ["Jumps"]
    expect for_sam.texts(css(".past summary .kind-tag")) == ["Sprint"]
    expect for_sam.texts(css(".past .badge")) == ["2 runners moved up"]
    expect bo.open_tab("/").count(css(".past")) == 0
      and kim.open_tab("/give").count(css(".past")) == 0

    for_kim = kim.open_tab("/history")
    expect for_kim.texts(css(".past summary small"))
      == ["Handed over on Mar 2, 2027", "bo said no on Mar 1, 2027"]
    expect for_kim.texts(css(".past .badge")) == ["2 runners moved up", "Called off"]
    expect ann.send(Server.history.of_team(none)) fails e and e.kind is :forbidden
  })
}

test "a runner whose chain has gone is told why, until they start afresh"
    with scenarios, test_tabs {
  play(() => {
    (ann, bo) = (in_line("ann", needs: 10.0, has: 9.0), in_line("bo", needs: 9.0))
    kim = coach("kim")
    offer(kim, 10.0)
    kim.send(Server.coaching.skip_runner(chain_id(ann), id_of(kim, "ann"), false))
    expect ann.open_tab("/").has_text(css(".alert"), "A coach went on without you.")
    expect bo.open_tab("/").has_text(css(".alert"), "A coach went on without a runner.")

    wait(1s)
    bo.send(Server.requests.withdraw(Seen.of(bo.send(Server.requests.mine())?.standing else never)))
    bo.send(Server.requests.ask(Wish { needs: size(9.0), ticks: all_ticked, outgrown: none }))
    expect bo.send(Server.history.as_runner()).setback is none
  })
}

fn reason(chain: ShownChain?) -> Text? {
  some(:called_off(_, why)) = chain?.outcome else return none
  why
}

fn setback_of(member: TestClient) -> Text? {
  reason(member.send(Server.history.as_runner()).setback)
}

fn latest_reason(staff: TestClient) -> Text? {
  reason(copy staff.send(Server.history.of_team(none)).chains.first())
}

test "only a coach reads whom a chain was called off for" with scenarios {
  // What Bo, his teammate and a coach are told. Once he's out of line, he's told nothing.
  cases: List<(Ending, Text?, Text, Text)> = [
    (:says_no, "You said no", "A runner said no", "bo said no"),
    (
      :is_skipped,
      "A coach went on without you",
      "A coach went on without a runner",
      "A coach went on without bo",
    ),
    (
      :changes_request,
      "You changed a request",
      "A runner changed a request",
      "bo changed a request",
    ),
    (:leaves, none, "A runner left the line", "bo left the line"),
    (:is_removed, none, "A runner left the line", "bo left the line"),
    (:is_disabled, none, "A runner left the line", "bo left the line"),
  ]

  (ending, for_bo, for_ann, for_kim) = each(cases)
  play(() => {
    (ann, bo) = (in_line("ann", needs: 10.0, has: 9.0), in_line("bo", needs: 9.0))
    kim = coach("kim")
    offer(supporter("sam"), 10.0)
    _ = end_chain(ending, "bo", bo, kim)
    expect setback_of(ann) == for_ann and latest_reason(kim) == for_kim
    if ending is not :is_disabled { expect setback_of(bo) == for_bo }
  })
}

test "nobody is told who withdrew a pair" with scenarios {
  play(() => {
    (ann, sam, kim) = (in_line("ann", needs: 10.0), supporter("sam"), coach("kim"))
    offer(sam, 10.0)
    sam.send(Server.offers.withdraw(Seen.of(sam.send(Server.offers.mine())[0].placement)))
    expect setback_of(ann) == "The spare pair was withdrawn"
    expect latest_reason(kim) == "The spare pair was withdrawn"
  })
}

test "a runner who is asked again is told why, until they answer" with scenarios, test_tabs {
  play(() => {
    (ann, bo) = (in_line("ann", needs: 10.0, has: 9.0), in_line("bo", needs: 9.0))
    offer(supporter("sam"), 10.0)
    agree(ann)
    bo.send(Server.steps.decline(chain_id(bo)))
    tab = ann.open_tab("/")
    expect tab.has_text(css(".alert"), "A runner said no.")
    tab.click("Yes, I'm in")
    expect tab.count(css(".alert")) == 0
  })
}

test "the second page starts where the first one ends" with scenarios, test_tabs {
  play(() => {
    (ann, kim) = (in_line("ann", needs: 10.0), coach("kim"))
    for number in 1..=23 { offer(kim, 10.0, "Pair {number}") }
    for _ in 0..22 { ann.send(Server.steps.decline(chain_id(ann))) }
    tab = kim.open_tab("/history")
    first_page = tab.texts(css(".past summary strong"))
    expect first_page.size == 20 and first_page[0] == "Pair 22" and first_page[19] == "Pair 3"
    tab.click("Older chains")
    expect tab.texts(css(".past summary strong")) == ["Pair 2", "Pair 1"]
  })
}
