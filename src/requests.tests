import test_tabs { BrowserTab, css }
import server/scenarios { TestClient, anonymous }
import ../share/shoes { Kind, all_ticked }
import ./people { coach, runner, supporter }
import ./account { joined }
import ./helpers {
  agree, chain_id, in_line, mixed_line, names_in_chains, offer, open_chain, set_ticks, size,
  sizes_taken, spikes,
}
import ./main { play }
import ./steps

test "a runner lists the size that they need and the pair that they've outgrown"
    with scenarios, test_tabs {
  play(() => {
    ann = runner("ann")
    tab = ann.open_tab("/")
    tab.type("Size you need", "8½")
    tab.click("I have a pair that I've outgrown")
    tab.type("Size", "8½")
    tab.type("Make or model", "Zoom Rival")
    tab.click("Get in line")
    expect tab.is_visible("Tick at least one kind.")

    for kind in ["All-round", "Sprint"] { tab.click(css("label", text: kind)) }
    tab.click("Get in line")
    expect tab.is_visible("The size you need has to be larger than the pair you've outgrown.")

    tab.type("Size", "8")
    tab.type("Kind", "Jumps")
    tab.click("Get in line")
    expect tab.is_visible("You're in line for a size 8½")
    expect tab.is_visible("Kinds you could use: Sprint, All-round")
    expect ann.send(Server.requests.mine())?.wish.outgrown
      == Shoes { size: 16, model: "Zoom Rival", kind: :jumps }
    expect tab.texts(css(".kind-tag")) == ["Jumps"]
  })
}

test "a runner has one request at a time, and nobody else has one" with scenarios {
  play(() => {
    (ann, asking) =
      (runner("ann"), Server.requests.ask(Wish { needs: 16, ticks: all_ticked, outgrown: none }))
    ann.send(asking)
    expect ann.send(asking) fails e and e.message == "You're already in line for a pair."
    expect supporter("sam").send(asking) fails e and e.message == "Only runners can ask for a pair."
    expect joined("mal").send(asking) fails e and e.message == "A coach hasn't let you in yet."
    expect anonymous().send(asking) fails e and e.kind is :signed_out
  })
}

test "a runner is told how many free runners have waited longer for their size"
    with scenarios, test_tabs {
  play(() => {
    _ = (
      in_line("ann", needs: 9.0),
      in_line("bo", needs: 9.0),
      in_line("cy", needs: 8.0),
      in_line("di", needs: 9.0),
    )
    (ed, _) = (in_line("ed", needs: 9.0), in_line("flo", needs: 9.0))
    offer(supporter("sam"), 9.0)
    expect ed.open_tab("/").is_visible(
      "Since Mar 1, 2027. 2 runners have waited longer for this size in one of your kinds."
    )
  })
}

test "those who have waited longer count only if they share one of the runner's ticks"
    with scenarios {
  play(() => {
    (_, bo, _, _) = mixed_line()
    eve = in_line("eve", needs: 10.0, ticks: [:sprint, :jumps])
    expect bo.send(Server.requests.mine())?.ahead == 0
    expect eve.send(Server.requests.mine())?.ahead == 1
    expect in_line("flo", needs: 10.0).send(Server.requests.mine())?.ahead == 3
  })
}

test "a runner whose feet have grown keeps their place, and their chain is called off"
    with scenarios, test_tabs {
  play(() => {
    (ann, bo) = (in_line("ann", needs: 9.0, has: 8.0), in_line("bo", needs: 8.0))
    (cy, sam) = (in_line("cy", needs: 10.0, has: 8.0), supporter("sam"))
    offer(sam, 9.0)
    tab = ann.open_tab("/")
    tab.click("Change my request")
    expect tab.has_text(css("dialog"), "Any change calls off your chain")
    tab.type("Size you need", "10")
    tab.click("Save")
    expect tab.has_text(css("main"), "Nobody has waited longer for this size in one of your kinds.")
      and open_chain(bo) is none

    offer(sam, 10.0)
    expect sizes_taken(ann) == [10.0, 8.0] and open_chain(cy) is none
  })
}

test "a runner's new ticks call off their chain only if its pair no longer suits them"
    with scenarios, test_tabs {
  play(() => {
    ((_, _, cy, _), kim) = (mixed_line(), coach("kim"))
    offer(supporter("sam"), 10.0, kind: :distance)
    standing = cy.send(Server.requests.mine())?.standing else never
    tab = cy.open_tab("/")
    toggle(tab, "Sprint")
    expect chain_id(cy) == standing.chain_id
    expect tab.is_visible("Kinds you could use: Sprint, Distance")

    tab.click("Change my request")
    expect tab.has_text(css("dialog"), "change only your ticks, and keep Distance ticked.")
    tab.click("Cancel")
    toggle(tab, "Distance")
    expect tab.has_text(css(".alert"), "You changed a request.")
    expect names_in_chains(kim) == [["bo"]]
    expect cy.send(Server.requests.mine())?.standing.since == standing.since

    toggle(tab, "Sprint")
    expect tab.is_visible("Tick at least one kind.")
    expect cy.send(Server.requests.mine())?.wish.ticks == [Kind.sprint]
  })
}

fn toggle(tab: BrowserTab, kind: Str) {
  tab.click("Change my request")
  tab.click(css("fieldset label", text: kind))
  tab.click("Save")
}

test "a runner who ticks more is offered a pair from the shelf at once" with scenarios {
  play(() => {
    offer(supporter("sam"), 11.0)
    cy = in_line("cy", needs: 11.0, ticks: [:sprint])
    set_ticks(cy, [:sprint, :distance, :all_round])
    expect open_chain(cy) is none
    set_ticks(cy, all_ticked)
    expect sizes_taken(cy) == [11.0]
  })
}

test "a save that changes nothing, or that's refused, leaves the chain alone" with scenarios {
  play(() => {
    ann = in_line("ann", needs: 9.0, has: 8.0)
    offer(supporter("sam"), 9.0)
    agree(ann)
    (before, saved) = (
      open_chain(ann),
      Wish { needs: size(9.0), ticks: all_ticked, outgrown: spikes(8.0, "ann's old pair") },
    )
    _ = ann.send(Server.requests.change(Edit.of(saved, saved)))
    smaller = Wish { ..saved, needs: size(7.0) }
    expect ann.send(Server.requests.change(Edit.of(saved, smaller))) fails e and e.kind is :invalid
    expect ann.send(Server.requests.change(Edit.of(smaller, saved))) fails e
      and e.code == "changed_elsewhere"
    expect open_chain(ann) == before
  })
}

fn change_to(member: TestClient, wish: Wish) {
  saved = member.send(Server.requests.mine())?.wish else panic("not in line")
  _ = member.send(Server.requests.change(Edit.of(saved, wish)))
}

test "editing a pair's description or kind doesn't offer it again to someone who said no"
    with scenarios {
  play(() => {
    (ann, bo) = (in_line("ann", needs: 9.0, has: 8.0), in_line("bo", needs: 8.0))
    offer(supporter("sam"), 9.0)
    bo.send(Server.steps.decline(chain_id(bo)))
    outgrown = each(spikes(8.0, "Renamed"), spikes(8.0, "ann's old pair", kind: :jumps))
    change_to(ann, Wish { needs: size(9.0), ticks: all_ticked, outgrown })
    expect sizes_taken(ann) == [9.0]
  })
}

test "changing an outgrown pair's kind calls its chain off" with scenarios {
  play(() => {
    _ = in_line("ann", needs: 10.0, has: 9.0, kind: :sprint)
    bo = in_line("bo", needs: 10.0, has: 9.0, kind: :distance)
    (_, kim) = (in_line("cy", needs: 9.0, ticks: [:distance]), coach("kim"))
    offer(supporter("sam"), 10.0)
    expect names_in_chains(kim) == [["bo", "cy"]]

    change_to(bo, Wish {
      needs: size(10.0),
      ticks: all_ticked,
      outgrown: spikes(9.0, "bo's old pair"),
    })

    expect names_in_chains(kim) == [["ann"]]
  })
}

test "a no to a runner's old pair doesn't count against one in another size that they list later"
    with scenarios {
  play(() => {
    (ann, bo) = (in_line("ann", needs: 9.0, has: 8.0), in_line("bo", needs: 8.0))
    sam = supporter("sam")
    offer(sam, 9.0)
    bo.send(Server.steps.decline(chain_id(bo)))

    change_to(ann, Wish {
      needs: size(10.0),
      ticks: all_ticked,
      outgrown: spikes(9.5, "Ann's next pair"),
    })

    change_to(bo, Wish { needs: size(9.5), ticks: all_ticked, outgrown: none })
    offer(sam, 10.0)
    expect sizes_taken(bo) == [10.0, 9.5]
  })
}

test "a runner who leaves the line frees the pair, and starts again at the back"
    with scenarios, test_tabs {
  play(() => {
    (ann, bo) = (in_line("ann", needs: 9.0), in_line("bo", needs: 9.0))
    _ = in_line("cy", needs: 9.0)
    standing = ann.send(Server.requests.mine())?.standing else never

    offer(supporter("sam"), 9.0)
    expect ann.send(Server.requests.withdraw(Seen.of(standing))) fails e
      and e.code == "changed_elsewhere"

    tab = ann.open_tab("/")
    tab.click("Leave the line")
    tab.click("Leave")
    expect open_chain(bo) is not none
    tab.type("Size you need", "9")
    tab.click("Sprint")
    tab.click("Get in line")
    expect tab.has_text(
      css("main"),
      "1 runner has waited longer for this size in one of your kinds.",
    )
  })
}
