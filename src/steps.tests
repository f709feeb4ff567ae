import test_tabs { css }
import server/scenarios { becomes_true }
import ./helpers { agree, chain_id, in_line, offer, open_chain, sizes_taken }
import ./main { play }
import ./people { coach, supporter }

test "each runner agrees for themselves, and nobody else can" with scenarios {
  play(() => {
    (ann, bo) = (in_line("ann", needs: 10.0, has: 9.0), in_line("bo", needs: 9.0))
    (cy, sam) = (in_line("cy", needs: 7.0), supporter("sam"))
    offer(sam, 10.0)
    for outsider in [cy, sam, coach("kim")] {
      expect outsider.send(Server.steps.agree(chain_id(ann))) fails e and e.kind is :not_found
      expect outsider.send(Server.steps.decline(chain_id(ann))) fails e and e.kind is :not_found
    }

    for _ in 0..2 { agree(bo) }
    expect (open_chain(ann) else never).steps.map(step => step.has_agreed) == [false, true]
  })
}

test "a no sends the pair to the next best chain, whose runners are all asked afresh"
    with scenarios {
  play(() => {
    (ann, bo) = (in_line("ann", needs: 10.0, has: 9.0), in_line("bo", needs: 9.0, has: 8.0))
    (cy, di) = (in_line("cy", needs: 9.0), in_line("di", needs: 8.0))
    offer(supporter("sam"), 10.0)
    first = chain_id(ann)
    for member in [copy ann, copy bo] { agree(member) }
    bo.send(Server.steps.decline(first))

    expect sizes_taken(cy) == [10.0, 9.0] and open_chain(bo) is none and open_chain(di) is none
    expect (open_chain(ann) else never).steps.all(step => not step.has_agreed)
    expect ann.send(Server.steps.agree(first)) fails e
      and e.message == "That chain has been called off."
    expect ann.send(Server.steps.decline(first)) fails e
      and e.message == "That chain has been called off."
  })
}

test "a runner who says no keeps their place for another pair" with scenarios {
  play(() => {
    (ann, sam) = (in_line("ann", needs: 10.0), supporter("sam"))
    (bo, cy) = (in_line("bo", needs: 10.0), in_line("cy", needs: 10.0))
    offer(sam, 10.0)
    ann.send(Server.steps.decline(chain_id(ann)))
    offer(sam, 10.0, "Another")
    expect open_chain(ann)?.steps[0].takes.shoes?.model == "Another"
    expect open_chain(bo) is not none and open_chain(cy) is none
  })
}

// ## Through the page

test "a runner sees their swap, says yes, and sees the others answer" with scenarios, test_tabs {
  play(() => {
    (ann, bo) =
      (in_line("ann", needs: 10.0, has: 9.5), in_line("bo", needs: 9.5, has: 8.0, kind: :jumps))
    cy = in_line("cy", needs: 8.0)
    offer(supporter("sam"), 10.0)
    tab = bo.open_tab("/")
    expect tab.texts(css(".swap strong")) == ["ann's old pair", "bo's old pair"]
    expect tab.texts(css(".swap .size-tag")) == ["9½", "8"]
    expect tab.texts(css(".swap .kind-tag")) == ["Not sure", "Jumps"]
    expect tab.texts(css(".who")) == ["A runner", "You", "A runner"]
    expect tab.texts(css(".leg"))[2] == "takes 8 Jumps Finish"

    tab.click("Yes, I'm in")
    expect tab.is_visible("Waiting for 2 more runners to agree.")
    expect tab.texts(css(".answer")) == ["Deciding", "Agreed", "Deciding"]
    for member in [ann, cy] { agree(member) }
    expect becomes_true(
      15s,
      () => tab.is_visible("Everyone has agreed. A coach will do the handover."),
    )
  })
}

test "a runner says no, and then reconsiders" with scenarios, test_tabs {
  play(() => {
    tab = in_line("ann", needs: 10.0).open_tab("/")
    offer(supporter("sam"), 10.0)
    expect becomes_true(15s, () => tab.is_visible("There's a pair for you"))
    tab.click("No, thanks")
    tab.click("Say no")
    expect tab.is_visible("You're in line for a size 10")
    expect tab.is_visible("You won't be offered 1 pair that you've passed on.")
    tab.click("Reconsider")
    expect tab.is_visible("There's a pair for you")
  })
}

test "a yes that arrives after its chain was replaced doesn't count for the new one"
    with scenarios, test_tabs {
  play(() => {
    (ann, bo) = (in_line("ann", needs: 10.0, has: 9.0), in_line("bo", needs: 9.0))
    offer(supporter("sam"), 10.0)
    tab = ann.open_tab("/")
    tab.set_network(:late_request(2s))
    tab.click("Yes, I'm in")
    bo.send(Server.steps.decline(chain_id(bo)))
    expect becomes_true(15s, () => tab.is_visible("That chain has been called off."))
    expect (open_chain(ann) else never).steps.map(step => step.has_agreed) == [false]
  })
}
