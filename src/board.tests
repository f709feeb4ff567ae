import test_tabs { css }
import server/scenarios
import ./account { joined }
import ./coaching
import ./helpers { agree, chain_id, in_line, mixed_line, offer }
import ./main { play }
import ./people { coach, supporter }
import ./steps

test "the totals count only the chains that were handed over" with scenarios, test_tabs {
  play(() => {
    kim = coach("kim")
    trio = [
      in_line("ann", needs: 10.0, has: 9.0),
      in_line("bo", needs: 9.0, has: 8.0),
      in_line("cy", needs: 8.0),
    ]
    (di, ed) = (in_line("di", needs: 5.0), in_line("ed", needs: 4.0))
    for size in [10.0, 5.0, 4.0, 4.0] { offer(kim, size) }
    for member in trio { agree(member) }
    agree(di)
    for member in [copy trio[0], di] {
      kim.send(Server.coaching.confirm_handover(chain_id(member)))
    }

    ed.send(Server.steps.decline(chain_id(ed)))

    tab = supporter("sam").open_tab("/")
    expect tab.texts(css(".stats dd")) == ["4", "2", "3", "1"]
    expect tab.is_visible("Nobody is waiting for an offer right now.")
    expect joined("mal").send(Server.board.summary()) fails e and e.kind is :forbidden
  })
}

test "a supporter sees how far each size would go, and that's the chain they get"
    with scenarios, test_tabs {
  play(() => {
    _ = (in_line("ann", needs: 10.0, has: 9.0), in_line("bo", needs: 9.0, has: 7.5))
    _ = (in_line("cy", needs: 7.5), in_line("di", needs: 7.5), in_line("ed", needs: 6.0))
    tab = supporter("sam").open_tab("/")
    expect tab.texts(css(".wanted .size-tag")) == ["10", "9", "7½", "6"]
    expect tab.texts(css(".bar")) == ["3 runners", "2 runners", "1 runner", "1 runner"].flat_map(
      bar => List.filled(4, Text(bar))
    )
    expect tab.texts(css(".wanted small")) == ["1 waiting", "1 waiting", "2 waiting", "1 waiting"]
    expect tab.attribute(css("dd:first-of-type .bar", text: "2 runners"), "style")?.contains("66%")
      == true

    tab.type("Size", "12")
    expect tab.is_visible("Nobody needs that size today, so it would wait on the shelf.")
    tab.type("Size", "9")
    expect tab.is_visible("That would start a chain of 2 runners.")
    tab.type("Make or model", "Zoom Rival")
    tab.click("Offer this pair")
    expect tab.is_visible("It has started a chain of 2 runners.")
    expect tab.texts(css(".wanted .size-tag")) == ["6", "7½", "10"]
  })
}

test "each size's row has the kinds that are ticked, and goes by its longest chain"
    with scenarios, test_tabs {
  play(() => {
    _ = mixed_line()
    tab = supporter("sam").open_tab("/")
    expect tab.texts(css(".wanted :is(.size-tag, small, dt, dd)")) == [
      "10", "2 waiting", "Sprint", "1 runner", "Distance", "3 runners",
      "9", "1 waiting", "Distance", "2 runners",
      "8", "1 waiting", "Jumps", "1 runner", "All-round", "1 runner",
    ]
  })
}
