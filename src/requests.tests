import test_tabs
import server/scenarios { anonymous }
import ./people { runner, supporter }
import ./account { joined }
import ./main { play }

test "a runner lists the size that they need and the pair that they've outgrown"
    with scenarios, test_tabs {
  play(() => {
    ann = runner("ann")
    tab = ann.open_tab("/")
    tab.type("Size you need", "8½")
    tab.click("I have a pair that I've outgrown")
    tab.type("Size", "8½")
    tab.type("Make or model", "Zoom Rival")
    tab.click("Get in line")
    expect tab.is_visible("The size you need has to be larger than the pair you've outgrown.")

    tab.type("Size", "8")
    tab.click("Get in line")
    expect tab.is_visible("You're in line for a size 8½")
    expect ann.send(Server.requests.mine())?.wish.outgrown
      == Shoes { size: 16, model: "Zoom Rival" }
  })
}

test "a runner has one request at a time, and nobody else has one" with scenarios {
  play(() => {
    (ann, asking) = (runner("ann"), Server.requests.ask(Wish { needs: 16, outgrown: none }))
    ann.send(asking)
    expect ann.send(asking) fails e and e.message == "You're already in line for a pair."
    expect supporter("sam").send(asking) fails e and e.message == "Only runners can ask for a pair."
    expect joined("mal").send(asking) fails e and e.message == "A coach hasn't let you in yet."
    expect anonymous().send(asking) fails e and e.kind is :signed_out
  })
}
