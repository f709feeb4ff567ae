import server/access_test { Customer }
import server/request_search
import server/scenarios { anonymous }
import server/two_worlds
import ../share/shoes { Model, Shoes, all_ticked }
import ./requests { Wish }
import ./account { joined, signed_in }
import ./coaching
import ./helpers { Ending, agree, chain_id, end_chain, in_line, offer, size, spikes }
import ./main { play }
import ./people { coach, id_of, invited, runner, supporter }
import ./offers

// This fails if a user can see or change what's another's, or use what's only for coaches. It
// finds each export by itself. What the app is meant to share is listed here.
test "each route keeps users apart" with scenarios {
  set_time_limit(5m)
  access_test.run(play, set_up_users, [
    :shared("/_calls/account/join"),
    :shared("/_calls/reset/*"),
    :shared_reply("/_calls/board/summary"),

    // A chain's sizes come from other people's requests. The tests below check that no more does.
    :shared_reply("/_calls/offers/mine"),
    :shared_reply("/_calls/requests/mine"),
    :shared_reply("/_calls/history/as_runner"),
    :shared_reply("/_calls/history/as_donor"),

    // Any runner's yes can add to the mail that's held for a coach. No query reads these rows.
    :shared_table("quiet_hours"),
  ])
}

// The test above lets a shared route send anything. Each of these plays a scene twice, changing
// only a secret, and fails if any route then sends an outsider something different.
test "only a coach can tell which runner has asked for a pair" with scenarios {
  set_time_limit(5m)
  two_worlds.run(play, worlds => {
    (ann, amy, sam) = (runner("ann"), runner("amy"), supporter("sam"))
    bo = in_line("bo", needs: 10.0, has: 9.0)
    asking = Server.requests.ask(Wish { needs: size(9.0), ticks: all_ticked, outgrown: none })
    _ = worlds.secretly_either(
      owner: ann,
      outsiders: [bo, copy sam, joined("mal"), anonymous()],
      () => ann.post_call(asking),
      () => amy.post_call(asking),
    )

    offer(sam, 10.0)
  })
}

test "nor can anyone else tell who was in a chain, however it ended" with scenarios {
  set_time_limit(10m)
  ending = each(Ending.all)

  // Everyone in a scene has the same password, and with theirs Bo would find that they're disabled.
  except: List<Str> = if ending is :is_disabled { ["POST /_calls/account/sign_in"] } else { [] }
  two_worlds.run(play, except: except, worlds => {
    (ann, amy, sam, kim) = (runner("ann"), runner("amy"), supporter("sam"), coach("kim"))
    bo = in_line("bo", needs: 10.0, has: 9.0)
    asking = Server.requests.ask(Wish {
      needs: size(9.0),
      ticks: all_ticked,
      outgrown: spikes(8.0, "Red"),
    })

    _ = worlds.secretly_either(
      owner: kim,
      outsiders: [copy bo, copy sam],
      () => ann.post_call(asking),
      () => amy.post_call(asking),
    )

    offer(sam, 10.0)
    agree(bo)
    _ = worlds.secretly_either(
      owner: kim,
      outsiders: [copy bo, sam],
      () => end_chain(ending, "ann", ann, kim),
      () => end_chain(ending, "amy", amy, kim),
    )

    // So that he has a request to try changing.
    if ending is :is_handed_over { bo.send(asking) }
  })
}

test "a runner can't tell who gave the pair that they were handed" with scenarios {
  set_time_limit(5m)
  two_worlds.run(play, worlds => {
    (sam, sue, kim) = (supporter("sam"), supporter("sue"), coach("kim"))
    bo = in_line("bo", needs: 10.0)
    offering = Server.offers.offer(spikes(10.0, "Red"))
    _ = worlds.secretly_either(
      owner: kim,
      outsiders: [copy bo],
      () => sam.post_call(offering),
      () => sue.post_call(offering),
    )

    _ = end_chain(:is_handed_over, "bo", bo, kim)
    bo.send(Server.requests.ask(Wish { needs: size(11.0), ticks: all_ticked, outgrown: none }))
  })
}

test "nobody reads the description of a pair that they won't handle" with scenarios {
  set_time_limit(5m)
  two_worlds.run(play, worlds => {
    (ann, sam, bo) = (runner("ann"), supporter("sam"), in_line("bo", needs: 10.0, has: 9.0))
    _ = worlds.secretly_either(
      owner: ann,
      outsiders: [bo, copy sam],
      () => ann.post_call(Server.requests.ask(Wish {
        needs: size(9.0),
        ticks: all_ticked,
        outgrown: spikes(8.0, "Red"),
      })),
      () => ann.post_call(Server.requests.ask(Wish {
        needs: size(9.0),
        ticks: all_ticked,
        outgrown: spikes(8.0, "Tan"),
      })),
    )

    offer(sam, 10.0)
  })
}

test "a chain doesn't give away a runner's ticks, or the kind of a pair that others handle"
    with scenarios {
  set_time_limit(5m)
  two_worlds.run(play, worlds => {
    (ann, sam) = (runner("ann"), supporter("sam"))
    bo = in_line("bo", needs: 10.0, has: 9.0, kind: :distance)
    first = Wish {
      needs: size(9.0),
      ticks: [:distance],
      outgrown: spikes(8.0, "Red", kind: :jumps),
    }

    second = Wish { ..first, ticks: [:distance, :sprint], outgrown: spikes(8.0, "Red") }
    _ = worlds.secretly_either(
      owner: ann,
      outsiders: [bo, copy sam],
      () => ann.post_call(Server.requests.ask(first)),
      () => ann.post_call(Server.requests.ask(second)),
    )

    // "Sizes we need" is meant to show the kinds that anyone has ticked. Cy has ticked them all.
    _ = in_line("cy", needs: 9.0)
    offer(sam, 10.0)
  })
}

test "a chain's runners and its donor aren't shown that it was reminded, even once it has ended"
    with scenarios {
  set_time_limit(5m)
  two_worlds.run(play, worlds => {
    (ann, sam, kim) = (runner("ann"), supporter("sam"), coach("kim"))
    for is_handed_over in [true, false] {
      ann.send(Server.requests.ask(Wish { needs: size(10.0), ticks: all_ticked, outgrown: none }))
      offer(sam, 10.0)
      reminding = Server.coaching.remind(chain_id(ann))
      _ = worlds.secretly(
        owner: kim,
        outsiders: [copy ann, copy sam],
        () => kim.post_call(reminding),
      )
      if is_handed_over { _ = end_chain(:is_handed_over, "ann", ann, kim) }
    }
  })
}

test "only a coach can tell what a member's email address is" with scenarios {
  set_time_limit(5m)
  two_worlds.run(play, worlds => {
    (admin, bo) = (signed_in("admin"), in_line("bo", needs: 9.0))
    offer(bo, 7.0)
    _ = worlds.secretly_either(
      owner: admin,
      outsiders: [bo, anonymous()],
      () => admin.post_call(Server.people.invite("Ann", "ann@example.com", :runner)),
      () => admin.post_call(Server.people.invite("Ann", "amy@example.com", :runner)),
    )
  })
}

// This is called for each of two users, on one server. If the test can't make an export work, it
// prints a line to add here, and a release waits for that.
fn set_up_users(name: Str) -> Customer {
  (user, signed_out, admin) = (invited(name).0, joined("old-{name}"), signed_in("admin"))
  expect signed_out.post("/_calls/sign_out", "").status() == 204
  ((clerk, _), (leaver, leaver_id)) =
    (invited("clerk-{name}", :coach), invited("left-{name}", :coach))
  outgrown = Shoes { size: 16, model: Model("Outgrown by {name}") }
  user.send(Server.requests.ask(Wish { needs: 18, ticks: all_ticked, outgrown }))
  user.send(Server.offers.offer(Shoes { size: 24, model: Model("Spare of {name}") }))

  // Nobody is offered their own pair, so the user's chain needs a donor.
  donor = joined("donor-{name}")
  admin.send(Server.people.let_in(id_of(admin, "donor-{name}"), :supporter))
  donor.send(Server.offers.offer(Shoes { size: 18, model: Model("Offered by {name}") }))
  Customer {
    people: [user, donor],
    staff: [copy admin, copy clerk],  // They may see every user's data.
    staff_only: [
      "/_calls/people/*", "/_calls/coaching/*", "/_calls/history/of_team", "/_calls/line/*",
    ],
    refused: [(signed_out, "/_calls/account/me")],
    leavers: [(leaver, admin.new_call(Server.people.set_disabled(leaver_id, true)))],
  }
}

// This sends generated requests, moves the clock and restarts the server. It fails if any request
// breaks a rule or gets a 500, which would mean that a mutation is missing a refusal.
test "no request breaks a rule" (seed: request_search.Seed) with scenarios {
  set_time_limit(10m)
  request_search.run(play, seed, set_up_users)
}
