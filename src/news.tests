import calls { Edit, Seen }
import tasks
import server/scenarios {
  Checkpoint, TestClient, checkpoint, close, kill, last_as_reply, listen_at, set_peer, start, wait,
  write,
}
import ../share/meeting { Meeting }
import ./account { signed_in }
import ./coaching
import ./helpers {
  agree, chain_id, describe_pair, in_line, mixed_line, offer, open_chain, set_ticks, spikes,
}
import ./main { play }
import ./offers
import ./people { coach, id_of, supporter }
import ./steps

// The first line of the latest mail to each of Ann, Bo, Cy, Sam and Kim that `act` causes.
fn mail_after(act: fn()) -> List<Text> {
  wait(30s)
  since = checkpoint()
  act()
  wait(30s)
  ["ann", "bo", "cy", "sam", "kim"].filter_map(name => {
    sent = since.outgoing_calls("MAIL {name}@example.com")
    if sent.is_empty() { return none }
    expect sent.size == 1
    "{name}: {last_as_reply(sent).body.lines()[0]}"
  })
}

test "each person is mailed once when a chain needs them, and nobody else is" with scenarios {
  play(() => {
    (ann, bo) = (in_line("ann", needs: 10.0, has: 9.0), in_line("bo", needs: 9.0))
    (_, sam, kim) = (in_line("cy", needs: 7.0), supporter("sam"), coach("kim"))
    expect mail_after(() => offer(sam, 10.0))
      == ["ann: There's a pair of spikes for you.", "bo: There's a pair of spikes for you."]
    expect mail_after(() => agree(ann)).is_empty()
    expect mail_after(() => {
      for _ in 0..2 { agree(bo) }
    }) == ["kim: A chain is ready for its handover."]

    meeting: Meeting? = Meeting { at: Clock.now() + 1h, place: "The gym" }
    planning = Server.coaching.set_meeting(chain_id(ann), Edit.of(none, meeting))
    expect mail_after(() => _ = kim.send(planning))
      == ["ann", "bo", "sam"].map(name => "{name}: Your handover has a new time.")
    expect mail_after(() => ann.send(Server.steps.decline(chain_id(ann))))
      == ["bo: Your handover is off.", "sam: Your handover is off."]
  })
}

test "new ticks that still suit the pair keep the chain's yeses and time, and send no mail"
    with scenarios {
  play(() => {
    ((_, bo, cy, di), kim) = (mixed_line(), coach("kim"))
    offer(supporter("sam"), 10.0, kind: :distance)
    for member in [bo, copy cy, di] { agree(member) }
    meeting: Meeting? = Meeting { at: Clock.now() + 30h, place: "The gym" }
    _ = kim.send(Server.coaching.set_meeting(chain_id(cy), Edit.of(none, meeting)))
    before = open_chain(cy) else never
    for _ in 0..7 { wait(10m) }  // So that the hourly limit can't be what stops an email.

    expect mail_after(() => set_ticks(cy, [:sprint, :distance])).is_empty()
    expect open_chain(cy) == before
    expect before.meeting == meeting and before.steps.count(step => step.has_agreed) == 3
  })
}

test "a handover's time can be moved, which is announced at once, but not cleared" with scenarios {
  play(() => {
    (ann, sam, kim) = (in_line("ann", needs: 10.0), supporter("sam"), coach("kim"))
    offer(sam, 10.0)
    at_three: Meeting? = Meeting { at: Clock.now() + 30h, place: "The gym" }
    at_four: Meeting? = Meeting { at: Clock.now() + 31h, place: "The gym" }
    for change in [Edit.of(none, at_three), Edit.of(at_three, at_four)] {
      expect mail_after(() => _ = kim.send(Server.coaching.set_meeting(chain_id(ann), change)))
        == ["ann", "sam"].map(name => "{name}: Your handover has a new time.")
    }

    clearing = Server.coaching.set_meeting(chain_id(ann), Edit.of(at_four, none))
    expect mail_after(() => {
      expect kim.send(clearing) fails e
        and e.message == "A handover's time can be changed, but not cleared."
    }).is_empty()

    expect open_chain(ann)?.meeting == at_four
  })
}

// ## The hourly limit

// These scenes tell the time as if it were 9:00 at `since`.
data Morning { since: Checkpoint }

fn Morning.wait_until(self, hour: Int, minute: Int) {
  passed = Duration.from_ms(checkpoint().since - @since.since)
  wait(1h * (hour - 9) + 1m * minute - passed, jumps: 500)  // so that each is well under a minute
}

// The times at which the person was sent that news.
fn Morning.mail_to(self, name: Str, news: News = :step_to_answer) -> List<Text> {
  sent = @since.outgoing_calls("MAIL {name}@example.com")
  sent.filter(call => call.header("subject") == news.subject).map(call => {
    minutes = (call.at - @since.since) / 60_000
    "{9 + minutes / 60}:{(minutes % 60).zero_pad(2)}"
  })
}

// Sam's offer at 9:00 starts a chain of Ann, Bo and Cy, which Cy has replaced ten times by 9:15.
data Flood { morning: Morning, bo: TestClient, sam: TestClient }

const trio: List<Text> = ["ann", "bo", "cy"]

fn flood() -> Flood {
  (_, bo) = (in_line("ann", needs: 10.0, has: 9.0), in_line("bo", needs: 9.0, has: 8.0))
  (cy, sam) = (in_line("cy", needs: 8.0, has: 7.0), supporter("sam"))
  morning = Morning { since: checkpoint() }
  offer(sam, 10.0)
  for minute in 5..15 {
    morning.wait_until(9, minute)
    replaced = chain_id(bo)
    describe_pair(cy, "Edit {minute}")
    expect chain_id(bo) != replaced
  }

  Flood { morning, bo, sam }
}

test "ten edits of a request send each runner one more email, when their hour is up"
    with scenarios {
  play(() => {
    Flood { morning, .. } = flood()
    morning.wait_until(12, 0)
    for name in trio { expect morning.mail_to(name) == ["9:00", "10:00"] }
  })
}

test "a held email outlasts a restart, and doesn't go to a runner who has answered" with scenarios {
  play(() => {
    Flood { morning, bo, .. } = flood()
    morning.wait_until(9, 30)
    agree(bo)
    morning.wait_until(9, 45)
    kill()
    start([])
    morning.wait_until(12, 0)
    expect trio.map(name => morning.mail_to(name))
      == [["9:00", "10:00"], ["9:00"], ["9:00", "10:00"]]
  })
}

test "an hour that ends with nothing to say sends nothing, and doesn't start another"
    with scenarios {
  play(() => {
    Flood { morning, sam, .. } = flood()
    morning.wait_until(9, 40)
    sam.send(Server.offers.withdraw(Seen.of(sam.send(Server.offers.mine())[0].placement)))
    morning.wait_until(10, 20)
    offer(sam, 10.0)
    morning.wait_until(12, 0)
    for name in trio { expect morning.mail_to(name) == ["9:00", "10:20"] }
  })
}

test "each coach hears once an hour that a chain is ready, unless it's been handed over"
    with scenarios {
  play(() => {
    (ann, sam, kim) = (in_line("ann", needs: 10.0, has: 9.0), supporter("sam"), coach("kim"))
    morning = Morning { since: checkpoint() }
    offer(sam, 10.0)
    morning.wait_until(9, 1)
    agree(ann)
    for minute in 5..10 {
      morning.wait_until(9, minute)
      describe_pair(ann, "Edit {minute}")
      agree(ann)
    }

    morning.wait_until(9, 30)
    is_handed_over = each(false, true)
    if is_handed_over { kim.send(Server.coaching.confirm_handover(chain_id(ann))) }
    morning.wait_until(12, 0)
    expect morning.mail_to("ann") == ["9:00"]
    expected: List<Text> = if is_handed_over { ["9:01"] } else { ["9:01", "10:01"] }
    for name in ["admin", "kim"] { expect morning.mail_to(name, :all_agreed) == expected }
  })
}

test "whatever fails as an email goes, the next is an hour away, and the last chain's isn't lost"
    with scenarios {
  set_time_limit(5m)
  play(() => {
    (ann, sam) = (in_line("ann", needs: 10.0, has: 9.0), supporter("sam"))
    (since, same_call) = (checkpoint(), sam.with_header("idempotency-key", "offer"))

    // The hour has to outlast a restart, so it goes by the date, where a jump looks like a wait.
    simulate(except: [:clock_jump], () => {
      _ = same_call.post_call(Server.offers.offer(spikes(10.0, "Zoom Rival")))
      wait(1s)
    })

    offer(same_call, 10.0)
    wait(1m)
    replaced = checkpoint()
    describe_pair(ann, "Edited")
    wait(61m)
    sent = since.outgoing_calls("MAIL ann@example.com").map(call => call.at)
    for i in 1..sent.size { expect Duration.from_ms(sent[i] - sent[i - 1]) >= 1h }
    expect sent.any(at => at >= replaced.since)
  })
}

// Each of three runners is alone in a chain, and none has agreed yet.
fn three_chains() -> List<TestClient> {
  (runners, sam) = (trio.map(name => in_line(name, needs: 10.0)), supporter("sam"))
  for _ in runners { offer(sam, 10.0) }
  wait(1s)
  runners
}

test "a held email goes if any chain that it was held for is still ready, and for no other"
    with scenarios {
  play(() => {
    (runners, morning) = (three_chains(), Morning { since: checkpoint() })
    for i, runner in runners {
      agree(runner)
      morning.wait_until(9, i + 1)
    }

    // Ann's chain stays ready, but the coach has already been told about that one.
    handed_over: List<Int> = each([1], [2], [1, 2])
    admin = signed_in("admin")
    for i in handed_over {
      admin.send(Server.coaching.confirm_handover(chain_id(runners[i])))
    }

    morning.wait_until(12, 0)
    expected: List<Text> = if handed_over.size == 2 { ["9:00"] } else { ["9:00", "10:00"] }
    expect morning.mail_to("admin", :all_agreed) == expected
  })
}

test "three chains that are ready at once send a coach one email, and one more after an hour"
    with scenarios {
  set_time_limit(5m)
  play(() => {
    (runners, morning) = (three_chains(), Morning { since: checkpoint() })
    simulate(only: [], () => {
      _ = tasks.map_index(runners.size, i => agree(runners[i]))
      wait(1s)
    })

    morning.wait_until(11, 5)
    expect morning.mail_to("admin", :all_agreed) == ["9:00", "10:00"]
  })
}

test "a held email doesn't go to someone who is no longer a coach" with scenarios {
  play(() => {
    (runners, _, admin) = (three_chains(), coach("kim"), signed_in("admin"))
    morning = Morning { since: checkpoint() }
    for runner in runners { agree(runner) }
    morning.wait_until(9, 30)
    admin.send(Server.people.set_role(id_of(admin, "kim"), :supporter))
    morning.wait_until(12, 0)
    expect morning.mail_to("kim", :all_agreed) == ["9:00"]
    expect morning.mail_to("admin", :all_agreed) == ["9:00", "10:00"]
  })
}

test "an hour that's up while the server is down sends its email at the start, and runs from then"
    with scenarios {
  play(() => {
    Flood { morning, bo, .. } = flood()
    kill()
    morning.wait_until(10, 30)
    start([])
    morning.wait_until(10, 40)
    describe_pair(bo, "Edited")
    morning.wait_until(13, 0)
    for name in trio { expect morning.mail_to(name) == ["9:00", "10:30", "11:30"] }
  })
}

test "an email that the relay turns down doesn't use up the hour, and one that it may have does"
    with scenarios {
  play(() => {
    (_, sam) = (in_line("ann", needs: 10.0), supporter("sam"))
    morning = Morning { since: checkpoint() }
    is_refused = each(true, false)
    set_peer("smtp", if is_refused { :status(451) } else { :drop })
    offer(sam, 10.0)
    morning.wait_until(9, 1)
    set_peer("smtp", :ok)
    morning.wait_until(12, 0)

    // With no answer from the relay, the hour runs from the latest that the email can have gone.
    expected: List<Text> = if is_refused { ["9:05"] } else { ["9:00", "10:01"] }
    expect morning.mail_to("ann") == expected
  })
}

// The scene's own relay can only refuse an address, so this plays one that reads the whole email.
test "nor does one use it up that the relay turns down at its last line" with scenarios {
  play(() => {
    (_, sam) = (in_line("ann", needs: 10.0), supporter("sam"))
    listen_at("relay", 2525)
    start(["SMTP=127.0.0.1:2525"])
    morning = Morning { since: checkpoint() }
    offer(sam, 10.0)
    for reply in ["220", "250", "250", "250"] { _ = write("relay", "{reply} Go on\r\n", 1s) }
    expect write("relay", "354 Go on\r\n", 1s).last()?.body.ends_with("\r\n.\r\n") == true
    _ = write("relay", "451 Try again later\r\n", 1s)
    close("relay")
    start(["SMTP={scenarios.mail_relay_address("smtp")}"])
    morning.wait_until(12, 0)
    expect morning.mail_to("ann") == ["9:05"]
  })
}

test "other mail isn't held with it" with scenarios {
  play(() => {
    Flood { morning, bo, .. } = flood()
    meeting: Meeting? = Meeting { at: Clock.now() + 24h, place: "The gym" }
    _ = signed_in("admin").send(Server.coaching.set_meeting(chain_id(bo), Edit.of(none, meeting)))
    morning.wait_until(9, 20)
    describe_pair(bo, "Edited")
    morning.wait_until(9, 21)
    expect morning.mail_to("ann", :meeting_set) == ["9:14"]
    expect morning.mail_to("ann", :meeting_off) == ["9:20"]
  })
}
