// A coach reminds the runners who haven't answered.
import calls { Edit, Seen }
import tasks
import test_tabs { css, role }
import server/scenarios {
  Checkpoint, TestClient, becomes_true, checkpoint, close, kill, listen_at, move_clock, set_peer,
  start, wait, write,
}
import ../share/meeting { Meeting }
import ./coaching
import ./helpers { agree, chain_id, describe_pair, in_line, offer, sizes_taken }
import ./history
import ./line
import ./mailed_team { Team, clock_time, new_team }
import ./main { play }
import ./offers
import ./requests
import ./shown { ShownChain }
import ./steps

fn Team.remind(self, sender: TestClient) {
  sender.send(Server.coaching.remind(@chain))
  wait(1s)
}

// When a coach is shown that Remind was last pressed for the open chain.
fn Team.shown_reminder(self, viewer: TestClient) -> Text? {
  at = try viewer.send(Server.coaching.open_chains())[0].reminded
  clock_time(at.ms() - @since.at)
}

// Leaves out the news of a handover's time.
fn Team.step_mail_to(self, name: Str) -> List<Text> {
  @mail_to(name).filter(it => not it.ends_with("Your handover has a new time"))
}

// At 10:00 Bo agrees, and Kim sets the handover for Friday. It's now 15:00.
fn planned_team() -> Team {
  team = new_team()
  team.wait_until(10)
  agree(team.bo)
  friday: Meeting? = Meeting { at: Clock.now() + 96h, place: "The gym" }
  _ = team.kim.send(Server.coaching.set_meeting(team.chain, Edit.of(none, friday)))
  team.wait_until(15)
  team
}

test "a reminder goes at once to the runners who haven't agreed, and changes nothing else"
    with scenarios {
  play(() => {
    team = planned_team()
    before = copy team.kim.send(Server.coaching.open_chains())[0]
    places = team.kim.send(Server.line.entries()).map(it => copy it.place)
    team.remind(team.kim)
    team.wait_until(18)

    planned = "10:00 Your handover has a new time"
    for name in ["ann", "cy"] {
      expect team.mail_to(name) == ["9:00 step", planned, "15:00 reminder"]
    }

    expect team.mail_to("bo") == ["9:00 step", planned] and team.mail_to("sam") == [planned]
    for name in ["kim", "lee", "admin"] { expect team.mail_to(name).is_empty() }

    expect before.steps.map(it => it.has_agreed) == [false, true, false]
    expect before.meeting is not none
    after = team.lee.send(Server.coaching.open_chains())
    expect after.map(it => ShownChain { ..it, reminded: none }) == [before]
    expect team.shown_reminder(team.lee) == "15:00"
    expect team.lee.send(Server.line.entries()).map(it => copy it.place) == places
  })
}

test "a donor is reminded if they're also a runner who hasn't agreed" with scenarios {
  play(() => {
    var team = new_team()
    team.take_pair_back()
    offer(team.cy, 10.0)
    team.chain = chain_id(team.cy)
    team.wait_until(15)
    team.remind(team.kim)
    expect team.mail_to("cy") == ["9:00 step", "10:00 step", "15:00 reminder"]
  })
}

test "a second reminder goes only to whoever is left" with scenarios {
  play(() => {
    team = planned_team()
    team.remind(team.kim)
    agree(team.ann)
    team.wait_until(33)
    team.remind(team.lee)
    expect team.shown_reminder(team.kim) == "33:00"
    kill()
    start([])
    expect team.shown_reminder(team.kim) == "33:00"
    agree(team.cy)
    team.wait_until(36)
    expect team.step_mail_to("ann") == ["9:00 step", "15:00 reminder"]
    expect team.step_mail_to("bo") == ["9:00 step"]
    expect team.step_mail_to("cy") == ["9:00 step", "15:00 reminder", "33:00 reminder"]
    for name in ["kim", "lee"] {
      expect team.mail_to(name) == ["33:00 A chain is ready for its handover"]
    }
  })
}

test "the chain that replaces a reminded one sends the usual email, and shows no reminder"
    with scenarios {
  play(() => {
    team = planned_team()
    team.remind(team.kim)
    team.wait_until(18)
    team.cy.send(Server.steps.decline(team.chain))
    team.wait_until(20)
    expect sizes_taken(team.ann) == [10.0, 9.0] and team.shown_reminder(team.kim) is none
    expect team.kim.send(Server.history.of_team(none)).chains.map(it => it.reminded) == [none]
    for name in ["ann", "bo"] {
      latest = team.mail_to(name).filter(it => it.starts_with("18:") or it.starts_with("19:"))
      expect latest.sorted() == ["18:00 Your handover is off", "18:00 step"]
    }
  })
}

type Noon = all_agree | pair_is_taken_back | is_handed_over

test "a reminder is refused once everyone has agreed or the chain has ended" with scenarios {
  play(() => {
    (team, noon) = (new_team(), each(Noon.all))
    team.wait_until(12)
    if noon is :pair_is_taken_back {
      team.take_pair_back()
    } else {
      for runner in [copy team.ann, copy team.bo, copy team.cy] { agree(runner) }
    }

    if noon is :is_handed_over { team.kim.send(Server.coaching.confirm_handover(team.chain)) }
    team.wait_until(15)
    (since, before) = (checkpoint(), scenarios.stored_rows("chains"))
    expect team.remind(team.kim) fails e
      and e.message == match noon {
        :all_agree => "Everyone has agreed, so there's nobody to remind."
        :pair_is_taken_back => "That chain has been called off."
        :is_handed_over => "That chain has already been handed over."
      }

    team.wait_until(17)
    expect since.outgoing_calls("MAIL").is_empty() and scenarios.stored_rows("chains") == before
  })
}

test "only a coach can send a reminder, or see that one was sent" with scenarios {
  play(() => {
    team = new_team()
    team.wait_until(15)
    (since, before) = (checkpoint(), scenarios.stored_rows("chains"))
    for other in [copy team.ann, copy team.sam] {
      expect team.remind(other) fails e and e.kind is :forbidden
    }

    team.wait_until(17)
    expect since.outgoing_calls("MAIL").is_empty() and scenarios.stored_rows("chains") == before
    expect team.shown_reminder(team.kim) is none

    shown = (team.ann.send(Server.requests.mine()), team.sam.send(Server.offers.mine()))
    team.remind(team.kim)
    expect since.outgoing_calls("MAIL").size == 3
    expect (team.ann.send(Server.requests.mine()), team.sam.send(Server.offers.mine())) == shown
  })
}

test "a reminder that waits for the relay is dropped if its runner answers or its chain ends"
    with scenarios {
  play(() => {
    (team, has_ended) = (new_team(), each(false, true))
    team.wait_until(14)
    set_peer("smtp", :down)
    team.wait_until(15)
    team.remind(team.kim)
    team.wait_until(15, minute: 1)
    if has_ended { team.take_pair_back() } else { agree(team.ann) }
    team.wait_until(15, minute: 5)
    set_peer("smtp", :ok, optional: true)
    team.wait_until(18)
    expect team.mail_to("ann") == ["9:00 step"]
    expected: List<Text> = if has_ended { ["step"] } else { ["step", "reminder"] }
    for name in ["bo", "cy"] { expect team.kinds_to(name) == expected }
  })
}

// The scene's own relay answers at once, so this plays one that's slow to ask for the email.
test "so is one whose runner answers while the relay is being called" with scenarios {
  play(() => {
    (team, says_yes) = (new_team(), each(some(true), some(false), none))
    for runner in [copy team.bo, copy team.cy] { agree(runner) }
    team.wait_until(15)
    listen_at("relay", 2525)
    start(["SMTP=127.0.0.1:2525"])
    team.remind(team.kim)
    for reply in ["220", "250", "250", "250"] { _ = write("relay", "{reply} Go on\r\n", 1s) }
    if says_yes == true { agree(team.ann) }
    if says_yes == false { team.ann.send(Server.steps.decline(team.chain)) }
    was_completed = write("relay", "354 Go on\r\n", 1s).any(it => it.body.ends_with("\r\n.\r\n"))
    expect was_completed == (says_yes is none)
    if was_completed { return }

    // It isn't sent later either.
    close("relay")
    start(["SMTP={scenarios.mail_relay_address("smtp")}"])
    team.wait_until(18)
    expect team.mail_to("ann") == ["9:00 step"]
  })
}

// ## The hourly limit

test "a reminder within the hour is held, outlasts a restart, and skips a runner who has answered"
    with scenarios {
  play(() => {
    team = new_team()
    team.wait_until(9, minute: 20)
    team.remind(team.kim)
    expect team.shown_reminder(team.lee) == "9:20"
    agree(team.bo)
    kill()
    start([])
    team.wait_until(12)
    for name in ["ann", "cy"] { expect team.mail_to(name) == ["9:00 step", "10:00 reminder"] }
    expect team.mail_to("bo") == ["9:00 step"]
  })
}

test "ten presses send one reminder at once, and one more when the hour is up" with scenarios {
  play(() => {
    team = new_team()
    for minute in 0..10 {
      team.wait_until(15, minute: minute)
      team.remind(if minute % 2 == 0 { team.kim } else { team.lee })
    }

    team.wait_until(18)
    expect team.mail_to("ann") == ["9:00 step", "15:00 reminder", "16:00 reminder"]
  })
}

test "a reminder starts an hour, and one that's held isn't carried over to the next chain"
    with scenarios {
  play(() => {
    team = new_team()
    team.wait_until(15)
    for _ in 0..each(1, 2) { team.remind(team.kim) }
    team.wait_until(15, minute: 10)
    describe_pair(team.bo, "Edited")
    team.wait_until(18)
    expect team.mail_to("ann") == ["9:00 step", "15:00 reminder", "16:00 step"]
  })
}

test "a reminder goes in place of the held email about the same step" with scenarios {
  play(() => {
    var team = new_team()
    describe_pair(team.bo, "Edited")
    team.chain = chain_id(team.bo)
    team.wait_until(9, minute: 30)
    team.remind(team.kim)
    team.wait_until(12)
    expect team.mail_to("ann") == ["9:00 step", "10:00 reminder"]
  })
}

test "two coaches who remind as a runner agrees send nobody two emails in an hour" with scenarios {
  set_time_limit(5m)
  play(() => {
    team = new_team()
    move_clock(6h)
    wait(5s)
    simulate(only: [], () => {
      _ = tasks.map_index(3, i => match i {
        0 => team.kim.send(Server.coaching.remind(team.chain))
        1 => team.ann.send(Server.steps.agree(team.chain))
        else => team.lee.send(Server.coaching.remind(team.chain))
      })

      wait(1s)
    })

    expect team.kinds_to("ann").size <= 2 and team.kinds_to("bo") == ["step", "reminder"]
    sent_to_ann = team.kinds_to("ann")
    wait(58m, jumps: 10)
    expect team.kinds_to("bo") == ["step", "reminder"]
    wait(10m, jumps: 10)
    expect team.kinds_to("ann") == sent_to_ann
    expect team.kinds_to("bo") == ["step", "reminder", "reminder"]
  })
}

test "whatever fails as a reminder goes, it isn't lost, and no two are within an hour"
    with scenarios {
  set_time_limit(5m)
  play(() => {
    team = new_team()
    for runner in [copy team.bo, copy team.cy] { agree(runner) }
    move_clock(6h)
    wait(5s)
    same_call = team.kim.with_header("idempotency-key", "remind")

    // The hour has to outlast a restart, so it goes by the date, where a jump looks like a wait.
    simulate(except: [:clock_jump], () => {
      _ = same_call.post_call(Server.coaching.remind(team.chain))
      wait(1s)
    })

    team.remind(same_call)
    wait(75m, jumps: 25)
    expect team.kinds_to("ann")[..2] == ["step", "reminder"]
    sent = team.since.outgoing_calls("MAIL ann@example.com").map(call => call.at)[1..]
    for i in 1..sent.size { expect Duration.from_ms(sent[i] - sent[i - 1]) >= 1h }
    expect team.kinds_to("bo") == ["step"]
  })
}

// ## Through the page

test "a coach presses Remind, once whatever the network does, and every coach sees when"
    with scenarios, test_tabs {
  play(() => {
    team = planned_team()
    (kim, lee) = (team.kim.open_tab("/chains"), team.lee.open_tab("/chains"))
    others = [team.ann.open_tab("/"), team.sam.open_tab("/")]
    screens = others.map(tab => tab.screen())
    expect kim.count(css(".reminder")) == 0
      and not others.any(tab => tab.screen().contains("Remind"))

    kim.set_network(each(:ok, :lost_request(1), :lost_reply(1), :repeat(5s)))
    kim.click("Remind")
    told = "Reminding now. Anyone we emailed about a step in the last hour gets it after that hour."
    expect becomes_true(45s, () => kim.is_visible(told))
    wait(15s)
    for tab in [copy kim, copy lee] {
      expect tab.texts(css(".reminder"))
        == ["Remind was last pressed on Monday, Mar 1, 2027, 3:00 PM"]
    }

    expect others.map(tab => tab.screen()) == screens

    // A second reminder would have been held for an hour, which is slow to pass with tabs open.
    for tab in others[..] + [kim, lee] { tab.close() }
    team.wait_until(17)
    expect team.step_mail_to("ann") == ["9:00 step", "15:00 reminder"]
  })
}

test "the button goes when everyone has agreed, and the time stays until the chain ends"
    with scenarios, test_tabs {
  play(() => {
    team = planned_team()
    team.remind(team.kim)
    agree(team.ann)
    team.wait_until(33)
    tab = team.lee.open_tab("/chains")
    tab.click("Remind")
    agree(team.cy)
    expect becomes_true(15s, () => tab.is_visible("Hand over"))
    expect not tab.is_visible(role(:button, "Remind"))
    expect tab.texts(css(".reminder"))
      == ["Remind was last pressed on Tuesday, Mar 2, 2027, 9:00 AM"]

    team.kim.send(Server.coaching.confirm_handover(team.chain))
    tab.visit("/history")
    expect tab.count(css(".past")) == 1 and tab.count(css(".reminder")) == 0
  })
}

test "a screen that still shows the button says why a reminder is refused"
    with scenarios, test_tabs {
  play(() => {
    (team, has_ended) = (new_team(), each(false, true))
    team.wait_until(12)
    tab = team.kim.open_tab("/chains")
    tab.set_network(:late_request(5s))
    tab.click("Remind")
    if has_ended {
      team.take_pair_back()
    } else {
      for runner in [copy team.ann, copy team.bo, copy team.cy] { agree(runner) }
    }

    why = if has_ended {
      "That chain has been called off."
    } else {
      "Everyone has agreed, so there's nobody to remind."
    }

    expect becomes_true(45s, () => tab.screen().contains(why))
    wait(10s)
    expect tab.count(css(".reminder")) == 0 and team.mail_to("ann") == ["9:00 step"]
  })
}
