// The emails about handovers, which each person has to get in order.
import calls { Edit }
import random
import tasks
import test_tabs
import server/scenarios { Behavior, checkpoint, kill, set_peer, set_peer_behavior, start, wait }
import ../share/meeting { Meeting, Venue }
import ./coaching
import ./helpers { chain_id, describe_pair }
import ./mailed_team { Team, new_team }
import ./main { play }
import ./steps

const new_time = "Your handover has a new time"
const new_place = "Your handover has a new place"
const off = "Your handover is off"

fn Team.handover_mail_to(self, name: Str) -> List<Text> {
  @kinds_to(name).filter(it => it.starts_with("Your handover"))
}

// Kim planned the handover at 10:00, and everyone was told. It's now 11:00.
fn planned_team() -> Team {
  team = new_team()
  team.wait_until(10)
  team.plan()
  team.wait_until(11)
  team
}

test "the news of a handover waits for a deferred one that the last is off" with scenarios {
  play(() => {
    team = planned_team()
    set_peer("smtp", :status(each(451, 552)))
    describe_pair(team.ann, "Edited")
    wait(10s)
    set_peer("smtp", :ok)
    wait(10s)
    team.plan()
    team.wait_until(12, minute: 1)
    for name in ["bo", "cy", "sam"] {
      expect team.handover_mail_to(name) == [new_time, off, new_time]
    }

    expect team.handover_mail_to("ann") == [new_time, new_time]
  })
}

test "that order outlasts an outage and a restart" with scenarios {
  play(() => {
    team = planned_team()
    set_peer("smtp", :down)
    team.wait_until(11, minute: 10)
    team.cy.send(Server.steps.decline(team.chain))
    team.wait_until(11, minute: 20)
    team.plan()
    team.wait_until(11, minute: 30)
    kill()
    start([])
    team.wait_until(12)
    set_peer("smtp", :ok)
    team.wait_until(13)
    for name in ["ann", "bo", "sam"] {
      expect team.handover_mail_to(name) == [new_time, off, new_time]
    }

    expect team.handover_mail_to("cy") == [new_time]
  })
}

test "an email whose chain has ended is dropped, and holds nothing back" with scenarios {
  play(() => {
    team = planned_team()
    set_peer("smtp", :down)
    team.plan(hour: 16)
    describe_pair(team.ann, "Edited")
    team.plan()
    team.wait_until(12)
    set_peer("smtp", :ok)
    team.wait_until(13)
    expect team.handover_mail_to("bo") == [new_time, off, new_time]
  })
}

test "only the news that a handover is off is given up, after three days, and holds nothing back"
    with scenarios {
  play(() => {
    (team, hours) = (planned_team(), each(71, 73))
    set_peer("smtp", each(:down, :status(552)))
    for note in ["Edited", "Edited again"] {
      describe_pair(team.ann, note)
      team.plan()
    }

    team.wait_until(50)
    kill()
    start([])
    team.wait_until(11 + hours)
    set_peer("smtp", :ok)
    team.wait_until(12 + hours)
    expected: List<Text> = if hours < 72 {
      [new_time, off, off, new_time]
    } else {
      [new_time, new_time]
    }

    expect team.handover_mail_to("bo") == expected
  })
}

// The scene's own relay takes the email before it stalls, so this plays one that says nothing.
test "a try that runs out of time is a failure too" with scenarios {
  play(() => {
    team = planned_team()
    scenarios.listen_at("relay", 2525)
    start(["SMTP=127.0.0.1:2525"])
    describe_pair(team.ann, "Edited")
    team.plan()
    team.wait_until(11 + 74)
    start(["SMTP={scenarios.mail_relay_address("smtp")}"])
    team.wait_until(11 + 75)
    expect team.handover_mail_to("bo") == [new_time, new_time]
  })
}

test "those three days begin at the first failure, however long the server was down"
    with scenarios {
  play(() => {
    team = planned_team()
    start(["MAIL_FROM="])  // It then runs, but tries no mail.
    describe_pair(team.ann, "Edited")
    kill()
    team.wait_until(100)
    set_peer("smtp", :status(451))
    start(["MAIL_FROM=app@example.com"])
    team.wait_until(101)
    set_peer("smtp", :ok)
    team.wait_until(102)
    expect team.handover_mail_to("bo") == [new_time, off]
  })
}

test "a change of only the place is announced as that, at once, and names no place" with scenarios {
  play(() => {
    team = new_team()
    plans: List<(Int, Venue)> = [
      (15, "The shed"), (15, "The gym"), (16, "The track"), (16, "The track"),
    ]
    for i, (hour, place) in plans {
      team.wait_until(10, minute: 5 * i)
      team.plan(hour: hour, place: place)
    }

    team.wait_until(12)
    for name in readers {
      expect team.mail_to(name).filter(it => it != "9:00 step")
        == ["10:00 {new_time}", "10:05 {new_place}", "10:10 {new_time}"]
      for call in team.since.outgoing_calls("MAIL {name}@example.com").reversed()[..3] {
        expect scenarios.last_as_reply([call]).body.lines()
          == ["{call.header("subject")}.", "", "See when and where: https://app.example"]
      }
    }

    expect team.mail_to("kim").is_empty()
  })
}

// The form shows the time only to the minute, and mustn't round the one that's saved.
test "so is one that's made on the page" with scenarios, test_tabs {
  play(() => {
    team = new_team()
    team.plan()
    tab = team.kim.open_tab("/chains")
    tab.click("Change the time")
    tab.type("Where", "The gym")
    tab.click("Save")
    wait(1s)
    expect team.handover_mail_to("bo") == [new_time, new_place]
  })
}

// ## Whatever happens
// Times here are in milliseconds since the scene began.

const readers: List<Text> = ["ann", "bo", "cy", "sam"]

// Something that a person is to be told, which is true from `from` until `until`, if that comes.
data Owed { name: Text, subject: Text, from: Int, until: Int? = none }

// The server's own work takes a little time.
const leeway = 5_000

// Each email has to be the next one that's owed. One may be skipped only if it stopped being true.
fn Team.expect_in_order(self, name: Str, owed: [Owed]) {
  sent = @since.outgoing_calls("MAIL {name}@example.com")
    .filter(call => call.header("subject").starts_with("Your handover"))
  var next = 0
  for news in owed.filter(it => it.name == name) {
    is_next = sent.get(next) is some(call)
      and call.header("subject") == news.subject
      and news.from <= call.at < (news.until else call.at) + leeway
    if is_next { next += 1 } else { expect news.until is not none }
  }

  expect next == sent.size
}

test "however plans change and the relay fails, everyone is told what happened, in order" (
  seed: u32,
) with scenarios {
  set_time_limit(10m)
  play(() => {
    team = new_team()
    var rng = random.new(seed), owed = List<Owed>(), planned: (Int, Venue)? = none
    for turn in 0..30 {
      now = checkpoint().since
      failure: scenarios.PeerResponse = :status([421, 451, 530, 550, 552, 554][rng.below(6)])
      match rng.below(12) {
        0..=3 => {
          (hour, place) = (15 + rng.below(2), Venue(["The shed", "The gym"][rng.below(2)]))
          team.plan(hour: hour, place: place)
          if planned != (hour, place) {
            subject = if planned?.0 == hour { new_place } else { new_time }
            for name in readers { owed.push(Owed { name, subject, from: now }) }
          }

          planned = (hour, place)
        }
        4..=6 => {
          (editor, client) = if rng.below(2) == 0 {
            ("ann", copy team.ann)
          } else {
            ("bo", copy team.bo)
          }

          describe_pair(client, "Edit {turn}")
          for edit news in owed {
            if news.subject != off and news.until is none { news.until = now }
          }

          if planned.take() is not none {
            for name in readers.filter(it => it != editor) {
              owed.push(Owed { name, subject: off, from: now })
            }
          }
        }
        7 => set_peer("smtp", if rng.below(2) == 0 { :down } else { failure }, optional: true)
        8 => set_peer_behavior(
          "smtp",
          Behavior { response: failure, path: "{readers[rng.below(4)]}@example.com" },
          optional: true,
        )
        9 | 10 => set_peer("smtp", :ok, optional: true)
        else => {
          kill()
          start([])
        }
      }

      wait([10s, 1m, 6m][rng.below(3)])
    }

    set_peer("smtp", :ok, optional: true)
    wait(1h, jumps: 30)
    for name in readers { team.expect_in_order(name, owed) }
  })
}

// After a crash or a lost reply, an email may go twice in a row.
test "whatever fails as they go, none is lost or overtaken" with scenarios {
  set_time_limit(5m)
  play(() => {
    team = new_team()
    team.plan()
    wait(1s)
    set_peer("smtp", :down)
    describe_pair(team.ann, "Edited")
    team.plan()
    set_peer("smtp", :ok, optional: true)
    simulate(() => wait(10s))
    wait(1h, jumps: 30)
    for name in ["bo", "cy", "sam"] {
      var mail = List<Text>()
      for subject in team.handover_mail_to(name) {
        if mail.last() != subject { mail.push(subject) }
      }

      expect mail == [new_time, off, new_time]
    }
  })
}

test "a handover that's moved as it's called off is never announced after that" with scenarios {
  set_time_limit(5m)
  play(() => {
    team = new_team()
    team.plan()
    planned = team.kim.send(Server.coaching.open_chains())[0].meeting
    moving = Edit.of(planned, planned.map(it => Meeting { ..it, at: it.at + 1h }))
    simulate(only: [], () => {
      _ = tasks.map_index(2, i => match i {
        0 => team.lee.post_call(Server.coaching.set_meeting(team.chain, moving))
        else => team.ann.post_call(Server.steps.decline(team.chain))
      })

      wait(1s)
    })

    for name in ["bo", "cy", "sam"] {
      mail = team.handover_mail_to(name)
      expect mail.find(off) == mail.size - 1
    }
  })
}
