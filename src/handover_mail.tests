// The emails about handovers, which each person has to get in order.
import calls { Edit }
import server/scenarios { kill, set_peer, start, wait }
import ../share/meeting { Meeting, Venue }
import ./coaching
import ./helpers { chain_id, describe_pair }
import ./mailed_team { Team, new_team }
import ./main { play }
import ./steps

const new_time = "Your handover has a new time"
const off = "Your handover is off"

// Kim plans the handover of the chain that's open, for this hour on Friday.
fn Team.plan(self, hour: Int = 15, place: Venue = "The shed") {
  chain = copy @kim.send(Server.coaching.open_chains())[0]
  at = (Moment.checked_from_ms(@since.at) else never) + 96h + 1h * (hour - 9)
  _ = @kim.send(Server.coaching.set_meeting(chain.id, Edit.of(chain.meeting, Meeting {
    at,
    place,
  })))
}

fn Team.handover_mail_to(self, name: Str) -> List<Text> {
  @kinds_to(name).filter(it => it.starts_with("Your handover"))
}

// Kim planned the handover at 10:00, and everyone was told. It's now 11:00.
fn planned_team() -> Team {
  team = new_team()
  team.wait_until(10)
  team.plan()
  team.wait_until(11)
  team
}

test "the news of a handover waits for a deferred one that the last is off" with scenarios {
  play(() => {
    team = planned_team()
    set_peer("smtp", :status(each(451, 552)))
    describe_pair(team.ann, "Edited")
    wait(10s)
    set_peer("smtp", :ok)
    wait(10s)
    team.plan()
    team.wait_until(12, minute: 1)
    for name in ["bo", "cy", "sam"] {
      expect team.handover_mail_to(name) == [new_time, off, new_time]
    }

    expect team.handover_mail_to("ann") == [new_time, new_time]
  })
}

test "that order outlasts an outage and a restart" with scenarios {
  play(() => {
    team = planned_team()
    set_peer("smtp", :down)
    team.wait_until(11, minute: 10)
    team.cy.send(Server.steps.decline(team.chain))
    team.wait_until(11, minute: 20)
    team.plan()
    team.wait_until(11, minute: 30)
    kill()
    start([])
    team.wait_until(12)
    set_peer("smtp", :ok)
    team.wait_until(13)
    for name in ["ann", "bo", "sam"] {
      expect team.handover_mail_to(name) == [new_time, off, new_time]
    }

    expect team.handover_mail_to("cy") == [new_time]
  })
}

test "an email whose chain has ended is dropped, and holds nothing back" with scenarios {
  play(() => {
    team = planned_team()
    set_peer("smtp", :down)
    team.plan(hour: 16)
    describe_pair(team.ann, "Edited")
    team.plan()
    team.wait_until(12)
    set_peer("smtp", :ok)
    team.wait_until(13)
    expect team.handover_mail_to("bo") == [new_time, off, new_time]
  })
}

test "only the news that a handover is off is given up, after three days, and holds nothing back"
    with scenarios {
  play(() => {
    (team, hours) = (planned_team(), each(71, 73))
    set_peer("smtp", each(:down, :status(552)))
    for note in ["Edited", "Edited again"] {
      describe_pair(team.ann, note)
      team.plan()
    }

    team.wait_until(50)
    kill()
    start([])
    team.wait_until(11 + hours)
    set_peer("smtp", :ok)
    team.wait_until(12 + hours)
    expected: List<Text> = if hours < 72 {
      [new_time, off, off, new_time]
    } else {
      [new_time, new_time]
    }

    expect team.handover_mail_to("bo") == expected
  })
}

test "those three days begin at the first failure, however long the server was down"
    with scenarios {
  play(() => {
    team = planned_team()
    start(["MAIL_FROM="])  // It then runs, but tries no mail.
    describe_pair(team.ann, "Edited")
    kill()
    team.wait_until(100)
    set_peer("smtp", :status(451))
    start(["MAIL_FROM=app@example.com"])
    team.wait_until(101)
    set_peer("smtp", :ok)
    team.wait_until(102)
    expect team.handover_mail_to("bo") == [new_time, off]
  })
}
