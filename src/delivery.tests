// An email is tried for as long as it's true, whatever the relay answers and however long it's
// down.
import server/scenarios { Behavior, kill, set_peer, set_peer_behavior, start, wait }
import ./helpers { agree, chain_id, offer }
import ./mailed_team { Team, new_team_after }
import ./main { play }

fn refuse(name: Str, status: Int) {
  refusal = Behavior { response: :status(status), path: "{name}@example.com" }
  set_peer_behavior("smtp", refusal, optional: true)
}

test "a runner whose address is refused once is emailed within the hour, once" with scenarios {
  play(() => {
    team = new_team_after(() => refuse("ann", each(552, 550)))
    set_peer("smtp", :ok)
    team.wait_until(10)
    expect team.kinds_to("ann") == ["step"]
    team.wait_until(33)
    expect team.kinds_to("ann") == ["step"]
    for name in ["bo", "cy"] { expect team.mail_to(name) == ["9:00 step"] }
  })
}

test "so is one who's refused until Saturday, unless they agreed on Friday" with scenarios {
  play(() => {
    (team, has_agreed) = (new_team_after(() => refuse("ann", 552)), each(false, true))
    team.wait_until(2 * 24 + 9)
    kill()
    start([])
    team.wait_until(4 * 24 + 9)
    if has_agreed { agree(team.ann) }
    team.wait_until(5 * 24 + 9)
    set_peer("smtp", :ok, optional: true)
    expected: List<Text> = if has_agreed { [] } else { ["step"] }
    for hours in [1, 24] {
      team.wait_until(5 * 24 + 9 + hours)
      expect team.kinds_to("ann") == expected
    }
  })
}

test "after an outage of 76 hours, each runner who hasn't answered gets one email" with scenarios {
  play(() => {
    team = new_team_after(() => set_peer("smtp", :down))
    team.wait_until(24 + 9)
    agree(team.bo)
    team.wait_until(3 * 24 + 13)
    set_peer("smtp", :ok)
    team.wait_until(3 * 24 + 14)
    expect ["ann", "bo", "cy"].map(name => team.kinds_to(name)) == [["step"], [], ["step"]]
  })
}
