// An email is tried for as long as it's true, whatever the relay answers and however long it's
// down.
import random
import server/scenarios { Behavior, kill, set_disk_fault, set_peer, set_peer_behavior, start, wait }
import ./coaching
import ./helpers { agree, describe_pair }
import ./mailed_team { Team, new_team, new_team_after }
import ./main { play }

fn refuse(name: Str, status: Int) {
  refusal = Behavior { response: :status(status), path: "{name}@example.com" }
  set_peer_behavior("smtp", refusal, optional: true)
}

test "a runner whose address is refused once is emailed within the hour, once" with scenarios {
  play(() => {
    team = new_team_after(() => refuse("ann", each(552, 550)))
    set_peer("smtp", :ok)
    team.wait_until(10)
    expect team.kinds_to("ann") == ["step"]
    team.wait_until(33)
    expect team.kinds_to("ann") == ["step"]
    for name in ["bo", "cy"] { expect team.mail_to(name) == ["9:00 step"] }
  })
}

test "so is one who's refused until Saturday, unless they agreed on Friday" with scenarios {
  play(() => {
    (team, has_agreed) = (new_team_after(() => refuse("ann", 552)), each(false, true))
    team.wait_until(2 * 24 + 9)
    kill()
    start([])
    team.wait_until(4 * 24 + 9)
    if has_agreed { agree(team.ann) }
    team.wait_until(5 * 24 + 9)
    set_peer("smtp", :ok, optional: true)
    expected: List<Text> = if has_agreed { [] } else { ["step"] }
    for hours in [1, 24] {
      team.wait_until(5 * 24 + 9 + hours)
      expect team.kinds_to("ann") == expected
    }
  })
}

test "after an outage of 76 hours, each runner who hasn't answered gets one email" with scenarios {
  play(() => {
    team = new_team_after(() => set_peer("smtp", :down))
    team.wait_until(24 + 9)
    agree(team.bo)
    team.wait_until(3 * 24 + 13)
    set_peer("smtp", :ok)
    team.wait_until(3 * 24 + 14)
    expect ["ann", "bo", "cy"].map(name => team.kinds_to(name)) == [["step"], [], ["step"]]
  })
}

test "a server that starts on a full disk still answers, and sends its mail once there's room"
    with scenarios {
  play(() => {
    team = new_team_after(() => set_peer("smtp", :down))
    team.plan()
    kill()
    set_disk_fault(:full)
    start([])
    expect team.kim.send(Server.coaching.open_chains()).size == 1
    team.wait_until(10)
    set_disk_fault(:ok)
    set_peer("smtp", :ok)
    team.wait_until(11)
    expect team.kinds_to("ann").sorted() == ["Your handover has a new time", "step"]
  })
}

const everyone: List<Text> = ["ann", "bo", "cy", "sam", "kim", "lee"]
const statuses: List<Int> = [421, 450, 451, 452, 500, 530, 535, 550, 551, 552, 553, 554]

// Each kind of email that can stop being true is set off while some people's mail is failing.
test "whoever is refused, however and for however long, gets what's true, and delays nobody" (
  seed: u32,
) with scenarios {
  set_time_limit(10m)
  play(() => {
    var rng = random.new(seed)
    (team, is_down) = (new_team(), rng.below(5) == 0)
    (is_reminded, is_agreed) = (rng.below(2) == 0, rng.below(2) == 0)
    refused = everyone.filter(_ => is_down or rng.below(3) == 0)
    team.wait_until(11)
    for name in refused { refuse(name, statuses[rng.below(statuses.size)]) }
    if is_down { set_peer("smtp", :down) }

    // They're spaced out, so that each comes after the relay has refused the one before.
    if is_reminded {
      team.kim.send(Server.coaching.remind(team.chain))
    } else {
      describe_pair(team.ann, "Edited")
    }

    for hour in [15, 16] {
      wait(1s)
      team.plan(hour: hour)
    }

    wait(1s)
    if is_agreed {
      for runner in [copy team.ann, copy team.bo, copy team.cy] { agree(runner) }
    }

    // By 11:00:10, everyone else has it all.
    wait(5s)
    step: Text = if is_reminded { "reminder" } else { "step" }
    for name in everyone {
      expected = if refused.has(name) { [] } else { owed_to(name, step, is_agreed) }
      expect team.latest_kinds_to(name) == expected
    }

    if rng.below(2) == 0 {
      kill()
      start([])
    }

    wait([1m, 3h, 80h, 1000h][rng.below(4)], jumps: 20)
    set_peer("smtp", :ok, optional: true)
    wait(1h, jumps: 20)
    for name in everyone {
      is_answered = is_agreed and refused.has(name)
      expect team.latest_kinds_to(name)
        == owed_to(name, if is_answered { none } else { step }, is_agreed)
    }
  })
}

// What the person has been sent since the runners' emails at 9:00, in the order of the alphabet.
fn Team.latest_kinds_to(self, name: Str) -> List<Text> {
  @mail_to(name).filter(it => it != "9:00 step").map(it => Text(it.cut(' ').1 else never)).sorted()
}

fn owed_to(name: Str, step: Text?, is_agreed: Bool) -> List<Text> {
  if name is "kim" | "lee" {
    return if is_agreed { ["A chain is ready for its handover"] } else { [] }
  }

  var owed: List<Text> = ["Your handover has a new time", "Your handover has a new time"]
  if name != "sam" and step is some(kind) { owed.push(kind) }
  owed
}

// The relay's answer may be one that's also used for trouble of its own, such as a missing login.
test "a runner who's refused again and again doesn't delay the coaches' email" with scenarios {
  play(() => {
    team = new_team()
    team.wait_until(11)
    refuse("ann", each(421, 451, 530, 552))
    for _ in 0..20 { team.kim.send(Server.coaching.remind(team.chain)) }
    wait(1s)
    for runner in [copy team.ann, copy team.bo, copy team.cy] { agree(runner) }
    wait(1s)
    expect team.mail_to("kim") == ["11:00 A chain is ready for its handover"]
  })
}
