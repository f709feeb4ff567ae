// What becomes of the invitations that are out when a head coach is disabled or demoted.
import random
import tasks
import test_tabs { css }
import server/scenarios { TestClient, anonymous, checkpoint, wait }
import ../share/roles { Role }
import ./account { mailed_code, signed_in }
import ./main { play }
import ./people { Person, coach, id_of, invited }
import ./reset

// Returns the code in the invitation's link.
fn invite(sender: TestClient, name: Str, role: Role) -> Text {
  since = checkpoint()
  sender.send(Server.people.invite(name, "{name}@example.com", role))
  mailed_code(name, since)
}

// Returns whether the link worked.
fn accept(code: Str) -> Bool {
  anonymous().post_call(Server.reset.set_password(code, "a-password")).status() == 200
}

fn role_of(name: Str) -> Role { signed_in(name).send(Server.account.me()).role }

fn invitees(staff: TestClient) -> List<Text> {
  staff.send(Server.people.list()).filter(it => it.is_invited).map(it => it.name).sorted()
}

test "disabling or demoting a head coach withdraws every invitation to be a coach" with scenarios {
  play(() => {
    (jo, (pat, pat_id), kim) = (signed_in("admin"), invited("pat", :head_coach), coach("kim"))
    (a, b) = (invite(pat, "a", :head_coach), invite(pat, "b", :runner))
    pat.send(Server.people.set_role(id_of(pat, "b"), :head_coach))
    (c, d) = (invite(pat, "c", :runner), invite(jo, "d", :coach))

    match each(none, some(Role.coach), some(Role.supporter)) {
      none => jo.send(Server.people.set_disabled(pat_id, true))
      some(role) => jo.send(Server.people.set_role(pat_id, role))
    }

    for code in [a, b, d] { expect not accept(code) }
    expect invitees(jo) == ["c"] and scenarios.stored_rows("names").size == 4

    // By now a reset would be mailed to anyone who still had an account.
    wait(11m)
    since = checkpoint()
    for name in ["a", "b", "d"] {
      anonymous().send(Server.reset.send_link("{name}@example.com"))
    }

    wait(1m)
    expect since.outgoing_calls("MAIL").is_empty()

    expect accept(c) and role_of("c") is :runner
    expect kim.send(Server.account.me()).role is :coach
    expect accept(invite(jo, "d", :coach)) and role_of("d") is :coach
    jo.send(Server.people.set_disabled(pat_id, false))
    expect invitees(jo).is_empty()
  })
}

test "disabling a coach, or demoting a head coach who hasn't accepted, withdraws nothing"
    with scenarios {
  play(() => {
    (jo, (kim, kim_id)) = (signed_in("admin"), invited("kim", :coach))
    codes = [invite(jo, "a", :head_coach), invite(jo, "d", :coach), invite(kim, "c", :runner)]
    jo.send(Server.people.set_disabled(kim_id, true))
    jo.send(Server.people.set_role(id_of(jo, "a"), :coach))
    for code in codes { expect accept(code) }
    expect ["a", "d", "c"].map(name => role_of(name)) == [:coach, :coach, :runner]
  })
}

test "the question warns of that just when it would happen" with scenarios, test_tabs {
  play(() => {
    (jo, _, _) = (signed_in("admin"), invited("pat", :head_coach), coach("kim"))
    _ = (invite(jo, "a", :head_coach), invite(jo, "d", :coach))
    name = each("pat", "kim", "a")
    (choice, button) = each(("Disable", "Disable account"), ("Make runner", "Change role"))
    office = jo.open_tab("/people")
    office.click("Change {name}")
    office.click(choice)
    warning = "Every unaccepted invitation to be a coach or a head coach will be withdrawn"
    expect office.texts(css("dialog[open]"))[0].contains(warning) == (name == "pat")
    office.click(button)
    expect office.is_visible("d@example.com") == (name != "pat")
  })
}

// ## Whatever the head coaches do

fn is_in_charge(person: Person) -> Bool {
  person.role is :head_coach and not person.is_invited and not person.is_disabled
}

fn coaches(everyone: [Person]) -> List<Text> {
  everyone.filter(it => it.role.is_coach() and not it.is_invited).map(it => it.id)
}

// Head coaches invite people, change roles, and disable and enable accounts at random. Whenever one
// of them is no longer in charge, every link that's out is tried.
test "once a head coach is out, no earlier link makes a coach, and no other invitation is lost" (
  seed: u32,
) with scenarios {
  set_time_limit(5m)
  play(() => {
    for name in ["pat", "lee"] { _ = invited(name, :head_coach) }
    var rng = random.new(seed), links = Map<Text, Text>(), boss = signed_in("admin")
    for turn in 0..25 {
      before = boss.send(Server.people.list())
      heads = before.filter(is_in_charge)
      actor = copy heads[rng.below(heads.size)]
      boss = signed_in(actor.email.cut('@').0)
      others = before.filter(it => it.id != actor.id)
      target = copy others[rng.below(others.size)]
      role = if rng.below(2) == 0 { Role.head_coach } else { Role.all[rng.below(Role.all.size)] }
      match rng.below(8) {
        0..=2 => links["p{turn}"] = invite(boss, "p{turn}", role)
        3..=5 => boss.send(Server.people.set_role(target.id, role))
        else => boss.send(Server.people.set_disabled(target.id, not target.is_disabled))
      }

      after = boss.send(Server.people.list())
      lost = before.filter(person => not after.any(it => it.id == person.id))
      if not lost.is_empty() { expect target.role is :head_coach and not target.is_invited }
      expect lost.all(it => it.is_invited and it.role.is_coach())
      if after.count(is_in_charge) >= heads.size { continue }

      // A disabled invitation could be enabled later.
      for person in after.filter(it => it.is_invited and it.is_disabled) {
        expect not person.role.is_coach()
      }

      for _, code in links { _ = accept(code) }
      links.clear()
      expect coaches(boss.send(Server.people.list())) == coaches(after)
    }
  })
}

test "an invitation that's sent as its head coach is removed doesn't outlast them" with scenarios {
  set_time_limit(5m)
  play(() => {
    (jo, (pat, pat_id)) = (signed_in("admin"), invited("pat", :head_coach))
    _ = invite(pat, "b", :runner)
    (b_id, is_disabled) = (id_of(pat, "b"), each(true, false))
    simulate(only: [], () => {
      _ = tasks.map_index(3, i => match i {
        0 => pat.post_call(Server.people.invite("a", "a@example.com", :head_coach))
        1 => pat.post_call(Server.people.set_role(b_id, :head_coach))
        else => jo.post_call(
          if is_disabled {
            Server.people.set_disabled(pat_id, true)
          } else {
            Server.people.set_role(pat_id, :coach)
          }
        )
      })
    })

    everyone = jo.send(Server.people.list())
    expect everyone.count(is_in_charge) == 1
    expect not everyone.any(it => it.is_invited and it.role.is_coach())
  })
}
