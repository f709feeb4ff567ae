// What becomes of the invitations that are out when a head coach is disabled or demoted.
import test_tabs { css }
import server/scenarios { TestClient, anonymous, checkpoint, wait }
import ../share/roles { Role }
import ./account { mailed_code, signed_in }
import ./main { play }
import ./people { coach, id_of, invited }
import ./reset

// Returns the code in the invitation's link.
fn invite(sender: TestClient, name: Str, role: Role) -> Text {
  since = checkpoint()
  sender.send(Server.people.invite(name, "{name}@example.com", role))
  mailed_code(name, since)
}

// Returns whether the link worked.
fn accept(code: Str) -> Bool {
  anonymous().post_call(Server.reset.set_password(code, "a-password")).status() == 200
}

fn role_of(name: Str) -> Role { signed_in(name).send(Server.account.me()).role }

fn invitees(staff: TestClient) -> List<Text> {
  staff.send(Server.people.list()).filter(it => it.is_invited).map(it => it.name).sorted()
}

test "disabling or demoting a head coach withdraws every invitation to be a coach" with scenarios {
  play(() => {
    (jo, (pat, pat_id), kim) = (signed_in("admin"), invited("pat", :head_coach), coach("kim"))
    (a, b) = (invite(pat, "a", :head_coach), invite(pat, "b", :runner))
    pat.send(Server.people.set_role(id_of(pat, "b"), :head_coach))
    (c, d) = (invite(pat, "c", :runner), invite(jo, "d", :coach))

    match each(none, some(Role.coach), some(Role.supporter)) {
      none => jo.send(Server.people.set_disabled(pat_id, true))
      some(role) => jo.send(Server.people.set_role(pat_id, role))
    }

    for code in [a, b, d] { expect not accept(code) }
    expect invitees(jo) == ["c"] and scenarios.stored_rows("names").size == 4

    // By now a reset would be mailed to anyone who still had an account.
    wait(11m)
    since = checkpoint()
    for name in ["a", "b", "d"] {
      anonymous().send(Server.reset.send_link("{name}@example.com"))
    }

    wait(1m)
    expect since.outgoing_calls("MAIL").is_empty()

    expect accept(c) and role_of("c") is :runner
    expect kim.send(Server.account.me()).role is :coach
    expect accept(invite(jo, "d", :coach)) and role_of("d") is :coach
    jo.send(Server.people.set_disabled(pat_id, false))
    expect invitees(jo).is_empty()
  })
}

test "disabling a coach, or demoting a head coach who hasn't accepted, withdraws nothing"
    with scenarios {
  play(() => {
    (jo, (kim, kim_id)) = (signed_in("admin"), invited("kim", :coach))
    codes = [invite(jo, "a", :head_coach), invite(jo, "d", :coach), invite(kim, "c", :runner)]
    jo.send(Server.people.set_disabled(kim_id, true))
    jo.send(Server.people.set_role(id_of(jo, "a"), :coach))
    for code in codes { expect accept(code) }
    expect ["a", "d", "c"].map(name => role_of(name)) == [:coach, :coach, :runner]
  })
}

test "the question warns of that just when it would happen" with scenarios, test_tabs {
  play(() => {
    (jo, _, _) = (signed_in("admin"), invited("pat", :head_coach), coach("kim"))
    _ = (invite(jo, "a", :head_coach), invite(jo, "d", :coach))
    name = each("pat", "kim", "a")
    (choice, button) = each(("Disable", "Disable account"), ("Make runner", "Change role"))
    office = jo.open_tab("/people")
    office.click("Change {name}")
    office.click(choice)
    warning = "Every unaccepted invitation to be a coach or a head coach will be withdrawn"
    expect office.texts(css("dialog[open]"))[0].contains(warning) == (name == "pat")
    office.click(button)
    expect office.is_visible("d@example.com") == (name != "pat")
  })
}
