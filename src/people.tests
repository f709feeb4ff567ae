import tasks
import test_tabs { css }
import server/scenarios { TestClient, anonymous, becomes_true, checkpoint }
import ./account { joined, mailed_code, signed_in }
import ./main { play }
import ./people
import ./reset
import ../share/roles { Role }
import ./requests

// Returns someone whom the head coach has invited, and their account's id.
pub fn invited(name: Str, role: Role = :runner) -> (TestClient, Text) {
  (admin, since) = (signed_in("admin"), checkpoint())
  admin.send(Server.people.invite(name, "{name}@example.com", role))
  anonymous().send(Server.reset.set_password(mailed_code(name, since), "a-password"))
  (signed_in(name), id_of(admin, name))
}

pub fn id_of(staff: TestClient, name: Str) -> Text {
  address = "{name.lower_ascii()}@example.com"
  everyone = staff.send(Server.people.list())
  copy (everyone.first_where(it => it.email.lower_ascii() == address) else panic("not listed")).id
}

pub fn runner(name: Str) -> TestClient { invited(name, :runner).0 }
pub fn supporter(name: Str) -> TestClient { invited(name, :supporter).0 }
pub fn coach(name: Str) -> TestClient { invited(name, :coach).0 }

test "a newcomer waits until a coach lets them in, which happens once" with scenarios, test_tabs {
  play(() => {
    (ann, kim) = (joined("ann"), coach("kim"))
    expect ann.send(Server.requests.mine()) fails e and e.kind is :forbidden
    letting_in = Server.people.let_in(id_of(kim, "ann"), :supporter)
    expect ann.send(letting_in) fails e and e.kind is :forbidden

    tab = ann.open_tab("/")
    expect tab.is_visible("Welcome, ann")
    office = kim.open_tab("/")
    office.click("1 person is waiting to be let in")
    office.click("Let ann in as a runner")
    expect becomes_true(15s, () => tab.address() == "/spikes")
    expect kim.send(letting_in) fails e and e.message == "They've already been let in."
    expect ann.send(Server.account.me()).role is :runner
  })
}

test "a head coach invites a coach, demotes them, and disables them" with scenarios, test_tabs {
  play(() => {
    (office, since) = (signed_in("admin").open_tab("/people"), checkpoint())
    office.click("Invite someone")
    office.type("Their name", "ann")
    office.type("Their email", "ann@example.com")
    office.type("Their role", "Coach")
    office.click("Invite")
    anonymous().send(Server.reset.set_password(mailed_code("ann", since), "a-password"))

    ann = signed_in("ann")
    expect ann.send(Server.people.list()).size == 2
    office.click("Change ann")
    office.click("Make supporter")
    office.click("Change role")
    expect ann.send(Server.people.list()) fails e and e.kind is :forbidden
    expect office.texts(css("tbody .badge")) == ["Supporter", "Head coach"]

    office.click("Change ann")
    office.click("Disable")
    office.click("Disable account")
    expect ann.send(Server.people.list()) fails e and e.kind is :signed_out
  })
}

test "a coach can't appoint a coach, or change their equals or a head coach" with scenarios {
  play(() => {
    (ann, _, (_, cy_id)) = (coach("ann"), coach("bo"), invited("cy", :newcomer))
    role = each(Role.coach, Role.head_coach)
    expect ann.send(Server.people.invite("di", "di@example.com", role)) fails e
      and e.kind is :forbidden
    expect ann.send(Server.people.let_in(cy_id, role)) fails e and e.kind is :forbidden
    expect ann.send(Server.people.set_role(cy_id, role)) fails e and e.kind is :forbidden
    for person in ann.send(Server.people.list()) {
      if person.id == cy_id { continue }
      expect ann.send(Server.people.set_role(person.id, :runner)) fails e and e.kind is :forbidden
      expect ann.send(Server.people.set_disabled(person.id, true)) fails e and e.kind is :forbidden
    }
  })
}

test "a head coach can disable another, even the first, but not themselves" with scenarios {
  play(() => {
    ((ann, ann_id), first) = (invited("ann", :head_coach), signed_in("admin"))
    ann.send(Server.people.set_disabled(id_of(ann, "admin"), true))
    expect first.send(Server.people.list()) fails e and e.kind is :signed_out
    expect ann.send(Server.people.set_disabled(ann_id, true)) fails e and e.kind is :forbidden
  })
}

test "a withdrawn invitation's link is dead, and its address is free again"
    with scenarios, test_tabs {
  play(() => {
    (kim, since) = (coach("kim"), checkpoint())
    kim.send(Server.people.invite("Ann", "ann@example.com", :runner))
    (code, id) = (mailed_code("ann", since), id_of(kim, "ann"))

    office = kim.open_tab("/people")
    office.click("Change Ann")
    office.click("Withdraw invitation")
    expect not office.is_visible("ann@example.com")
    expect kim.send(Server.people.list()).map(it => it.name).sorted() == ["Head coach", "kim"]
    expect anonymous().send(Server.reset.set_password(code, "a-password")) fails e
      and e.kind is :invalid
    expect kim.send(Server.people.withdraw(id)) fails e and e.kind is :not_found

    // Whoever joins with that address gets neither the invitation's name nor its role.
    me = joined("ann").send(Server.account.me())
    expect me.name == "ann" and me.role is :newcomer
  })
}

test "only a coach who outranks an invitation can withdraw it, and only until it's accepted"
    with scenarios {
  play(() => {
    (admin, kim, (bo, bo_id)) = (signed_in("admin"), coach("kim"), invited("bo"))
    admin.send(Server.people.invite("Ann", "ann@example.com", :runner))
    admin.send(Server.people.invite("Lee", "lee@example.com", :coach))
    before = admin.send(Server.people.list())

    expect bo.send(Server.people.withdraw(id_of(kim, "ann"))) fails e and e.kind is :forbidden
    expect kim.send(Server.people.withdraw(id_of(kim, "lee"))) fails e and e.kind is :forbidden
    expect kim.send(Server.people.withdraw(bo_id)) fails e and e.code == "in_use"
    expect admin.send(Server.people.list()) == before
  })
}

test "if an invitation is accepted as it's withdrawn, just one of those happens" with scenarios {
  play(() => {
    (kim, since) = (coach("kim"), checkpoint())
    kim.send(Server.people.invite("Ann", "ann@example.com", :runner))
    (code, id) = (mailed_code("ann", since), id_of(kim, "ann"))
    simulate(only: [], () => {
      replies = tasks.map_index(2, i => match i {
        0 => anonymous().post_call(Server.reset.set_password(code, "a-password"))
        else => kim.post_call(Server.people.withdraw(id))
      })

      expect replies.count(reply => reply.status() == 200) == 1
      expect kim.send(Server.people.list()).any(it => it.name == "Ann")
        == (replies[0].status() == 200)
    })
  })
}
