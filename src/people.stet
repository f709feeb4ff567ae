// What coaches do to other people's accounts. Each can change those of a lower rank, and head
// coaches can also demote or disable each other. Nobody can change their own, so a head coach is
// always left.
//
// Nothing here sets a password or an address, since whoever can do that can sign in as anyone, and
// read what's private to them. People choose their own passwords, by a link that's mailed to them.
import calls
import fields
import server/backend { After, Staff, Tx }
import server/members
import server/password_reset
import ./account
import ./account { UserName }
import ./account_mail
import ../share/roles
import ../share/roles { Role }
import ./state { database, State }

// If the role went to whoever joined first, a stranger could take over a new server. A new
// ADMIN_EMAIL adds another head coach, who can then disable the old ones.
pub fn add_first_head_coach() {
  members.add_admin_from_env_with(
    "ADMIN_EMAIL",
    "ADMIN_PASSWORD",
    database,
    Role.head_coach.rank,
    (draft, admin) => { draft.state.names.insert(admin.id, "Head coach") },
  )
}

pub data Person {
  key id: Text,
  name: Text,
  email: Text,
  role: Role,
  is_invited: Bool,
  is_disabled: Bool,
  may_change: Bool,
}

pub Person is fields.Fields  // for the page's table

export query list(staff: Staff) -> List<Person> {
  database.members().list().items.map(member => Person {
    id: member.id,
    name: account.name_of(database.state(), member.id),
    email: member.name,
    role: roles.with_rank(member.role),
    is_invited: member.invited,
    is_disabled: member.disabled,
    may_change: member.role < staff.role
      or (member.role == staff.role
        and staff.role >= Role.head_coach.rank
        and member.id != staff.id),
  })
}

export query newcomer_count(_: Staff) -> Int {
  database.members()
    .list().items
    .count(member => member.role == Role.newcomer.rank and not member.disabled)
}

// Adds a member, and mails them a link. Until they've used it, inviting them again sends a new one.
// Checking the mail settings needs a port, which a transaction can't use. So this returns `After`,
// and Invitation's `save` is the transaction.
export mutation invite(_: Staff, name: UserName, email: Text, role: Role) -> After<Invitation, ()> {
  account_mail.check_can_send()
  After(Invitation { name, email, role })
}

data Invitation { name: UserName, email: Text, role: Role }

Invitation is backend.Change {
  fn save(self, staff: Staff, edit db: State, edit tx: Tx) {
    member = password_reset.invite(edit tx, @email, members.as_staff(staff), database)
    give_role(staff, edit tx, member.id, @role)
    db.names.put(member.id, @name)
  }
}

// Removes someone who hasn't accepted, which ends their link and frees their address.
export mutation withdraw(staff: Staff, edit db: State, edit tx: Tx, id: Text) {
  withdraw_invitation(staff, edit db, edit tx, id)
}

fn withdraw_invitation(staff: Staff, edit db: State, edit tx: Tx, id: Str) {
  members.withdraw_invitation(edit tx, id, members.as_staff(staff), database)
  db.names.remove(id)
}

// For a head coach who is being removed. Any of these could be for another address of theirs, and
// who sent it wouldn't tell, since they could have promoted someone else's invitee.
fn withdraw_coach_invitations(staff: Staff, edit db: State, edit tx: Tx) {
  for member in tx.members.list().items {
    if member.invited and member.role >= Role.coach.rank {
      withdraw_invitation(staff, edit db, edit tx, member.id)
    }
  }
}

fn is_accepted_head_coach(tx: Tx, id: Str) -> Bool {
  tx.members.get(id) is some(member) and member.role >= Role.head_coach.rank and not member.invited
}

// This refuses if another coach got there first, so that it can't undo their choice.
export mutation let_in(staff: Staff, edit _db: State, edit tx: Tx, id: Text, role: Role) {
  member = tx.members.get(id) else fail calls.not_found()
  if member.role != Role.newcomer.rank { fail calls.invalid("They've already been let in.") }
  give_role(staff, edit tx, id, role)
}

export mutation set_role(staff: Staff, edit db: State, edit tx: Tx, id: Text, role: Role) {
  is_demotion = is_accepted_head_coach(tx, id) and role is not :head_coach
  give_role(staff, edit tx, id, role)
  if is_demotion { withdraw_coach_invitations(staff, edit db, edit tx) }
  match role {
    :newcomer => db.remove_leaver(edit tx, id)
    :supporter | :coach | :head_coach => db.remove_from_line(edit tx, id)
    :runner => {}
  }
}

fn give_role(staff: Staff, edit tx: Tx, id: Str, role: Role) {
  if role.is_coach() { state.check_head_coach(staff.role) }
  members.set_role(edit tx, id, role.rank, members.as_staff(staff), database)
}

// For someone who has left. They're signed out and can't sign in, and their past chains stay.
export mutation set_disabled(
  staff: Staff,
  edit db: State,
  edit tx: Tx,
  id: Text,
  is_disabled: Bool,
) {
  if is_disabled {
    members.disable(edit tx, id, members.as_staff(staff), database)
    if is_accepted_head_coach(tx, id) { withdraw_coach_invitations(staff, edit db, edit tx) }
    db.remove_leaver(edit tx, id)
  } else {
    members.enable(edit tx, id, members.as_staff(staff), database)
  }
}
