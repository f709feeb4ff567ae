// The coaches' list of accounts. For anyone else the query is refused, and they get the error page.
import avatar { Avatar }
import icons { Icon }
import extra/data_table { DataTable }
import widgets/dialog
import widgets/menus
import ../../share/roles { Role }
import ../../src/account
import ../../src/people { Person }
import ./invite_dialog { InviteDialog }
import ./layout { Shell }

view PeopleScreen() at "/people" in Shell {
  live everyone = await Server.people.list()
  live me = await Server.account.me()
  live newcomers = @everyone.filter(is_waiting)
  live roles =
    Role.all.filter(role => role != :newcomer and (@me.role is :head_coach or not role.is_coach()))
  var is_inviting = false

  <title>"People"</title>
  <header>
    <hgroup><h1>"People"</h1><p>"Nobody sees anything until a coach lets them in."</p></hgroup>
    <button class="primary" on.click={@is_inviting = true}>"Invite someone"</button>
  </header>
  if not @newcomers.is_empty() {
    <div class="card stack">
      <h2>"Waiting to be let in"</h2>
      <ul class="list">
        for person in @newcomers { <NewcomerRow person={person}/> }
      </ul>
    </div>
  }
  <PeopleTable people={@everyone.filter(person => not is_waiting(person))} roles={@roles}/>
  if @is_inviting {
    <InviteDialog roles={@roles} on.close={@is_inviting = false}/>
  }
}

fn is_waiting(person: Person) -> Bool { person.role is :newcomer and not person.is_disabled }

view NewcomerRow(person: Person) {
  <li tabindex="-1">
    <Avatar name={person.name}/>
    <div>{person.name} <small>{person.email}</small></div>
    <span class="row">
      for role in [Role.runner, Role.supporter] key role {
        <button
          aria-label="Let {person.name} in as a {role.name}"
          on.click={await Server.people.let_in(person.id, role)}
        >
          "Let in as a {role.name}"
        </button>
      }
      <button class="ghost" aria-label="Turn {person.name} away" on.click={await disable(person)}>
        "Turn away"
      </button>
    </span>
  </li>
}

view PeopleTable(people: List<Person>, roles: List<Role>) {
  live columns = [
    data_table.column("name", "Name"),
    data_table.column("email", "Email"),
    data_table.column("role", "Role"),
    data_table.actions_column("Change"),
  ]
  live table = data_table.table(people, person => person.id, @columns, default_sort: "name")

  <DataTable table={@table} label="People">
    view cell(person, field) {
      match field {
        "role" => <Standing person={person}/>
        "actions" => if person.may_change { <PersonMenu person={person} roles={roles}/> }
        else => "{@table.cell_text(person, field)}"
      }
    }
  </DataTable>
}

view Standing(person: Person) {
  <span class="row">
    <span class="badge" class.primary={person.role.is_coach()}>{person.role.label}</span>
    if person.is_disabled { <small class="danger">"Disabled"</small> }
    if person.is_invited { <small class="muted">"Invited"</small> }
  </span>
}

view PersonMenu(person: Person, roles: List<Role>) {
  <menus.Menu aria-label="Change {person.name}" class="ghost icon small">
    view label() { <Icon name={icons.ellipsis}/> }
    for role in roles if role != person.role key role {
      <menus.MenuItem on.click={await change_role(person, role)}>
        "Make {role.label.lower_ascii()}"
      </menus.MenuItem>
    }
    if person.is_disabled {
      <menus.MenuItem on.click={await Server.people.set_disabled(person.id, false)}>
        "Enable"
      </menus.MenuItem>
    } else {
      <menus.MenuItem on.click={await disable(person)}>"Disable"</menus.MenuItem>
    }
    if person.is_invited {
      <menus.MenuItem on.click={await Server.people.withdraw(person.id)}>
        "Withdraw invitation"
      </menus.MenuItem>
    }
  </menus.Menu>
}

fn is_accepted_head_coach(person: Person) -> Bool {
  person.role is :head_coach and not person.is_invited
}

const invitations_warning =
  "Every unaccepted invitation to be a coach or a head coach will be withdrawn, whoever sent it."

fn change_role(person: Person, role: Role) {
  question = "Make {person.name} a {role.label.lower_ascii()}?"
  detail = if person.role is :runner {
    "If they're in line for a pair, they lose their place."
  } else if is_accepted_head_coach(person) {
    invitations_warning
  } else {
    ""
  }

  if await dialog.confirm(question, detail, accept: "Change role") {
    await Server.people.set_role(person.id, role)
  }
}

fn disable(person: Person) {
  var detail: Text = "They won't be able to sign in, and their request and offers are withdrawn."
  if is_accepted_head_coach(person) { detail.add(" {invitations_warning}") }
  if await dialog.confirm(
    "Disable {person.name}?",
    detail,
    accept: "Disable account",
    is_destructive: true,
  ) {
    await Server.people.set_disabled(person.id, true)
  }
}
