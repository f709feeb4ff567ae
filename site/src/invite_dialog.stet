// Invites someone by email, with one of the roles that this coach may give.
import widgets/dialog
import ../../share/roles { Role }
import ../../src/people
import ./layout { Field }

pub view InviteDialog(roles: List<Role>, on.close) {
  <dialog.Dialog aria-label="Invitation" on.close={on.close()}>
    <form
      on.submit={
        await Server.people.invite(form)
        await on.close()
      }
    >
      <h2>"Send an invitation"</h2>
      <Field label="Their name" name="name" required autocomplete="off"/>
      <Field label="Their email" name="email" type="email" required autocomplete="off"/>
      <label>
        "Their role"
        <select name="role" value="runner">
          for role in roles key role { <option value={role}>{role.label}</option> }
        </select>
      </label>
      if roles.has(:head_coach) {
        <p class="muted">"A head coach can demote or disable any other, including you."</p>
      }
      <footer>
        <button type="button" on.click={on.close()}>"Cancel"</button>
        <button class="primary">"Invite"</button>
      </footer>
    </form>
  </dialog.Dialog>
}
