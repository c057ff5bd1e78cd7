// Invites someone by email. Only an admin can offer a role other than patron.
import widgets/dialog
import widgets/toasts
import ../../src/people
import ../../src/roles { Role }
import ./form_parts { DialogFooter, Field }
import ./role_label { role_label }

pub view InviteDialog(is_admin: Bool, on.close) {
  <dialog.Dialog aria-label="Invite someone" on.close={on.close()}>
    <form
      on.submit={
        await Server.people.invite(form)
        toasts.show("They'll get an email with a link to choose a password.", kind: :success)
        on.close()
      }
    >
      <h2>"Invite someone"</h2>
      <Field label="Their name" name="name" required autocomplete="off"/>
      <Field label="Their email" name="email" type="email" required autocomplete="off"/>
      <label>
        "Their role"
        <select name="role">
          for role in Role.all.filter(it => is_admin or it is :patron) key role {
            <option value={role}>{role_label(role)}</option>
          }
        </select>
      </label>
      if is_admin {
        <p class="muted">"An admin can demote or disable any other admin, including you."</p>
      }
      <DialogFooter verb="Invite" on.cancel={on.close()}/>
    </form>
  </dialog.Dialog>
}
