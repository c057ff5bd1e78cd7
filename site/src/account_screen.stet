// Where someone sees their own account, and changes its password.
import ../../src/account
import ./form_parts { Field }
import ./layout { Layout }

view AccountScreen() at "/account" in Layout {
  live me = await Server.account.me()
  var is_changed = false

  <title>"Your account"</title>
  <hgroup>
    <h1>"Your account"</h1>
    <p>"You're signed in as {@me.name}."</p>
    if @me.card_number is some(number) { <p>"Your library card is {number}."</p> }
  </hgroup>
  <form
    class="card small-form"
    on.submit={
      @is_changed = false
      await Server.account.change_password(form)
      form.reset()
      @is_changed = true
    }
  >
    <Field
      label="Current password"
      name="old_password"
      type="password"
      required
      autocomplete="current-password"
    />
    <Field
      label="New password"
      name="new_password"
      type="password"
      required
      autocomplete="new-password"
    />
    <button class="primary">"Change password"</button>
    <p role="status">
      if @is_changed { "Your password has been changed." }
    </p>
  </form>
}
