// Where a card's holder uses a slip from the desk. Joining signs them in, which loads the page
// afresh.
import calls
import ../../src/account { UserName }
import ../../src/slips
import ./form_parts { Field }
import ./unsent_typing { CardNumberField, VisitorForm }

pub view SlipForm(on.password_set) {
  action redeem(number: Text, code: Text, name: UserName?, password: Text) {
    skip if running

    outcome = await Server.slips.redeem(number, code, name, password) catch error {
      if error.kind is :uncertain {
        fail calls.invalid("That may have worked. If you can't sign in with it, try again.")
      }

      fail error
    }

    if outcome is :password_set { await on.password_set() }
  }

  <VisitorForm on.submit={redeem(form)}>
    <CardNumberField/>
    <Field label="Code" name="code" required autocomplete="one-time-code" spellcheck="false"/>
    <Field
      label="Name"
      hint="Leave this blank if your slip is for a new password."
      name="name"
      autocomplete="off"
    />
    <Field
      label="Choose a password"
      name="password"
      type="password"
      required
      autocomplete="new-password"
    />
    <button class="primary">"Use the slip"</button>
  </VisitorForm>
}
