// Signing in and joining. Either one loads the page afresh, at the same address.
import calls
import ../../src/account
import ./form_parts { Field }
import ./session
import ./slip_form { SlipForm }
import ./unsent_typing { VisitorForm }

type Errand = sign_in | join | use_slip | sign_in_after_slip

pub view SignInForm() {
  var errand = Errand.sign_in

  <div class="card stack sign-in">
    <h2>
      match @errand {
        :sign_in | :sign_in_after_slip => "Sign in to take part"
        :join => "Create an account"
        :use_slip => "Use your slip"
      }
    </h2>
    if @errand is :sign_in and session.has_just_ended {
      <p role="status">"Your session has ended."</p>
    }
    if @errand is :sign_in_after_slip {
      <p class="alert success" role="status">"Your password has been set. Sign in with it."</p>
    }
    if @errand is :join {
      <JoinForm/>
    } else if @errand is :use_slip {
      <SlipForm on.password_set={@errand = :sign_in_after_slip}/>
    } else {
      <VisitorForm on.submit={await Server.account.sign_in(form)}>
        <Field
          label="Email or card number"
          name="email_or_card"
          required
          autocomplete="off"
          autocapitalize="none"
          spellcheck="false"
        />
        <Field
          label="Password"
          name="password"
          type="password"
          required
          autocomplete="current-password"
        />
        <button class="primary">"Sign in"</button>
        <a href="/forgot-password">"Forgot your password?"</a>
      </VisitorForm>
    }
    if @errand is :join | :use_slip {
      <button on.click={@errand = :sign_in}>"Back"</button>
    } else {
      <button on.click={@errand = :join}>"Create an account"</button>
      <button on.click={@errand = :use_slip}>"I have a slip from the desk"</button>
    }
  </div>
}

// The server first answers by mailing a code. The form is then sent again with that.
view JoinForm() {
  var needs_code = false

  action join(name: account.UserName, email: Text, password: Text, code: Text?) {
    skip if running

    await Server.account.join(name, email, password, code) catch error {
      if error.kind is :uncertain and code is not none {
        fail calls.invalid("Your account may have been created. If you can't sign in, try again.")
      }

      fail error
    }

    if code is none { @needs_code = true }
  }

  <VisitorForm on.submit={join(form)}>
    <Field
      label="Email"
      name="email"
      type="email"
      required
      readonly={@needs_code}
      autocomplete="off"
      autofocus
    />
    <Field label="Name" name="name" required autocomplete="off"/>
    <Field label="Password" name="password" type="password" required autocomplete="new-password"/>
    <fieldset name="code">
      if @needs_code {
        <p role="status">"We've emailed you a code."</p>
        <Field label="Code" name="code" required autocomplete="one-time-code" autofocus/>
      }
    </fieldset>
    <button class="primary">"Join"</button>
  </VisitorForm>
}
