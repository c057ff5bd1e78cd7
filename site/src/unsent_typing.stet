// What becomes of typing that hasn't been sent.
//
// Stet stores it on the device, and puts it back after a reload or Back, or else quotes it in a
// notice (`stet doc WEB.typing`). That suits someone who is signed in, since signing out erases it
// (app.stet). It doesn't suit a visitor, who never signs out, or anyone's card number.
import browser
import ./form_parts { Field }

// Stet puts typing back only if it knows that the form is for the same record as before. With no
// key, any change to the rest of the screen leaves it unsure. So a form that makes something new,
// and has no record's id, takes this as its key.
pub const same_form_each_time = 1

// `data-never-store` keeps the number off the device, so that no reload restores or quotes it.
pub view CardNumberField() {
  <Field
    label="Card number"
    name="number"
    required
    autocomplete="off"
    autofocus
    data-never-store=""
  />
}

// This goes up whenever a visitor leaves a form, so that the next form has a new key.
var next_visitor_key = 0

// A form that a visitor can use. The next person at the computer mustn't find what they typed,
// and it could be kept in four places:
// - On the device, which `data-never-store` prevents.
// - In Stet's memory, for Back. That goes only into a form with the same key, so no key is reused.
// - In a page that the browser keeps whole for Back, so the form is emptied as the page is left.
// - In the browser's autofill, so give each text field `autocomplete="off"`.
//
// quoting_notices.stet sees that it isn't quoted either.
pub view VisitorForm(children: view(), ...form) {
  var own_key = @next_visitor_key

  <form key={@own_key} data-never-store="" on.mount={await forget_when_left(element)} ...>
    children()
  </form>
}

fn forget_when_left(form: HTMLFormElement) {
  on_exit(() => @next_visitor_key += 1)
  loop {
    await Window.wait_for(["pagehide"])
    await form.reset()
  }
}
