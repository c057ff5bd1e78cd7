// A form that a visitor can use. The next person at the computer mustn't find what they typed.
import browser

var forms_left = 0

// Give each text field `autocomplete="off"`, or the browser will offer what was typed in it.
pub view VisitorForm(children: view(), ...form) {
  // After Back, Stet puts typing back only in a form that has the same key as before.
  var number = @forms_left

  <form key={@number} data-never-store="" on.mount={await forget_when_left(element)} ...>
    children()
  </form>
}

fn forget_when_left(form: HTMLFormElement) {
  on_exit(() => @forms_left += 1)

  // A browser may keep a whole page for Back.
  loop {
    await Window.wait_for(["pagehide"])
    await form.reset()
  }
}
