// Makes a slip for a library card, and shows it to be printed. Once it's closed, the code is gone.
import browser
import icons { Icon }
import locale
import widgets/dialog
import ../../share/card_numbers
import ../../src/people { Person }
import ../../src/slips
import ./form_parts { DialogFooter }
import ./unsent_typing { CardNumberField }

// `holder_name` is none if the card has no account yet.
data NewSlip { number: Text, code: Text, made_at: Moment, holder_name: Text? }

pub view SlipDialog(everyone: List<Person>, on.close) {
  var made: NewSlip? = none

  fn make(number: Text) {
    code = await Server.slips.make(number)
    card = card_numbers.tidy(number)
    holder_name = everyone.first_where(person => person.card_number == card)?.name
    @made = NewSlip { number: card, code, made_at: Clock.now(), holder_name }
  }

  if @made is some(slip) {
    <PrintedSlip slip={slip} on.close={on.close()}/>
  } else {
    <dialog.Dialog aria-label="Make a slip" on.close={on.close()}>
      <form on.submit={await make(form)}>
        <h2>"Make a slip"</h2>
        <p>"A slip lets a card's holder join with no email, or replace a forgotten password."</p>
        <p class="note">
          "Do they already have an account without this card? Then put the card on that account instead, from their row in People."
        </p>
        <CardNumberField/>
        <DialogFooter verb="Make the slip" on.cancel={on.close()}/>
      </form>
    </dialog.Dialog>
  }
}

// A stray click outside mustn't lose the code. An open dialog is printed in place of the page.
view PrintedSlip(slip: NewSlip, on.close) {
  <dialog.AlertDialog aria-label="The slip" on.close={on.close()}>
    <div class="stack">
      <h2>
        if slip.holder_name is none { "Your slip to join" } else { "Your slip for a new password" }
      </h2>
      <dl class="slip">
        <dt>"Card number"</dt>
        <dd>{slip.number}</dd>
        <dt>"Code"</dt>
        <dd>{in_fours(slip.code)}</dd>
      </dl>
      <ol>
        <li>"Open Every Suggestion Gets Seen, at {browser.window.origin}"</li>
        <li>"Choose “I have a slip from the desk”."</li>
        <li>
          if slip.holder_name is none {
            "Enter the card number, the code and your name, and choose a password."
          } else {
            "Enter the card number and the code, and choose a new password."
          }
        </li>
        <li>"From then on, sign in with your card number and that password."</li>
      </ol>
      <p>
        "The code works once, for 7 days from {locale.date_time(slip.made_at)}. Don't let anyone else see it."
      </p>
      <p class="note screen-only">
        if slip.holder_name is some(name) {
          "This opens {name}'s account, so give it only to them. "
        }
        "The code won't be shown again."
      </p>
      <div class="row screen-only">
        <button class="primary" on.click={Window.print()}>
          <Icon name={icons.printer}/>"Print"
        </button>
        <button on.click={on.close()}>"Done"</button>
      </div>
    </div>
  </dialog.AlertDialog>
}

fn in_fours(code: Str) -> Text {
  code.bytes.chunks(4).map(part => part.utf8_lossy()).join("-")
}
