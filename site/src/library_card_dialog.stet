// Puts a library card on a patron's account, or replaces the one that they've lost.
import calls
import widgets/dialog
import widgets/toasts
import ../../src/library_cards { Holder }
import ../../src/people { Person }
import ./form_parts { DialogFooter }
import ./unsent_typing { CardNumberField }

pub view LibraryCardDialog(person: Person, on.close) {
  live decision = calls.deciding_on(Holder { id: person.id, card_number: person.card_number })

  <dialog.Dialog aria-label="Library card" on.close={on.close()}>
    <form
      on.submit={
        await Server.library_cards.put_on(@decision.seen, form)
        toasts.show("The card is on their account.", kind: :success)
        on.close()
      }
    >
      if person.card_number is some(number) {
        <h2>"Replace {person.name}'s card"</h2>
        <p>
          "{number} will no longer sign in, and can never be anyone else's. They keep their password, suggestions and answers."
        </p>
      } else {
        <h2>"Put a card on {person.name}'s account"</h2>
        <p>"Check that it's theirs, since a card can never move to another account."</p>
      }
      <CardNumberField/>
      <DialogFooter verb="Save" on.cancel={on.close()}/>
    </form>
  </dialog.Dialog>
}
