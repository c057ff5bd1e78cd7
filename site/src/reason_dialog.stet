// Asks a librarian why a suggestion won't be voted on.
import widgets/dialog
import ../../src/rows/suggestion { Reason }
import ./direction { isolated }
import ./form_parts { DialogFooter }

// `title` is the suggestion's, and `verb` labels the button.
pub view ReasonDialog(title: Str, verb: Str, on.give: Reason, on.close) {
  <dialog.Dialog aria-label="{verb} this suggestion" on.close={on.close()}>
    <form
      on.submit={
        await on.give(form)
        on.close()
      }
    >
      <h2>"{verb} “{isolated(title)}”?"</h2>
      <label>
        "Reason"
        <textarea
          name="value"
          aria-label="Reason"
          rows="3"
          dir="auto"
          required
          autofocus
        ></textarea>
        <small>"The patron who suggested it will read this. Other patrons won't."</small>
      </label>
      <DialogFooter verb={verb} is_destructive on.cancel={on.close()}/>
    </form>
  </dialog.Dialog>
}
