// Where a librarian says what the library will do about a suggestion.
import editing { Draft }
import widgets/dialog
import ../../share/plans { Plan }
import ../../src/replies { Reply }
import ./direction { isolated }
import ./form_parts { DialogFooter }
import ./quoting_notices { FormNotices }

// `id`, `title` and `is_hidden` are the suggestion's. An open dialog is printed in place of the
// page.
pub view ReplyDialog(id: Str, title: Str, reply: Reply, is_hidden: Bool, on.close) {
  var draft = Draft.of(reply)

  <dialog.Dialog aria-label="The library's reply" on.close={on.close()}>
    <form
      class.screen-only={is_hidden}
      edits={edit @draft}
      key={id}
      on.submit={
        await Server.replies.write(id, form)
        on.close()
      }
    >
      <h2>"Reply to “{isolated(title)}”"</h2>
      <label>
        "What will the library do?"
        <select value={edit @draft.plan}>
          for plan in Plan.all { <option value={plan.name}>{plan.label}</option> }
        </select>
      </label>
      <label>
        "A note for everyone (optional)"
        <textarea rows="3" dir="auto" value={edit @draft.note}></textarea>
      </label>
      <FormNotices/>
      <DialogFooter verb="Save" on.cancel={on.close()}/>
    </form>
  </dialog.Dialog>
}
