// The forms that make a suggestion and reword one.
import editing { Draft }
import widgets/dialog
import widgets/toasts
import ../../share/topics { Topic }
import ../../src/rows/suggestion { Wording }
import ../../src/suggestions { OwnSuggestion }
import ./form_parts { DialogFooter, Field }
import ./quoting_notices { FormNotices }
import ./similar_list { SimilarList }
import ./unsent_typing { same_form_each_time }

pub view NewSuggestionForm() {
  var draft = Draft<Wording>.blank()

  <form
    class="card"
    edits={edit @draft}
    key={same_form_each_time}
    on.submit={
      _ = await Server.suggestions.send(form)
      form.reset()
      toasts.show("Thank you. A librarian will read it soon.", kind: :success)
    }
  >
    <h2>"Make a suggestion"</h2>
    <WordingFields wording={edit @draft}>
      <SimilarList typed={@draft.title.text()}/>
    </WordingFields>
    <button class="primary">"Send to the librarian"</button>
    <small class="muted">"Librarians see your name. Other patrons don't."</small>
  </form>
}

pub view RewordDialog(suggestion: OwnSuggestion, on.close) {
  var draft = Draft.of(suggestion.wording)

  <dialog.Dialog aria-label="Reword your suggestion" on.close={on.close()}>
    <form
      edits={edit @draft}
      key={suggestion.id}
      on.submit={
        await Server.suggestions.reword(suggestion.id, form)
        on.close()
      }
    >
      <h2>"Reword your suggestion"</h2>
      <WordingFields wording={edit @draft}/>
      <FormNotices/>
      <DialogFooter
        verb={if suggestion.progress is :waiting { "Save" } else { "Send again" }}
        on.cancel={on.close()}
      />
    </form>
  </dialog.Dialog>
}

// The browser isn't to remember one patron's words and offer them to the next. `children` goes
// beneath the title.
view WordingFields(edit wording: Draft<Wording>, children: view()) {
  <Field
    label="Your suggestion"
    value={edit @wording.title}
    placeholder="One idea, to answer with yes or no"
    autocomplete="off"
    dir="auto"
    required
  />
  children()
  <div>
    <label>
      "Why would it help? (optional)"
      <textarea rows="3" dir="auto" value={edit @wording.details}></textarea>
    </label>
  </div>
  <label>
    "Topic"
    <select value={edit @wording.topic}>
      for topic in Topic.all { <option value={topic.name}>{topic.label}</option> }
    </select>
  </label>
}
