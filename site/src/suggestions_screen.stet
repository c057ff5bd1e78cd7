// A patron's own suggestions, and the form for a new one.
import ../../share/topics { Topic }
import ../../src/suggestions
import ./layout { Field, Layout }

view SuggestionsScreen() at "/suggestions" in Layout {
  live mine = await Server.suggestions.mine()

  <title>"Your suggestions"</title>
  <h1>"Your suggestions"</h1>
  <form
    class="card"
    on.submit={
      _ = await Server.suggestions.send(form)
      form.reset()
    }
  >
    <Field label="Your suggestion" name="title" required/>
    <label>"Why would it help?" <textarea name="details"></textarea></label>
    <label>
      "Topic"
      <select name="topic" value="other">
        for topic in Topic.all { <option value={topic.name}>{topic.label}</option> }
      </select>
    </label>
    <button class="primary">"Send to the librarian"</button>
  </form>
  for suggestion in @mine { <h3>{suggestion.wording.title}</h3> }
}
