// A patron's own suggestions, and the form for a new one.
import calls
import widgets/dialog
import ../../src/suggestions { OwnSuggestion }
import ./direction { isolated }
import ./index_card { IndexCard }
import ./layout { Layout }
import ./progress_line { ProgressLine }
import ./suggestion_forms { NewSuggestionForm, RewordDialog }

view SuggestionsScreen() at "/suggestions" in Layout {
  live mine = await Server.suggestions.mine()

  <title>"Your suggestions"</title>
  <hgroup>
    <h1>"What would make the computers better?"</h1>
    <p>"It's never too late in a round. New suggestions are dealt first until they catch up."</p>
  </hgroup>
  <div class="beside-form">
    <NewSuggestionForm/>
    <div class="stack" role="region" aria-label="Your suggestions" tabindex="-1">
      <h2 class="sr-only">"Your suggestions"</h2>
      if @mine.is_empty() {
        <p class="empty">
          "Your suggestions will be here, so that you can see how each is getting on."
        </p>
      }
      for suggestion in @mine { <OwnIndexCard suggestion={suggestion}/> }
    </div>
  </div>
}

view OwnIndexCard(suggestion: OwnSuggestion) {
  live title = suggestion.wording.title
  live decision = calls.deciding_on(suggestion)
  var is_rewording = false

  fn withdraw() {
    if await dialog.confirm(
      "Delete “{isolated(@title)}”?",
      accept: "Delete",
      is_destructive: true,
    ) {
      await Server.suggestions.withdraw(@decision.seen)
    }
  }

  <IndexCard wording={suggestion.wording}>
    if suggestion.reason is some(reason) {
      <p class="note"><strong>"The librarian says: "</strong><span dir="auto">{reason}</span></p>
    }
    if suggestion.is_hidden {
      <p class="note">"A librarian has hidden this suggestion's words in the published results."</p>
    }
    <div class="row">
      <ProgressLine progress={suggestion.progress} answers={suggestion.answers}/>
      if suggestion.progress is :waiting | :declined {
        <button
          class="ghost small end"
          aria-label="Reword {@title}"
          on.click={@is_rewording = true}
        >
          "Reword"
        </button>
        <button class="ghost small" aria-label="Delete {@title}" on.click={await withdraw()}>
          "Delete"
        </button>
      }
    </div>
  </IndexCard>
  if @is_rewording {
    <RewordDialog suggestion={suggestion} on.close={@is_rewording = false}/>
  }
}
