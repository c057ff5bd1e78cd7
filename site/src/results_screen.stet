// A round's published results, which anyone can read or print for the notice board.
import icons { Icon }
import locale
import ../../src/account
import ../../src/results { PublishedRound, RoundResults }
import ./hide_button { HideButton }
import ./layout { Layout }
import ./ranked_item { RankedItem }

view ResultsScreen(round: Int? = none) at "/results" in Layout {
  live results = await Server.results.of_round(round)
  live published = await Server.results.published_rounds()
  live me = await Server.account.me_if_signed_in()
  live is_librarian = @me?.role is some(:librarian | :admin)

  <title>"Results"</title>
  if @results is some(results) {
    <header>
      <hgroup>
        <h1>"{results.title}: the results"</h1>
        <p>{summary(results)}</p>
        <p>"This round was for {results.voters.label.lower_ascii()}."</p>
      </hgroup>
      <button class="outlined wide-only screen-only" on.click={Window.print()}>
        <Icon name={icons.printer}/>"Print"
      </button>
    </header>
    if @published.size > 1 {
      <RoundLinks published={@published} shown={results.number}/>
    }
    if not results.message.is_blank() { <p class="note message" dir="auto">{results.message}</p> }
    <Ranking results={results} is_librarian={@is_librarian}/>
    if not results.unranked.is_empty() {
      <Unranked results={results} is_librarian={@is_librarian}/>
    }
    <p class="muted method">{method(results)}</p>
  } else {
    <div class="empty">
      <Icon name={icons.trophy}/>
      <h1>"No results yet"</h1>
      <p>"Scores stay hidden until a round has ended and a librarian publishes them here."</p>
    </div>
  }
}

fn summary(results: RoundResults) -> Text {
  patrons = results.turnout.patrons.with_noun("patron", "patrons")
  answers = results.turnout.answers.with_noun("answer", "answers")
  "{patrons} gave {answers}. Published on {locale.moment_date(results.published_at)}."
}

fn method(results: RoundResults) -> Text {
  var text =
    "Suggestions are ranked by their share of yes among yes and no answers. Skips don't count."
  if results.taken_out > 0 {
    text.add(
      " Librarians took {results.taken_out.with_noun("suggestion", "suggestions")} out of this round."
    )
  }

  text
}

view RoundLinks(published: List<PublishedRound>, shown: Int) {
  <nav class="row rounds" aria-label="Rounds">
    for round in published {
      <a
        class="button outlined small"
        href="/results?round={round.number}"
        aria-current={if round.number == shown { "page" }}
      >
        {round.title}
      </a>
    }
  </nav>
}

view Ranking(results: RoundResults, is_librarian: Bool) {
  if results.ranked.is_empty() {
    <p class="empty">"No suggestion had enough yes or no answers to be ranked."</p>
  } else {
    <ol class="ranking">
      for line in results.ranked { <RankedItem line={line} is_librarian={is_librarian}/> }
    </ol>
  }
}

view Unranked(results: RoundResults, is_librarian: Bool) {
  <section>
    <hgroup>
      <h2>"Not ranked"</h2>
      <p>
        "These had too few yes or no answers for a fair score, so each goes into the following round."
      </p>
    </hgroup>
    <ul class="list unranked">
      for line in results.unranked {
        <li>
          <div>
            if line.is_hidden { <div class="muted">"Hidden by a librarian"</div> }
            if line.wording is some(wording) {
              <div class.hidden-words={line.is_hidden} dir="auto">{wording.title}</div>
              if is_librarian {
                <HideButton id={line.id} title={wording.title} is_hidden={line.is_hidden}/>
              }
            }
          </div>
          <small class="muted">"Had {line.judged} of {results.minimum} yes or no answers"</small>
        </li>
      }
    </ul>
  </section>
}
