// "Already suggested?", beneath the title of a new suggestion.
import ../../src/similar { BriefProgress, SimilarLine }
import ./progress_line { ProgressLine }

// How long the list for an earlier title may stay, so that the form doesn't jump at each key.
const longest_lag = 800ms

pub view SimilarList(typed: Str) {
  var lines: List<SimilarLine> = []
  var listed_for = ""

  // This isn't a live query, since the form couldn't be sent while that was loading. So it asks
  // again by itself, to follow changes to the suggestions.
  task look {
    restart on typed

    while not typed.is_blank() {
      @lines = await Server.similar.to_title(typed) catch _ { [] }
      @listed_for = typed
      await sleep(1s)
    }

    @lines = []
  }

  task drop_old_list {
    run while @listed_for != typed

    await sleep(longest_lag)
    @lines = []
  }

  <div class="similar" aria-live="polite">
    if not @lines.is_empty() {
      <h3>"Already suggested?"</h3>
      <ul>
        for i, line in @lines key i {
          <li><p dir="auto">{line.title}</p><BriefLine progress={line.progress}/></li>
        }
      </ul>
    }
  </div>
}

view BriefLine(progress: BriefProgress) {
  match progress {
    :waiting => <ProgressLine progress={:waiting}/>
    :declined => <ProgressLine progress={:declined("")}/>
    :in_voting => <p class="status success">"Being voted on"</p>
    :awaiting_results => <ProgressLine progress={:awaiting_results}/>
    :ranked(round, place, percent) => <ProgressLine progress={:ranked(round, place, percent)}/>
    :not_ranked => <ProgressLine progress={:not_ranked}/>
  }
}
