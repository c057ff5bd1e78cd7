// Where a suggestion stands, in words.
import ../../src/suggestions { Progress }

// Only its author is told how many `answers` it has.
pub view ProgressLine(progress: Progress, answers: Int? = none) {
  match progress {
    :waiting => <p class="status warning">"Waiting for a librarian"</p>
    :declined => <p class="status danger">"Declined"</p>
    :in_voting => <p class="status success">{being_voted_on(answers)}</p>
    :taken_out => <p class="status danger">"Taken out of voting"</p>
    :ranked(round, place, percent) => <p class="status primary">
      <a href="/results?round={round}">"Ranked number {place}, with {percent}% yes"</a>
    </p>
    :not_ranked => <p class="status">
      "Too few yes or no answers to rank, so it goes into the next round"
    </p>
    :awaiting_results => <p class="status">"Voting has ended, and the results are on their way"</p>
  }
}

fn being_voted_on(answers: Int?) -> Text {
  match answers {
    none => "Being voted on"
    some(0) => "Being voted on, and at the top of the deck"
    some(count) => "Being voted on, and answered by {count.with_noun("patron", "patrons")}"
  }
}
