// Where a suggestion stands, in words.
import ../../src/suggestions { Progress }

pub view ProgressLine(progress: Progress) {
  match progress {
    :waiting => <p class="status warning">"Waiting for a librarian"</p>
    :declined(_) => <p class="status danger">"Declined"</p>
    :in_voting(0) => <p class="status success">"Being voted on, and at the top of the deck"</p>
    :in_voting(answers) => <p class="status success">
      "Being voted on, and answered by {answers.with_noun("patron", "patrons")}"
    </p>
    :taken_out(_) => <p class="status danger">"Taken out of voting"</p>
    :ranked(round, place, percent) => <p class="status primary">
      <a href="/results?round={round}">"Ranked number {place}, with {percent}% yes"</a>
    </p>
    :not_ranked => <p class="status">
      "Too few yes or no answers to rank, so it goes into the next round"
    </p>
    :awaiting_results => <p class="status">"Voting has ended, and the results are on their way"</p>
  }
}
