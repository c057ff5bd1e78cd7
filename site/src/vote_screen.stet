// Where a patron judges the suggestions that they've been dealt.
import icons { Icon }
import locale
import ../../src/rounds { RoundInfo }
import ../../src/voting { Hand }
import ./first_hand { first_hand, is_finished }
import ./layout { Layout }
import ./suggestion_to_judge { SuggestionToJudge }

view VoteScreen() at "/vote" in Layout {
  live hand = await Server.voting.hand()
  live first = first_hand(@hand)

  <title>"Vote"</title>
  if @hand.round is some(round) and round.stage is :open {
    if @hand.needs_library_card {
      <LibraryCardNeeded round={round}/>
    } else {
      <OpenRound round={round} hand={@hand} is_dealing={@first.is_dealing}/>
    }
  } else {
    <BetweenRounds last={@hand.round}/>
  }
}

view BetweenRounds(last: RoundInfo?) {
  <div class="empty">
    <Icon name={icons.hourglass}/>
    match last {
      none => <h1>"Voting hasn't started yet"</h1>
      some(round) if round.stage is :published => {
        <h1>"The results of {round.schedule.title} are in"</h1>
        <a class="button primary" href="/results">"See the results"</a>
      }
      some(round) => {
        <h1>"Voting has ended for {round.schedule.title}"</h1>
        <p>"A librarian will publish the results soon."</p>
      }
    }
    <p><a href="/suggestions">"Make a suggestion"</a>" now, and it can be in the next round."</p>
  </div>
}

view LibraryCardNeeded(round: RoundInfo) {
  <div class="empty">
    <Icon name={icons.id_card}/>
    <h1>"Take your library card to the desk"</h1>
    <p>
      "{round.schedule.title} is for library card holders. You can vote as soon as a librarian has put your card on your account."
    </p>
    <p>"You can "<a href="/suggestions">"make a suggestion"</a>" without one."</p>
  </div>
}

view OpenRound(round: RoundInfo, hand: Hand, is_dealing: Bool) {
  <header>
    <hgroup>
      <h1>"Should the library do these?"</h1>
      <p>
        "{round.schedule.title}: voting is open until {locale.date_time(round.schedule.closes_at)}."
      </p>
    </hgroup>
    <Progress hand={hand}/>
  </header>
  if is_dealing and is_finished(hand) {
    <p class="empty" aria-busy="true">"Dealing your cards…"</p>
  } else {
    if not hand.suggestions.is_empty() {
      <div class="index-cards" class.in-pairs={hand.suggestions.size is 2 | 4}>
        for suggestion in hand.suggestions { <SuggestionToJudge suggestion={suggestion}/> }
      </div>
    }
    if is_finished(hand) {
      <WhatNext hand={hand} hand_size={round.hand_size}/>
    } else {
      <p class="muted">
        "You answer each one once, and can't change it. If you aren't sure, skip it: that counts neither for it nor against it."
      </p>
    }
  }
}

view Progress(hand: Hand) {
  live total = hand.answered + hand.suggestions.count(it => not it.is_answered) + hand.unseen

  if @total > 0 {
    <label class="own-progress">
      <small>"You've answered {hand.answered} of {@total}"</small>
      <progress max="{@total}" value="{hand.answered}"></progress>
    </label>
  }
}

view WhatNext(hand: Hand, hand_size: Int) {
  <div class="what-next">
    <div>
      if hand.unseen > 0 {
        <h2>
          if hand.suggestions.is_empty() {
            "Ready for a few?"
          } else {
            "Thank you. Time for a few more?"
          }
        </h2>
        <p class="muted">
          "You haven't seen {hand.unseen.with_noun("suggestion", "suggestions")} yet."
        </p>
      } else {
        <h2>
          if hand.answered > 0 {
            "You've seen them all. Thank you!"
          } else {
            "There's nothing to judge yet"
          }
        </h2>
        <p class="muted">"Other people's suggestions will be here as a librarian approves them."</p>
      }
    </div>
    <div class="row">
      if hand.unseen > 0 {
        <button class="primary" on.click={await Server.voting.deal()}>
          "Deal me {min(hand.unseen, hand_size)} more"
        </button>
      }
      <a class="button outlined" href="/suggestions">"Make a suggestion"</a>
      <button class="outlined" on.click={Server.sign_out("/")}>"Finish and sign out"</button>
    </div>
  </div>
}
