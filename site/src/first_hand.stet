// When the Vote screen deals a hand without being asked.
//
// A patron who opens Vote after signing in should find a hand waiting. But a deal is a mutation,
// and so lengthens the session, which a screen that its patron has left mustn't do. So this is
// decided just once, as the screen appears, and one that's already open waits to be asked.
import ../../src/voting { Hand }
import ./session

// The screen can also appear by itself, as when its patron is made a librarian and then a patron
// again. So it counts as theirs only if it comes this soon after a key or a press. That can't be
// much shorter, since on a bad network Stet goes on trying a link's queries for 30 seconds.
const longest_wait_for_screen = 30s

// Signing in loads the page afresh, which resets this. After their first chance to vote, the patron
// asks for each hand.
var has_had_chance_to_vote = false

pub helper first_hand(hand: Hand) {
  pub var is_dealing = not @has_had_chance_to_vote
    and session.time_since_input() < longest_wait_for_screen
    and is_finished(hand)
    and hand.unseen > 0

  task deal {
    // After a failure, the screen has a button to try again.
    if @is_dealing {
      await Server.voting.deal() catch _ {}
    }

    @is_dealing = false
  }

  task note_chance_to_vote {
    run while hand.round?.stage == :open and not hand.needs_library_card

    @has_had_chance_to_vote = true
  }
}

pub fn is_finished(hand: Hand) -> Bool { hand.suggestions.all(it => it.is_answered) }
