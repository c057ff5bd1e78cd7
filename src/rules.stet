// The rules that every change has to follow, whichever mutation, job or sign-up made it. If one is
// broken, nothing is saved. `stet prove` shows that no change breaks one that has a
// `proved require`, and state.tests breaks each on purpose.
//
// `all_changes` gives each changed row's key, the row as it was, and the row as it is. The first
// row is none if it was added, and the second if it was removed.
part of state

pub State is saved_state.Stored {
  keeps_members = true
  keeps_jobs = true
  staff_role = Role.librarian.rank()  // The lowest rank for an export that takes `Staff`.

  fn rules(before: State, after: State, edit tx: saved_state.Tx) {
    // A new table won't compile until it's listed here.
    State {
      names,
      suggestions: _,
      rounds,
      dealt,
      ballots,
      sealed: _,
      publications,
      replies,
      hidden,
      library_cards: _,
      library_card_owners: _,
      slips: _,
      without_email,
    } = after

    is_librarian = roles.is_librarian(tx.role)

    only_own_name = names.all_changes(before.names, (member_id, _, _) => member_id == tx.user_id)
    tx.guard_rule("only a librarian can set someone else's name", only_own_name or is_librarian)

    kept_authors = tx.keeps_rule(
      "only its author writes or withdraws a suggestion",
      only_authors_write(before, after, tx.user_id),
    )
    proved require kept_authors

    kept_patrons_suggest = tx.keeps_rule(
      "a librarian doesn't suggest",
      only_patrons_suggest(before, after, is_librarian),
    )
    proved require kept_patrons_suggest

    kept_reviews = tx.keeps_rule(
      "only a librarian reviews a suggestion, and never their own",
      only_librarians_review(before, after, tx.user_id, is_librarian),
    )
    proved require kept_reviews

    kept_words = tx.keeps_rule(
      "an approved suggestion is never reworded or deleted",
      approved_words_stay(before, after),
    )
    proved require kept_words

    kept_taken_out = tx.keeps_rule(
      "a suggestion is taken out only of the round that it's in, and stays out",
      taken_out_stays_out(before, after),
    )
    proved require kept_taken_out

    kept_contents = tx.keeps_rule(
      "a suggestion joins only an open round, and leaves an ended one only if it had no rank",
      only_open_rounds_change(before, after, tx.now),
    )
    proved require kept_contents

    kept_carrying = tx.keeps_rule(
      "a new round takes in every suggestion that the last couldn't rank",
      unranked_are_carried_over(before, after),
    )
    proved require kept_carrying

    kept_librarians_rounds = tx.keeps_rule(
      "only a librarian runs a round",
      is_librarian
        or (rounds.all_changes(
          before.rounds,
          (_, old_row, new_row) => only_saves_ending(old_row, new_row, tx.now),
        ) and publications.all_changes(before.publications, (_, _, _) => false)),
    )
    proved require kept_librarians_rounds

    kept_rounds_in_order = tx.keeps_rule(
      "rounds come one at a time, keep their minimum and who may vote, and never reopen",
      rounds_go_in_order(before, after, tx.now),
    )
    proved require kept_rounds_in_order

    kept_dealing = tx.keeps_rule(
      "a patron is dealt only other people's suggestions from the open round",
      deals_only_others(before, after, tx.user_id, is_librarian, tx.now),
    )
    proved require kept_dealing

    kept_fairness = tx.keeps_rule(
      "a patron is dealt the least answered suggestions that they haven't seen",
      deals_least_answered(before, after, tx.user_id),
    )
    proved require kept_fairness

    kept_one_hand = tx.keeps_rule(
      "a patron is dealt no more until they've answered those that they hold",
      deals_only_to_empty_hands(before, after, tx.user_id),
    )
    proved require kept_one_hand

    kept_hand_size = tx.keeps_rule(
      "a hand is the round's size, or all that's left for the patron if that's fewer",
      deals_whole_hands(before, after, tx.user_id),
    )
    proved require kept_hand_size

    kept_answering = tx.keeps_rule(
      "a patron answers only what they were dealt, while its round is open",
      answers_only_dealt(before, after, tx.user_id, is_librarian, tx.now),
    )
    proved require kept_answering

    kept_voters = tx.keeps_rule(
      "in a card holders' round, only an account with a library card is dealt anything or answers",
      dealt.all_changes(before.dealt, (key, _, _) => has_library_card_if_needed(before, key))
        and ballots.all_changes(
          before.ballots,
          (key, _, _) => has_library_card_if_needed(before, key),
        ),
    )
    proved require kept_voters

    kept_ballots_round = tx.keeps_rule(
      "an answer is saved with the round that it was given in",
      ballots_name_their_round(before, after),
    )
    proved require kept_ballots_round

    kept_once = tx.keeps_rule(
      "nothing is dealt to a patron twice, and no answer is changed or removed",
      dealt.all_old_rows(before.dealt, _ => false)
        and ballots.all_old_rows(before.ballots, _ => false),
    )
    proved require kept_once

    kept_results = tx.keeps_rule(
      "results are published once, after their round, and are what the answers add up to",
      results_are_true(before, after, tx.now),
    )
    proved require kept_results

    kept_replies = tx.keeps_rule(
      "only a librarian replies, and only to a published rank",
      replies.all_changes(
        before.replies,
        (id, _, _) => is_librarian and before.has_published_rank(id),
      ),
    )
    proved require kept_replies

    kept_hiding = tx.keeps_rule(
      "only a librarian hides or shows a suggestion, and only one that's in published results",
      hidden.all_changes(before.hidden, (id, _, _) => is_librarian and before.is_in_results(id)),
    )
    proved require kept_hiding

    kept_card_owners = tx.keeps_rule(
      "a library card only ever belongs to one account",
      library_cards_keep_their_owners(before, after),
    )
    proved require kept_card_owners

    kept_card_giving = tx.keeps_rule(
      "only a librarian puts a card on an account, unless it's joining with that card's slip",
      only_librarians_give_library_cards(before, after, tx.user_id, is_librarian, tx.now),
    )
    proved require kept_card_giving

    kept_emails = tx.keeps_rule(
      "an account has no email only if it joined that way, and then never has one",
      only_new_accounts_lack_email(before, after),
    )
    proved require kept_emails

    kept_slip_making = tx.keeps_rule(
      "only a librarian makes a slip, and never for a replaced card or an account with an email",
      only_librarians_make_slips(before, after, is_librarian),
    )
    proved require kept_slip_making

    kept_slip_ending = tx.keeps_rule(
      "a slip ends when its card is replaced or put on an account",
      moving_library_cards_ends_slips(before, after),
    )
    proved require kept_slip_ending

    kept_sealing = tx.keeps_rule(
      "using a slip seals all that its account has answered, for good",
      slips_seal_answers(before, after, is_librarian),
    )
    proved require kept_sealing

    // Any librarian could open such an account with a slip.
    tx.guard_rule(
      "an account with no email is never a librarian or an admin",
      tx.members.new_roles().all(given => {
        not (without_email.has(given.id) and roles.is_librarian(given.role))
      }),
      message: "An account with no email can't be a librarian or an admin.",
    )
  }
}
