import server/access_test { Customer }
import server/scenarios { anonymous, as_user }
import server/two_worlds
import ./account
import ./helpers {
  approve_first, approved, dealt, end_and_publish, holder, invited, joined, joined_by_slip,
  let_back_in, play_hand, put_card, say, signed_in, start_round, suggest,
}
import ./hiding
import ./library_cards
import ./main { play }
import ./people
import ./replies { Reply }
import ./results
import ./review
import ./rounds
import ./rows/ballot { Answer }
import ./rows/round { Stage }
import ./rows/suggestion { Wording }
import ./scenes { deal_to_bo, hold_a_short_vote, round_of_anns }
import ./similar
import ./standings
import ./suggestions
import ./voting

with scenarios

// This fails if a patron can see or change what's another's, or use what's only for librarians. It
// finds each export by itself.
test "each route keeps users apart" {
  set_time_limit(5m)
  access_test.run(play_with_a_round, set_up_users, [
    :shared("/_calls/account/join"),
    :shared("/_calls/reset/*"),
    :shared("/_calls/slips/redeem"),  // A slip works for whoever has it.
    // Patrons are dealt each other's suggestions. The tests below cover what a hand mustn't show.
    :shared_reply("/_calls/voting/hand"),
    :shared_input("/_calls/voting/answer", "id"),
    // An author is told how many others have answered. The tests below cover the rest of that
    // reply.
    :shared_reply("/_calls/suggestions/mine"),
    // It lists others' approved suggestions. The tests below cover what it mustn't list.
    :shared_reply("/_calls/similar/to_title"),
    :shared("/_calls/results/of_round /_calls/results/published_rounds"),
  ])
}

fn play_with_a_round(scene: fn()) {
  play(() => {
    _ = round_of_anns(["A quiet row", "Longer sessions", "Headphones"])
    scene()
  })
}

// List what a lower role may use after `except`, so that a route that's added later is refused too.
const only_for_admins = """
  /_calls/people/* except /_calls/people/list /_calls/people/invite /_calls/people/withdraw
  /_calls/people/set_disabled
  """

// This is called for each of two patrons, on one server.
fn set_up_users(name: Str) -> Customer {
  (patron, signed_out, admin) = (joined(name), joined("old-{name}"), signed_in("admin"))
  expect signed_out.post("/_calls/sign_out", "").status() == 204
  (librarian, _) = invited("clerk-{name}", :librarian)
  (leaver, leaver_id) = invited("left-{name}", :librarian)
  _ = (approved(admin, patron, "Approved for {name}"), suggest(patron, "Waiting for {name}"))
  _ = (play_hand(patron, :yes), dealt(patron))
  by_slip = joined_by_slip("slip-{name}", "slip-of-{name}")
  put_card(admin, name, "card-of-{name}")
  Customer {
    people: [patron, by_slip],
    staff: [copy admin, copy librarian],  // They may see every patron's data.
    staff_only: [
      "/_calls/people/* /_calls/replies/* /_calls/review/* /_calls/rounds/* /_calls/standings/*",
      "/_calls/hiding/* /_calls/library_cards/* /_calls/results/publish /_calls/slips/make",
    ],
    refused: [
      (signed_out, "/_calls/account/me"),
      (copy librarian, only_for_admins),
      (librarian, "/_calls/voting/* /_calls/suggestions/send /_calls/similar/*"),
    ],
    leavers: [(leaver, admin.new_call(Server.people.set_disabled(leaver_id, true)))],
  }
}

// ## Secrets
// Each of these plays a scene twice, changing only a secret, and fails if any route then sends an
// outsider something different. The test doesn't guess a secret's words, so the scene has to type
// them into a search.

test "no patron or visitor can tell how someone answered before the results are published" {
  set_time_limit(5m)
  other_answer = each(Answer.no, Answer.skip)
  two_worlds.run(play, worlds => {
    (ids, bo, cy) = (round_of_anns(["A", "B", "C"]), joined("bo"), joined("cy"))
    _ = (play_hand(joined("di"), :yes), dealt(bo))
    _ = worlds.secretly_either(
      owner: bo,
      outsiders: [signed_in("ann"), copy cy, anonymous()],
      () => bo.post_call(Server.voting.answer(ids[0], :yes)),
      () => bo.post_call(Server.voting.answer(ids[0], other_answer)),
    )
    _ = (play_hand(cy, :no), dealt(cy))
  })
}

// Di's answer is the third, so the suggestion has reached its minimum. If it's taken out, its score
// stays a secret even once the round is published. Otherwise, ending the round is meant to tell.
test "nobody else, even a librarian, can tell a yes from a no while the round is open" {
  set_time_limit(5m)
  is_taken_out = each(false, true)
  two_worlds.run(play, except: ["POST /_calls/rounds/end_now"], worlds => {
    (ids, (lee, _), di) =
      (hold_a_short_vote(di_says: none), invited("lee", :librarian), signed_in("di"))
    _ = worlds.secretly_either(
      owner: di,
      outsiders: [copy lee, signed_in("admin"), signed_in("bo"), anonymous()],
      () => di.post_call(Server.voting.answer(ids[0], :no)),
      () => di.post_call(Server.voting.answer(ids[0], :yes)),
    )
    _ = di.send(Server.voting.hand())
    if is_taken_out {
      lee.send(Server.review.take_out(ids[0], "A duplicate."))
      end_and_publish(lee)
    }
  })
}

test "nobody else, even a librarian, can tell the score of a suggestion that isn't ranked" {
  set_time_limit(5m)
  two_worlds.run(play, worlds => {
    (ids, lee, bo) = (round_of_anns(["A"]), signed_in("admin"), joined("bo"))
    _ = dealt(bo)
    _ = worlds.secretly_either(
      owner: bo,
      outsiders: [copy lee, signed_in("ann"), anonymous()],
      () => bo.post_call(Server.voting.answer(ids[0], :yes)),
      () => bo.post_call(Server.voting.answer(ids[0], :no)),
    )
    end_and_publish(lee)
    start_round(lee)
  })
}

// The score is the same in both worlds, so this holds even once it's shown.
test "nobody else, even a librarian, can tell who said yes and who said no" {
  set_time_limit(10m)
  stage = each(Stage.all)
  two_worlds.run(play, worlds => {
    (ids, (lee, _)) = (round_of_anns(["A"]), invited("lee", :librarian))
    (bo, cy) = (joined("bo"), joined("cy"))
    _ = (dealt(bo), dealt(cy))
    (yes, no) = (Server.voting.answer(ids[0], :yes), Server.voting.answer(ids[0], :no))
    _ = worlds.secretly_either(
      owner: bo,
      outsiders: [copy lee, signed_in("admin"), signed_in("ann"), anonymous()],
      () => {
        bo.send(yes)
        cy.post_call(no)
      },
      () => {
        bo.send(no)
        cy.post_call(yes)
      },
    )
    _ = bo.send(Server.voting.hand())
    expect lee.send(Server.standings.latest()).rows[0].has_enough
    if stage is not :open { lee.send(Server.rounds.end_now(1)) }
    if stage is :published { lee.send(Server.results.publish(1, "")) }
  })
}

// The librarian can tell the worlds apart by the count of skips. The second secret is no secret,
// and only names the session that the slip led to as an outsider.
test "whoever uses a slip can't tell how its account answered before, while the round is open" {
  set_time_limit(5m)
  two_worlds.run(play, worlds => {
    ((bo, ids), lee) = (deal_to_bo(), signed_in("admin"))
    _ = worlds.secretly_either(
      owner: lee,
      outsiders: [anonymous()],
      () => {
        say(bo, "A", :yes)
        bo.post_call(Server.voting.answer(ids[1], :no))
      },
      () => {
        say(bo, "A", :skip)
        bo.post_call(Server.voting.answer(ids[1], :yes))
      },
    )
    intruder = let_back_in("2222")
    reading = Server.account.me()
    _ = worlds.secretly_either(
      owner: lee,
      outsiders: [copy intruder],
      () => lee.post_call(reading),
      () => lee.post_call(reading),
    )
    say(intruder, "C", :no)
  })
}

test "no other patron can read a suggestion that isn't approved" {
  set_time_limit(5m)
  two_worlds.run(play, worlds => {
    (_, ann, bo) = (round_of_anns(["A"]), signed_in("ann"), joined("bo"))
    _ = worlds.secretly_either(
      owner: ann,
      outsiders: [copy bo, anonymous()],
      () => ann.post_call(Server.suggestions.send(Wording { title: "Free coffee" })),
      () => ann.post_call(Server.suggestions.send(Wording { title: "Free muffins" })),
    )
    _ = (dealt(bo), bo.send(Server.similar.to_title("coffee")))
  })
}

test "no other patron can tell who wrote a suggestion, in their hand or in the results" {
  set_time_limit(5m)
  is_published = each(false, true)
  two_worlds.run(play, worlds => {
    (lee, ann, bo, cy) = (signed_in("admin"), joined("ann"), joined("bo"), joined("cy"))
    start_round(lee, minimum: 1)
    sending = Server.suggestions.send(Wording { title: "A quiet row" })
    _ = worlds.secretly_either(
      owner: lee,
      outsiders: [copy cy, anonymous()],
      () => ann.post_call(sending),
      () => bo.post_call(sending),
    )
    _ = approve_first(lee)
    _ = play_hand(cy, :yes)
    if is_published { end_and_publish(lee) }
  })
}

// Bo is dealt the suggestion before it's hidden, and Cy never is. The reply repeats its title.
test "no other patron or visitor can tell what a hidden suggestion or its reply says" {
  set_time_limit(5m)
  bo_says = each(Answer.yes, Answer.skip)
  two_worlds.run(play, worlds => {
    (lee, ann, bo, cy) = (signed_in("admin"), joined("ann"), joined("bo"), joined("cy"))
    start_round(lee, minimum: 1)
    rude = Wording { title: "Move the man at seat 4", details: "He hums.", topic: :space }
    _ = worlds.secretly_either(
      owner: ann,
      outsiders: [copy cy, anonymous()],
      () => ann.post_call(Server.suggestions.send(rude)),
      () => ann.post_call(Server.suggestions.send(Wording { title: "Headphones" })),
    )
    proposal = approve_first(lee)
    _ = play_hand(bo, bo_says)
    end_and_publish(lee)
    lee.send(Server.hiding.set_hidden(proposal.id, true))
    if bo_says is :yes {
      reply = Reply { note: "About {proposal.wording.title}" }
      _ = lee.send(Server.replies.write(proposal.id, calls.Edit.of(Reply {}, reply)))
    }

    _ = cy.send(Server.similar.to_title("seat"))
    start_round(lee)
    _ = cy.send(Server.similar.to_title("seat"))
    end_and_publish(lee, 2)
  })
}

test "only librarians can tell what someone's email address is" {
  set_time_limit(5m)
  two_worlds.run(play, worlds => {
    (admin, (bo, _)) = (signed_in("admin"), invited("bo"))
    _ = worlds.secretly_either(
      owner: admin,
      outsiders: [bo, anonymous()],
      () => admin.post_call(Server.people.invite("Ann", "ann@example.com", :patron)),
      () => admin.post_call(Server.people.invite("Ann", "amy@example.com", :patron)),
    )
  })
}

test "only librarians and its holder can tell what someone's card number is" {
  set_time_limit(5m)
  two_worlds.run(play, worlds => {
    (_, lee, bo) = (round_of_anns(["A"]), signed_in("admin"), joined("bo"))
    ann = holder(lee, "ann")

    // Otherwise she'd have the same password as Bo, who could then sign in by her number.
    changing =
      signed_in("ann").post_call(Server.account.change_password("a-password", "known-only-to-ann"))
    _ = worlds.secretly_either(
      owner: as_user("ann").with_login(changing),
      outsiders: [copy bo, anonymous()],
      () => lee.post_call(Server.library_cards.put_on(ann, "5555")),
      () => lee.post_call(Server.library_cards.put_on(ann, "6666")),
    )
    _ = dealt(bo)
  })
}
