import tasks
import test_tabs { css }
import server/scenarios { TestClient, anonymous, becomes_true, kill, start }
import ./helpers {
  approved, dealt, end_and_publish, joined, latest_round, play_hand, results_for, signed_in,
  start_round,
}
import ./main { play }
import ./review
import ./rounds
import ./scenes { Library, hold_a_vote, open_library }
import ./voting

with scenarios

test "results are published by a librarian, after the round has ended, and last through a restart" {
  play(() => {
    (_, lee, publishing) =
      (hold_a_vote(), signed_in("admin"), Server.results.publish(1, "Thank you!"))
    expect lee.send(publishing) fails e and e.message.contains("still open")
    lee.send(Server.rounds.end_now(1))
    expect joined("mal").send(publishing) fails e and e.kind is :forbidden
    expect anonymous().send(Server.results.of_round(none)) is none
    expect anonymous().send(Server.results.of_round(1)) fails e and e.kind is :not_found

    lee.send(publishing)
    kill()
    start([])
    results = results_for(anonymous(), none)
    expect results.ranked.map(line => "{line.place} {line.wording?.title else ""} {line.percent}")
      == ["1 A quiet row 100", "2 Headphones 67", "3 Longer sessions 25"]
    expect results.unranked.map(line => "{line.wording?.title else ""} {line.judged}")
      == ["A scanner 2"]
  })
}

test "of two librarians who publish or start a round at once, one succeeds" {
  play(() => {
    simulate(only: [], () => {
      lee = signed_in("admin")
      start_round(lee)
      lee.send(Server.rounds.end_now(1))
      replies = tasks.map_index(2, i => lee.post_call(Server.results.publish(1, "From {i}")))
      expect replies.count(reply => reply.contains("already published")) == 1
      refusals = tasks.map_index(2, _ => start_round(lee) fails _)
      expect refusals.count(was_refused => was_refused) == 1
    })
  })
}

test "an answer that races the end of its round is either published or refused" {
  play(() => {
    (lee, ann, patrons) = (signed_in("admin"), joined("ann"), [joined("bo"), joined("cy")])
    start_round(lee, minimum: 1)
    id = approved(lee, ann, "A quiet row")
    for patron in patrons { _ = dealt(patron) }
    simulate(only: [], () => {
      were_counted = tasks.map_index(3, i => {
        if i == 0 {
          end_and_publish(lee)
          false
        } else {
          is_counted(patrons[i - 1], id)
        }
      })

      counted = were_counted.count(was_counted => was_counted)
      results = results_for(anonymous())
      expect results.ranked.sum(line => line.yes) == counted
      expect results.turnout == Turnout { patrons: counted, answers: counted }
    })
  })
}

fn is_counted(patron: TestClient, id: Str) -> Bool {
  patron.send(Server.voting.answer(id, :yes)) catch refusal {
    expect refusal.message.contains("wasn't counted")
    return false
  }

  true
}

test "a screen that's a round behind can't end or publish the next one" {
  play(() => {
    lee = signed_in("admin")
    start_round(lee)
    end_and_publish(lee)
    start_round(lee)
    expect lee.send(Server.rounds.end_now(1)) fails e and e.message.contains("already ended")
    expect lee.send(Server.results.publish(1, "")) fails e
      and e.message.contains("already published")
    expect lee.send(Server.rounds.latest())?.stage == :open
  })
}

test "an unranked suggestion goes into the next round with its answers, and nobody answers it twice" {
  play(() => {
    (ids, lee) = (hold_a_vote(), signed_in("admin"))
    end_and_publish(lee)
    first_results = anonymous().send(Server.results.of_round(1))
    start_round(lee, minimum: 3)
    _ = approved(lee, signed_in("ann"), "New")
    (bo, flo) = (signed_in("bo"), signed_in("flo"))
    expect bo.send(Server.voting.answer(ids[3], :yes)) fails e
      and e.message.contains("already answered")
    expect dealt(bo) == ["New"]

    // Flo still holds the whole of her hand from the first round.
    expect flo.send(Server.voting.answer(ids[0], :no)) fails e
      and e.message.contains("Voting has ended")
    expect play_hand(flo, :no) == ["A scanner"]

    end_and_publish(lee, 2)
    results = results_for(anonymous(), 2)
    expect results.ranked.map(line => (line.wording?.title, line.yes, line.no))
      == [(some("A scanner"), 2, 1)]
    expect results.turnout == Turnout { patrons: 1, answers: 1 }
    expect anonymous().send(Server.results.of_round(1)) == first_results
  })
}

// ## Through the page

test "a librarian publishes, and a visitor reads every figure" with test_tabs {
  play(() => {
    (_, lee) = (hold_a_vote(), signed_in("admin"))
    lee.send(Server.review.take_out(approved(lee, signed_in("ann"), "Earphones"), "A duplicate."))
    (desk, board) = (lee.open_tab("/round"), anonymous().open_tab("/results"))
    expect desk.count(css("textarea")) == 0 and board.is_visible("No results yet")
    desk.click("End voting early")
    desk.click("End voting")
    desk.type("A message to go with them (optional)", "Thank you all!")
    desk.click(css("form .primary"))
    expect desk.is_visible("It will begin with 1 suggestion that the last round couldn't rank.")

    expect becomes_true(5s, () => board.is_visible("Spring ideas: the results"))
    expect board.is_visible("4 patrons gave 16 answers. Published on Mar 1, 2027.")
    expect board.is_visible("Thank you all!")
    expect board.texts(css("h3")) == ["A quiet row", "Headphones", "Longer sessions"]
    expect board.texts(css(".place")) == ["1", "2", "3"]
    expect board.texts(css(".share")) == ["100%", "67%", "25%"]
    expect (board.attribute(css(".ranked:nth-child(2) .fill"), "style") else "").contains("67%")
    expect board.texts(css(".counts"))
      == ["3 yes, 0 no, 1 skipped", "2 yes, 1 no, 1 skipped", "1 yes, 3 no, 0 skipped"]
    expect board.texts(css(".unranked li > *")) == ["A scanner", "Had 2 of 3 yes or no answers"]
    expect board.has_text(css(".method"), "Librarians took 1 suggestion out of this round.")
  })
}

test "the message with the results has up to 1,000 characters" with test_tabs {
  play(() => {
    (Library { admin, .. }, message) = (open_library(), "é".repeat(1_000))
    admin.send(Server.rounds.end_now(1))
    desk = admin.open_tab("/round")
    desk.type(css("textarea"), "{message}é")
    desk.click(css("form .primary"))
    expect desk.is_visible("Keep the message to 1,000 characters.")
    expect latest_round(admin).stage is :ended

    desk.type(css("textarea"), message)
    desk.click(css("form .primary"))
    expect anonymous().open_tab("/results").texts(css(".message")) == [message]
  })
}

test "a visitor who is reading the results can go on to sign in" with test_tabs {
  play(() => {
    board = anonymous().open_tab("/results")
    current = css("nav [aria-current]")
    expect board.texts(current) == ["Results"]
    board.click("Take part")
    expect board.address() == "/" and board.is_visible("Sign in to take part")
    expect board.texts(current) == ["Take part"]
  })
}

test "an author learns how their suggestions did only when that's published" with test_tabs {
  play(() => {
    (_, lee) = (hold_a_vote(), signed_in("admin"))
    lee.send(Server.rounds.end_now(1))
    tab = signed_in("ann").open_tab("/suggestions")
    expect tab.count(css(".status", showing: "the results are on their way")) == 4
    lee.send(Server.results.publish(1, ""))
    expect becomes_true(5s, () => tab.is_visible("Ranked number 1, with 100% yes"))
    expect tab.texts(css("article .status")) == [
      "Too few yes or no answers to rank, so it goes into the next round",
      "Ranked number 3, with 25% yes",
      "Ranked number 1, with 100% yes",
      "Ranked number 2, with 67% yes",
    ]
    tab.click("Vote")
    expect tab.is_visible("The results of Spring ideas are in")
  })
}

test "the latest results come first, and earlier ones stay" with test_tabs {
  play(() => {
    (_, lee) = (hold_a_vote(), signed_in("admin"))
    end_and_publish(lee)
    start_round(lee, minimum: 50, title: "Summer ideas")
    end_and_publish(lee, 2)
    board = anonymous().open_tab("/results")
    expect board.is_visible("Summer ideas: the results")
    expect board.is_visible("No suggestion had enough yes or no answers to be ranked.")
    board.click("Spring ideas")
    expect board.texts(css(".share")) == ["100%", "67%", "25%"]
  })
}
