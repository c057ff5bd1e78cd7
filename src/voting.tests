import tasks
import test_tabs { css, open_tab }
import server/scenarios { TestClient, becomes_true, kill, start, wait }
import ./helpers {
  another_accounts, approved, dealt, end_and_publish, joined, play_hand, put_card, say,
  sign_in_by_form, signed_in, start_round, suggest, who_signs_in,
}
import ./main { play }
import ./scenes { round_of_anns }
import ./standings

with scenarios

test "a late suggestion is dealt first, and a skip counts as having been seen" {
  play(() => {
    _ = round_of_anns(["A", "B", "C"])
    expect play_hand(joined("bo"), :skip) == ["A", "B"]
    expect play_hand(joined("cy"), :yes) == ["C", "A"]
    _ = approved(signed_in("admin"), signed_in("ann"), "Late")
    expect play_hand(joined("di"), :no) == ["Late", "B"]
    expect play_hand(joined("ed"), :no) == ["C", "Late"]
  })
}

test "a patron is dealt each approved suggestion once, and never their own" {
  play(() => {
    ids = round_of_anns(["A", "B", "C"])
    bo = joined("bo")
    own = approved(signed_in("admin"), bo, "Bo's own")
    waiting = suggest(signed_in("ann"), "Not approved")
    expect play_hand(bo, :skip) == ["A", "B"]
    for id in [copy ids[2], own, waiting, "no-such-id"] {
      expect bo.send(Server.voting.answer(id, :yes)) fails e
        and e.message == "That suggestion wasn't dealt to you."
    }

    expect play_hand(bo, :yes) == ["C"]
    bo.send(Server.voting.deal())
    last = bo.send(Server.voting.hand())
    expect (last.answered, last.unseen) == (3, 0) and last.suggestions.all(it => it.answer == :yes)
  })
}

test "a hand stays until it's answered, even through a restart" {
  play(() => {
    _ = round_of_anns(["A", "B", "C"])
    bo = joined("bo")
    expect dealt(bo) == ["A", "B"]
    say(bo, "A", :no)
    kill()
    start([])
    expect dealt(signed_in("bo")) == ["A", "B"]
    expect bo.send(Server.voting.hand()).suggestions.map(it => it.answer) == [some(:no), none]
  })
}

test "patrons who sit down together are spread over the suggestions" {
  play(() => {
    simulate(only: [], () => {
      _ = round_of_anns(["A", "B", "C", "D", "E", "F"])
      patrons = ["bo", "cy", "di"].map(name => joined(name))
      hands = tasks.map_index(patrons.size, i => dealt(patrons[i]))
      expect hands.flat_map(titles => titles).sorted() == ["A", "B", "C", "D", "E", "F"]
    })
  })
}

test "a patron who asks for a hand in three tabs at once gets one" {
  play(() => {
    (_, bo) = (round_of_anns(["A", "B", "C", "D", "E", "F"]), joined("bo"))
    simulate(only: [], () => {
      hands = tasks.map_index(3, _ => dealt(bo))
      expect hands.all(titles => titles == ["A", "B"])
      expect bo.send(Server.voting.hand()).unseen == 4
    })
  })
}

test "of three answers that one patron sends at once, exactly one counts" {
  play(() => {
    simulate(only: [], () => {
      (ids, bo) = (round_of_anns(["A"]), joined("bo"))
      _ = dealt(bo)
      replies = tasks.map_index(3, i => bo.post_call(Server.voting.answer(ids[0], Answer.all[i])))
      expect replies.count(reply => reply.contains("already answered")) == 2
      winner = replies.find_where(reply => reply.status() == 200) else panic("none was saved")
      expect bo.send(Server.voting.hand()).suggestions[0].answer == Answer.all[winner]
    })
  })
}

test "an answer is counted once, even if the server crashes or its disk fails" {
  set_time_limit(2m)
  play(() => {
    (ids, lee, bo) = (round_of_anns(["A"]), signed_in("admin"), joined("bo"))
    _ = dealt(bo)
    same_call = bo.with_header("idempotency-key", "first-answer")
    _ = simulate(() => same_call.post_call(Server.voting.answer(ids[0], :yes)))
    same_call.send(Server.voting.answer(ids[0], :yes))
    expect lee.send(Server.standings.latest()).rows[0].judged == 1
  })
}

test "nothing is dealt or answered once the closing time has come" {
  play(() => {
    (ids, bo) = (round_of_anns(["A"], closes: "2027-03-01T09:05"), joined("bo"))
    _ = dealt(bo)
    wait(5m)
    expect bo.send(Server.voting.answer(ids[0], :yes)) fails e
      and e.message.contains("Voting has ended")
    expect dealt(joined("cy")) fails e and e.message.contains("Voting has ended")
  })
}

test "a librarian isn't dealt a hand" {
  play(() => {
    _ = round_of_anns(["A"])
    expect dealt(signed_in("admin")) fails e and e.kind is :forbidden
  })
}

// ## Through the page

test "a patron is dealt a hand as they sign in, answers it, and asks for the rest" with test_tabs {
  play(() => {
    _ = round_of_anns(["A quiet row", "Longer sessions", "Headphones"])
    _ = approved(signed_in("admin"), joined("bo"), "Bo's own")
    tab = open_tab("/")
    sign_in_by_form(tab, "bo@example.com")
    expect tab.texts(css("h3")) == ["A quiet row", "Longer sessions"]
    expect tab.is_visible("You've answered 0 of 3") and not tab.is_visible("Deal me 1 more")

    tab.click("No to A quiet row")
    tab.click("Skip Longer sessions")
    expect tab.texts(css(".stamp")) == ["You said no", "Skipped"]
    expect tab.is_visible("You've answered 2 of 3")
      and tab.is_visible("You haven't seen 1 suggestion yet.")
    expect (tab.attribute(css("progress"), "value"), tab.attribute(css("progress"), "max"))
      == (some("2"), some("3"))

    tab.click("Deal me 1 more")
    tab.click("Yes to Headphones")
    expect tab.texts(css(".stamp")) == ["You said yes"]
    expect tab.is_visible("You've seen them all. Thank you!")
    tab.click("Finish and sign out")
    expect tab.is_visible("Sign in to take part") and not tab.is_visible("Headphones")
  })
}

test "an answer is counted once, whatever the network does" with test_tabs {
  play(() => {
    _ = round_of_anns(["A quiet row"])
    tab = joined("bo").open_tab("/vote")
    tab.set_network(each(:lost_request(1), :lost_reply(1), :repeat(5s)))
    tab.click("Yes to A quiet row")
    wait(45s)
    expect tab.texts(css(".stamp")) == ["You said yes"] and tab.is_visible("You've answered 1 of 1")
    expect not tab.has_text(css("body"), "already answered")
  })
}

test "a patron whose answer arrives after the round has ended is told that it wasn't counted"
    with test_tabs {
  play(() => {
    _ = round_of_anns(["A quiet row"])
    (lee, tab) = (signed_in("admin"), joined("bo").open_tab("/vote"))
    tab.set_network(:late_request(1s))
    tab.click("Yes to A quiet row")
    lee.send(Server.rounds.end_now(1))
    wait(5s)
    expect tab.has_text(css("body"), "that answer wasn't counted")
    expect tab.is_visible("Voting has ended for Spring ideas")
  })
}

test "a patron who arrives early sees the round open, and then its first suggestion"
    with test_tabs {
  play(() => {
    (lee, tab) = (signed_in("admin"), joined("bo").open_tab("/vote"))
    expect tab.is_visible("Voting hasn't started yet")
    start_round(lee)
    expect becomes_true(5s, () => tab.is_visible("There's nothing to judge yet"))
    _ = approved(lee, joined("ann"), "A quiet row")
    wait(4s)
    tab.click("Deal me 1 more")
    expect tab.texts(css("h3")) == ["A quiet row"]
  })
}

test "what a patron writes reaches the librarian, the voter and the results" with test_tabs {
  play(() => {
    (lee, why) = (signed_in("admin"), "<b>No calls</b> by the window.")
    start_round(lee, minimum: 1)
    author = joined("ann").open_tab("/suggestions")
    author.type("Your suggestion", "A quiet row")
    author.type("Why would it help? (optional)", why)
    author.type("Topic", "space")
    author.click("Send to the librarian")

    desk = lee.open_tab("/review")
    expect desk.texts(css("article > p")) == ["Space and quiet", why]
    desk.click("Approve A quiet row")
    desk.visit("/round")
    expect desk.texts(css("tbody .author")) == ["From ann"]

    voter = joined("bo").open_tab("/vote")
    expect voter.texts(css("article > p")) == ["Space and quiet", why]
    expect voter.texts(css("article button")) == ["Yes", "No", "Skip"]
    voter.click(css("article button", text: "No"))
    end_and_publish(lee)
    voter.visit("/results")
    expect voter.texts(css(".ranked .details")) == [why]
    expect voter.texts(css(".counts")) == ["0 yes, 1 no, 0 skipped"]
  })
}

test "a suggestion about something else has no heading" with test_tabs {
  play(() => {
    _ = round_of_anns(["A quiet row"])
    _ = suggest(signed_in("ann"), "Headphones")
    for (client, address) in [
      (joined("bo"), "/vote"),
      (signed_in("ann"), "/suggestions"),
      (signed_in("admin"), "/review"),
    ] {
      tab = client.open_tab(address)
      expect tab.count(css("article h3")) > 0
      expect not tab.texts(css("article")).any(it => it.lower_ascii().contains("something else"))
    }
  })
}

// ## Card holders' rounds

test "a patron with no card is sent to the desk, and votes as soon as it's on their account"
    with test_tabs {
  play(() => {
    (lee, ann, cy, _) = (signed_in("admin"), joined("ann"), joined("cy"), joined("di"))
    start_round(lee, hand_size: 3, voters: :card_holders)
    for title in ["A", "B"] { _ = approved(lee, ann, title) }
    expect dealt(cy) fails e and e.kind is :forbidden
    tab = cy.open_tab("/vote")
    expect tab.is_visible("Take your library card to the desk") and tab.count(css("article")) == 0
    _ = suggest(cy, "Cy's own")

    put_card(lee, "cy", "5555")
    wait(5s)
    tab.click("Deal me 2 more")
    expect tab.texts(css("h3")) == ["A", "B"]
    expect who_signs_in("5555") == "cy" and who_signs_in("cy@example.com") == "cy"
    expect put_card(lee, "di", "5555") fails e and e.message == another_accounts
  })
}

test "a hand from a round for anyone needs a card in the next, but its answers still count"
    with test_tabs {
  play(() => {
    (ids, lee, di, bo) = (round_of_anns(["A", "B"]), signed_in("admin"), joined("di"), joined("bo"))
    put_card(lee, "bo", "1234")
    expect dealt(di) == ["A", "B"]
    say(di, "A", :yes)
    end_and_publish(lee)
    start_round(lee, minimum: 2, hand_size: 2, voters: :card_holders)

    expect di.send(Server.voting.answer(ids[1], :yes)) fails e and e.kind is :forbidden
    expect di.send(Server.voting.hand()).suggestions.is_empty()
    expect dealt(bo) == ["B", "A"]
    say(bo, "A", :no)
    end_and_publish(lee, 2)

    board = open_tab("/results")
    expect board.texts(css("h3, .place, .share, .counts"))
      == ["1", "A", "50%", "1 yes, 1 no, 0 skipped"]
    expect board.has_text(css("hgroup", showing: "the results"), "1 patron gave 1 answer.")
    expect board.is_visible("This round was for library card holders.")
  })
}
