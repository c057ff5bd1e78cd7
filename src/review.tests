import test_tabs { css }
import server/scenarios { TestClient, becomes_true, wait }
import ./helpers {
  approved, as_sent, dealt, declined, invited, joined, say, signed_in, start_round, suggest,
}
import ./main { play }
import ./people
import ./rounds
import ./scenes { Library, open_library, round_of_anns }
import ./voting

with scenarios

test "a suggestion is approved only while a round is open" {
  play(() => {
    (lee, ann) = (signed_in("admin"), joined("ann"))
    expect approved(lee, ann, "Too early") fails e and e.message.contains("No round is open")
    start_round(lee, closes: "2027-03-01T09:05")
    _ = approved(lee, ann, "In time")
    wait(5m)
    expect approved(lee, ann, "Too late") fails e and e.message.contains("No round is open")
    expect lee.send(Server.review.waiting_count()) == 2
  })
}

test "of two librarians who decide on one suggestion, the second is told" {
  play(() => {
    (lee, (max, _), ann) = (signed_in("admin"), invited("max", :librarian), joined("ann"))
    start_round(lee)
    first = as_sent(approved(lee, ann, "A quiet row"), "A quiet row")
    expect max.send(Server.review.decline(first, "No room.")) fails e
      and e.message.contains("already approved")

    second = as_sent(suggest(ann, "Free coffee"), "Free coffee")
    max.send(Server.review.decline(second, "No drinks near the computers."))
    expect lee.send(Server.review.approve(second)) fails e and e.code == "changed_elsewhere"
  })
}

test "nobody reviews their own suggestion, even once they've become a librarian" {
  play(() => {
    (lee, (ann, ann_id)) = (signed_in("admin"), invited("ann"))
    start_round(lee)
    approving = Server.review.approve(as_sent(suggest(ann, "A quiet row"), "A quiet row"))
    expect ann.send(approving) fails e and e.kind is :forbidden
    lee.send(Server.people.set_role(ann_id, :librarian))
    expect signed_in("ann").send(approving) fails e and e.message.contains("your own")
  })
}

test "a librarian can't take out what they suggested as a patron" {
  play(() => {
    (lee, (ann, ann_id)) = (signed_in("admin"), invited("ann"))
    start_round(lee)
    taking_out = Server.review.take_out(approved(lee, ann, "A quiet row"), "It's losing.")
    lee.send(Server.people.set_role(ann_id, :librarian))
    expect signed_in("ann").send(taking_out) fails e and e.message.contains("your own")
    lee.send(taking_out)
  })
}

test "a suggestion that's taken out leaves every hand, and doesn't hold up the next" {
  play(() => {
    (ids, lee, bo) = (round_of_anns(["A", "B", "C"]), signed_in("admin"), joined("bo"))
    expect dealt(bo) == ["A", "B"]
    say(bo, "A", :yes)
    lee.send(Server.review.take_out(ids[1], "A duplicate."))
    expect bo.send(Server.voting.answer(ids[1], :yes)) fails e
      and e.message.contains("taken that one out")
    expect dealt(bo) == ["C"]
    expect dealt(joined("cy")) == ["C", "A"]
  })
}

test "nothing is taken out by a patron, or once voting has ended" {
  play(() => {
    taking_out = Server.review.take_out(round_of_anns(["A"])[0], "Too expensive.")
    expect signed_in("ann").send(taking_out) fails e and e.kind is :forbidden
    lee = signed_in("admin")
    lee.send(Server.rounds.end_now(1))
    expect lee.send(taking_out) fails e and e.message.contains("stays in the results")
  })
}

// ## Through the page

test "a librarian works through the queue, oldest first, and can change their mind" with test_tabs {
  play(() => {
    (lee, ann, bo) = (signed_in("admin"), joined("ann"), joined("bo"))
    _ = (suggest(bo, "Free coffee"), suggest(ann, "A quiet row"), suggest(bo, "Longer sessions"))
    tab = lee.open_tab("/review")
    expect tab.texts(css("h3")) == ["Free coffee", "A quiet row", "Longer sessions"]
    expect tab.texts(css(".byline")).map(text => Text(text.cut(',').0))
      == ["From bo", "From ann", "From bo"]
    expect tab.texts(css("nav .badge")) == ["3"] and tab.is_disabled("Approve A quiet row")

    start_round(lee)
    expect becomes_true(5s, () => not tab.is_disabled("Approve A quiet row"))
    wait(1s)
    tab.click("Approve A quiet row")
    wait(1s)
    tab.click("Decline Free coffee")
    tab.type("Reason", "No drinks near the computers.")
    tab.click(css("dialog .danger"))
    expect tab.texts(css("h3")) == ["Longer sessions"]
    expect tab.is_visible("Waiting (1)") and tab.texts(css("nav .badge")) == ["1"]

    wait(1s)
    tab.click("Declined")
    expect tab.texts(css(".note")) == ["Declined: No drinks near the computers."]
    tab.click("Approve Free coffee")
    expect tab.is_visible("Nothing has been declined.")
  })
}

test "an author sees how many have answered a suggestion, or why it was taken out" with test_tabs {
  play(() => {
    (_, bo, cy) = (round_of_anns(["A", "B", "C", "D"]), joined("bo"), joined("cy"))
    _ = (dealt(bo), dealt(cy))
    say(bo, "B", :skip)
    desk = signed_in("admin").open_tab("/round")
    desk.click("Take out A")
    desk.type("Reason", "The same as B.")
    desk.click(css("dialog .danger"))
    expect desk.texts(css("tbody .title")) == ["B", "C", "D"]

    tab = signed_in("ann").open_tab("/suggestions")
    expect tab.texts(css("article .status"))[1..] == [
      "Being voted on, and at the top of the deck",
      "Being voted on, and answered by 1 patron",
      "Taken out of voting",
    ]
    expect tab.is_visible("The librarian says: The same as B.")
  })
}

test "librarians see the 50 newest of the declined suggestions, and their author sees them all"
    with test_tabs {
  play(() => {
    (lee, ann) = (signed_in("admin"), joined("ann"))
    for number in 1..=51 { _ = declined(lee, ann, "Idea {number}", "Reason {number}.") }
    newest_first = List.filled_by(51, i => "Idea {51 - i}")
    expect lee.open_tab("/review?tray=declined").texts(css("h3")) == newest_first[..50]
    own = ann.open_tab("/suggestions")
    expect own.texts(css("article h3")) == newest_first
    expect own.texts(css("article:last-child .note")) == ["The librarian says: Reason 1."]
  })
}

test "a reason has up to 400 characters" with test_tabs {
  play(() => {
    Library { admin, ann, .. } = open_library()
    _ = suggest(ann, "Tea")
    desk = admin.open_tab("/review")
    desk.click("Decline Tea")
    desk.type("Reason", "é".repeat(401))
    desk.click(css("dialog .danger"))
    expect desk.is_visible("Give a reason, in up to 400 characters.")
    expect admin.send(Server.review.waiting_count()) == 1

    desk.type("Reason", "é".repeat(400))
    desk.click(css("dialog .danger"))
    expect ann.open_tab("/suggestions").is_visible("The librarian says: {"é".repeat(400)}")
  })
}
