import test_tabs { css, open_blank_tab }
import server/scenarios { TestClient, becomes_true, kill, move_clock, wait }
import ./helpers {
  at, dealt, end_and_publish, joined, latest_round, sign_in_by_form, signed_in, start_round,
}
import ./main { play }
import ./results
import ./review
import ./scenes { Library, colour, open_library, printer, round_of_anns, usb }
import ./voting

with scenarios

fn move_closing_time(librarian: TestClient, closes: Str) {
  seen = latest_round(librarian).schedule
  moved = Schedule { ..seen, closes_at: at(closes) }
  _ = librarian.send(Server.rounds.reschedule(1, Edit.of(seen, moved)))
}

test "a round can't close in the past, or years from now" {
  play(() => {
    lee = signed_in("admin")
    expect start_round(lee, closes: "2027-03-01T09:00") fails e
      and e.message.contains("has already passed")
    expect start_round(lee, closes: "2072-03-15T18:00") fails e
      and e.message.contains("within the next year")
    start_round(lee)
    expect move_closing_time(lee, "2027-02-28T18:00") fails e
      and e.message.contains("has already passed")
  })
}

test "there's one round at a time" {
  play(() => {
    lee = signed_in("admin")
    start_round(lee)
    expect start_round(lee) fails e and e.message.contains("already under way")
    lee.send(Server.rounds.end_now(1))
    expect start_round(lee) fails e and e.message.contains("Publish its results")
  })
}

test "a round that has ended can't be reopened" {
  play(() => {
    lee = signed_in("admin")
    start_round(lee, closes: "2027-03-01T09:05")
    if each(true, false) { wait(5m) } else { lee.send(Server.rounds.end_now(1)) }
    expect latest_round(lee).stage is :ended
    expect move_closing_time(lee, "2027-03-20T18:00") fails e
      and e.message == "That round has already ended."
    expect lee.send(Server.rounds.end_now(1)) fails e
      and e.message == "That round has already ended."
  })
}

test "a round that has ended stays ended if the server's clock is set back" {
  play(() => {
    ids = round_of_anns(["A quiet row"], closes: "2027-03-01T09:05")
    (lee, bo) = (signed_in("admin"), joined("bo"))
    _ = dealt(bo)
    if each(true, false) { wait(5m) } else { lee.send(Server.rounds.end_now(1)) }
    if each(true, false) {
      move_clock(-2m)
    } else {
      kill()
      move_clock(-2m)
      scenarios.start([])
    }

    expect bo.send(Server.voting.answer(ids[0], :no)) fails e
      and e.message.contains("wasn't counted")
    expect lee.send(Server.review.take_out(ids[0], "It won.")) fails e
      and e.message.contains("stays in the results")
    expect move_closing_time(lee, "2027-03-20T18:00") fails e
      and e.message == "That round has already ended."
    expect latest_round(lee).stage is :ended
    lee.send(Server.results.publish(1, ""))
  })
}

test "a round that's extended ends at its new time, even if the server is down then" {
  play(() => {
    lee = signed_in("admin")
    start_round(lee, closes: "2027-03-01T09:02")
    move_closing_time(lee, "2027-03-01T09:06")
    wait(4m)
    expect latest_round(lee).stage is :open
    kill()
    wait(4m)
    scenarios.start([])
    wait(1s)
    move_clock(-5m)
    expect latest_round(lee).stage is :ended
  })
}

test "a patron can't start or end a round" {
  play(() => {
    ann = joined("ann")
    expect start_round(ann) fails e and e.kind is :forbidden
    start_round(signed_in("admin"))
    expect ann.send(Server.rounds.end_now(1)) fails e and e.kind is :forbidden
  })
}

// ## Through the page

test "a librarian starts a round by their own clock, moves its end, and ends it early"
    with test_tabs {
  play(() => {
    lee = signed_in("admin")
    tab = open_blank_tab()
    tab.set_time_zone("America/Chicago")
    tab.visit("/")
    sign_in_by_form(tab, "admin@example.com")
    expect tab.address() == "/round" and tab.value("Voting closes") == "2027-03-15T18:00"
    tab.type("Name", "Spring ideas")
    tab.type("Answers needed to rank", "7")
    tab.type("Suggestions in a hand", "4")
    tab.click("Start the round")
    round = latest_round(lee)
    expect (round.minimum, round.hand_size) == (7, 4)
    expect round.voters is :card_holders and tab.is_visible("Who may vote: Library card holders")
    expect round.schedule.closes_at == at("2027-03-15T23:00")
    expect tab.is_visible("Voting is open until Mar 15, 2027, 6:00 PM")

    tab.click("Change name or date")
    tab.type("Voting closes", "2027-02-20T17:30")
    tab.click("Save")
    expect tab.has_text(css("dialog"), "That time has already passed.")
    tab.type("Voting closes", "2027-03-20T17:30")
    tab.click("Save")
    expect tab.is_visible("Voting is open until Mar 20, 2027, 5:30 PM")

    tab.click("End voting early")
    tab.click("End voting")
    expect tab.is_visible("Voting ended on Mar 1, 2027, 3:00 AM")
  })
}

test "a round can be for anyone, which its screen and its results say" with test_tabs {
  play(() => {
    tab = signed_in("admin").open_tab("/round")
    tab.type("Name", "Spring ideas")
    tab.type("Who may vote", "anyone")
    tab.click("Start the round")
    expect tab.is_visible("Who may vote: Anyone with an account")
    tab.click("End voting early")
    tab.click("End voting")
    tab.click(css("button", text: "Publish the results"))
    tab.visit("/results")
    expect tab.is_visible("This round was for anyone with an account.")
  })
}

test "an open screen shows that the closing time has come" with test_tabs {
  play(() => {
    lee = signed_in("admin")
    start_round(lee, closes: "2027-03-01T09:01")
    tab = lee.open_tab("/round")
    expect becomes_true(70s, () => tab.is_visible("Voting ended on Mar 1, 2027, 9:01 AM"))
    expect not tab.is_visible("End voting early")
  })
}

test "a round's new name reaches an open hand, which stays as it was, and heads the results"
    with test_tabs {
  play(() => {
    Library { admin, bo, .. } = open_library()
    (tab, desk) = (bo.open_tab("/vote"), admin.open_tab("/round"))
    tab.click("Yes to {colour}")
    desk.click("Change name or date")
    desk.type("Name", "Easter ideas")
    desk.click("Save")
    expect becomes_true(5s, () => tab.has_text(css("hgroup"), "Easter ideas: voting is open"))
    expect tab.texts(css("h3")) == [colour, printer, usb]
    expect tab.texts(css(".stamp")) == ["You said yes"] and tab.is_visible("You've answered 1 of 3")

    end_and_publish(admin)
    tab.click("Results")
    expect tab.is_visible("Easter ideas: the results")
  })
}

// The closing time is 365 days after the scene starts, and the one that's refused is 367.
const at_the_limits: List<(Text, Text)> = [
  ("Name", "é".repeat(60)),
  ("Answers needed to rank", "1000"),
  ("Suggestions in a hand", "6"),
  ("Voting closes", "2028-02-29T09:00"),
]

test "a round starts with each of its terms at the limit, and with none beyond it" with test_tabs {
  play(() => {
    lee = signed_in("admin")
    tab = lee.open_tab("/round")
    for (field, typed, refusal) in [
      ("Name", "é".repeat(61), "Name the round, in up to 60 characters."),
      ("Answers needed to rank", "0", "Choose a number from 1 to 1,000."),
      ("Answers needed to rank", "1001", "Choose a number from 1 to 1,000."),
      ("Suggestions in a hand", "1", "Choose a number from 2 to 6."),
      ("Suggestions in a hand", "7", "Choose a number from 2 to 6."),
      ("Voting closes", "2028-03-02T09:00", "Choose a time within the next year."),
    ] {
      for (label, limit) in at_the_limits { tab.type(label, limit) }
      tab.type(field, typed)
      tab.click("Start the round")
      expect tab.texts(css(".field-error")) == [refusal]
      expect lee.send(Server.rounds.latest()) is none
    }

    for (label, limit) in at_the_limits { tab.type(label, limit) }
    tab.click("Start the round")
    round = latest_round(lee)
    expect (round.minimum, round.hand_size) == (1_000, 6)
    expect round.schedule == Schedule { title: "é".repeat(60), closes_at: at("2028-02-29T09:00") }
  })
}
