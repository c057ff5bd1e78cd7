import test_tabs { css, open_tab }
import server/scenarios { TestClient, anonymous, becomes_true, kill, start, wait }
import ./helpers {
  as_sent, declined, details_field, join_by_form, joined, signed_in, start_round, suggest,
  title_field,
}
import ./main { play }
import ./review
import ./rounds
import ./rows/suggestion { Title }

with scenarios

test "a suggestion is saved once, even if it's sent again after the server is killed" {
  play(() => {
    ann = joined("ann")
    same_call = ann.with_header("idempotency-key", "first")
    _ = suggest(same_call, "A quiet row")
    kill()
    start([])
    _ = suggest(same_call, "A quiet row")
    expect ann.send(Server.suggestions.mine()).size == 1
  })
}

test "only a patron can make a suggestion" {
  play(() => {
    expect suggest(anonymous(), "A quiet row") fails e and e.kind is :signed_out
    expect suggest(signed_in("admin"), "A quiet row") fails e and e.kind is :forbidden
  })
}

fn reword_as(patron: TestClient, id: Str, old_title: Title, title: Title) {
  _ = patron.send(
    Server.suggestions.reword(id, Edit.of(Wording { title: old_title }, Wording { title }))
  )
}

test "only its author changes a suggestion, and only until it's approved" {
  play(() => {
    (lee, ann, bo) = (signed_in("admin"), joined("ann"), joined("bo"))
    start_round(lee)
    id = suggest(ann, "A quiet row")
    withdrawing = Server.suggestions.withdraw(Seen.of(ann.send(Server.suggestions.mine())[0]))
    expect reword_as(bo, id, "A quiet row", "A loud row") fails e and e.kind is :not_found
    expect bo.send(withdrawing) fails e and e.kind is :not_found

    lee.send(Server.review.approve(as_sent(id, "A quiet row")))
    expect reword_as(ann, id, "A quiet row", "A loud row") fails e
      and e.message.contains("put to the vote")
    expect ann.send(withdrawing) fails e and e.message.contains("put to the vote")
  })
}

test "words that a librarian hasn't read can't be approved" {
  play(() => {
    (lee, ann) = (signed_in("admin"), joined("ann"))
    start_round(lee)
    id = suggest(ann, "A quiet row")
    reword_as(ann, id, "A quiet row", "A loud row")
    expect lee.send(Server.review.approve(as_sent(id, "A quiet row"))) fails e
      and e.code == "changed_elsewhere"
  })
}

test "a patron can have five suggestions waiting, counting any that they send again" {
  play(() => {
    (lee, ann) = (signed_in("admin"), joined("ann"))
    first = suggest(ann, "Idea 1")
    for number in 2..=5 { _ = suggest(ann, "Idea {number}") }
    expect suggest(ann, "Idea 6") fails e and e.message.contains("5 suggestions waiting")
    lee.send(Server.review.decline(as_sent(first, "Idea 1"), "Too vague."))
    _ = suggest(ann, "Idea 6")
    expect reword_as(ann, first, "Idea 1", "Clearer") fails e
      and e.message.contains("5 suggestions waiting")
  })
}

// ## Through the page

test "a patron sees their own suggestions, newest first" with test_tabs {
  play(() => {
    _ = suggest(joined("bo"), "Someone else's idea")
    tab = open_tab("/suggestions")
    join_by_form(tab, "ann")
    for title in ["A quiet row", "Longer sessions"] {
      tab.type("Your suggestion", title)
      tab.click("Send to the librarian")
    }

    expect tab.texts(css("h3")) == ["Longer sessions", "A quiet row"]
    expect tab.value("Your suggestion") == ""
  })
}

test "a mistake is explained, and what was typed stays" with test_tabs {
  play(() => {
    tab = joined("ann").open_tab("/suggestions")
    tab.type("Your suggestion", "x".repeat(81))
    tab.click("Send to the librarian")
    expect tab.is_visible("Say what you'd like, in up to 80 characters.")
    expect tab.value("Your suggestion").size == 81
  })
}

test "a title has up to 80 characters, and its details up to 400" with test_tabs {
  play(() => {
    (ann, title, details) = (joined("ann"), "é".repeat(80), "é".repeat(400))
    tab = ann.open_tab("/suggestions")
    tab.type(title_field, title)
    tab.type(details_field, "{details}é")
    tab.click("Send to the librarian")
    expect tab.is_visible("Keep the details to 400 characters.")
    expect ann.send(Server.suggestions.mine()).is_empty()

    tab.type(details_field, details)
    tab.click("Send to the librarian")
    expect tab.texts(css("article h3, article .details")) == [title, details]
  })
}

test "a patron reads why they were declined, tries again, and follows it to the vote"
    with test_tabs {
  play(() => {
    (lee, ann) = (signed_in("admin"), joined("ann"))
    start_round(lee)
    id = declined(lee, ann, "Quiet", "Where?")
    tab = ann.open_tab("/suggestions")
    expect tab.is_visible("Declined") and tab.is_visible("The librarian says: Where?")

    tab.click("Reword Quiet")
    tab.click("Send again")
    expect tab.is_visible("Change something before you send it again.")
    wait(1s)
    tab.type(css("dialog input"), "A quiet row")
    tab.click("Send again")
    expect tab.is_visible("Waiting for a librarian")

    lee.send(Server.review.approve(as_sent(id, "A quiet row")))
    expect becomes_true(5s, () => tab.has_text(css("article"), "Being voted on"))
    expect not tab.is_visible("Reword A quiet row")
    lee.send(Server.rounds.end_now(1))
    expect becomes_true(5s, () => tab.has_text(css("article"), "Voting has ended"))
  })
}

test "a patron deletes a suggestion that's waiting" with test_tabs {
  play(() => {
    ann = joined("ann")
    _ = (suggest(ann, "A quiet row"), suggest(ann, "Free coffee"))
    tab = ann.open_tab("/suggestions")
    tab.click("Delete Free coffee")
    tab.click(css("dialog .danger"))
    expect tab.texts(css("h3")) == ["A quiet row"]
  })
}
