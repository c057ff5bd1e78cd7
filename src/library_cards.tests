import tasks
import test_tabs { css, wait }
import server/scenarios { TestClient, anonymous }
import ./account
import ./helpers { another_accounts, holder, invited, joined, listed, put_card, signed_in }
import ./main { play }
import ./people

with scenarios

test "a number that is or ever was another account's is refused, however it's typed" {
  play(() => {
    ((lee, _), cy, _) = (invited("lee", :librarian), joined("cy"), joined("di"))
    put_card(lee, "cy", "ab-12")
    expect put_card(lee, "di", "A B 1 2") fails e and e.message == another_accounts
    put_card(lee, "cy", "01234")
    expect put_card(lee, "di", "AB12") fails e and e.message == another_accounts
    put_card(lee, "di", "1234")
    expect (listed(lee, "cy").card_number, listed(lee, "di").card_number)
      == (some("01234"), some("1234"))

    put_card(lee, "cy", "AB12")
    expect cy.send(Server.account.me()).card_number == "AB12"
  })
}

test "only a librarian puts a card on an account, and only a real number on a patron who has joined" {
  play(() => {
    (admin, cy, _) = (signed_in("admin"), joined("cy"), invited("lee", :librarian))
    putting = Server.library_cards.put_on(holder(admin, "cy"), "5555")
    expect cy.send(putting) fails e and e.kind is :forbidden
    expect anonymous().send(putting) fails e and e.kind is :signed_out
    for typed in ["123", "1".repeat(21), "ann@example.com"] {
      expect put_card(admin, "cy", typed) fails e and e.field == "number"
    }

    admin.send(Server.people.invite("di", "di@example.com", :patron))
    for name in ["admin", "lee", "di"] {
      expect put_card(admin, name, "5555") fails e and e.kind is :forbidden
    }

    nobody = Seen.of(Holder { id: "no-such-id", card_number: none })
    expect admin.send(Server.library_cards.put_on(nobody, "5555")) fails e and e.kind is :not_found
    expect admin.send(Server.people.list()).all(person => person.card_number is none)
  })
}

test "a screen that's out of date doesn't replace a card that it never showed" {
  play(() => {
    (lee, _) = (signed_in("admin"), joined("cy"))
    without_card = holder(lee, "cy")
    put_card(lee, "cy", "5555")
    expect lee.send(Server.library_cards.put_on(without_card, "6666")) fails _
    expect listed(lee, "cy").card_number == "5555"
  })
}

test "a card that's put on two accounts at once goes on one" {
  play(() => {
    simulate(only: [], () => {
      (lee, _, _) = (signed_in("admin"), joined("cy"), joined("di"))
      putting = ["cy", "di"].map(name => Server.library_cards.put_on(holder(lee, name), "8888"))
      replies = tasks.map_index(2, i => lee.post_call(putting[i]))
      expect replies.map(reply => reply.status()).sorted() == [200, 400]
      expect lee.send(Server.people.list()).count(it => it.card_number == "8888") == 1
    })
  })
}

// ## Through the page

test "a librarian adds a card, finds its holder by it, and replaces it" with test_tabs {
  play(() => {
    (cy, _, (lee, _)) = (joined("cy"), joined("di"), invited("lee", :librarian))
    desk = lee.open_tab("/people")
    desk.click("Change cy@example.com")
    desk.click("Add a library card")
    desk.type("Card number", "123")
    desk.click("Save")
    expect desk.has_text(css("dialog"), "A card's number is 4 to 20 letters and digits.")
    desk.type("Card number", "ab00 1234-5678")
    desk.click("Save")
    expect cy.open_tab("/account").is_visible("Your library card is AB0012345678.")

    for search in ["ab00 1234-5678", "AB0012345678", "34-56", "cy@example.com", "patron cy"] {
      desk.type("Search", search)
      wait(1s)
      expect desk.count(css("tbody tr")) == 1 and desk.has_text(css("tbody"), "AB0012345678")
    }

    desk.type("Search", "9999")
    desk.click("Clear filters")
    expect desk.value("Search") == "" and desk.count(css("tbody tr")) == 4

    desk.click("Change cy@example.com")
    desk.click("Replace their card")
    expect desk.has_text(css("dialog"), "AB0012345678 will no longer sign in")
    desk.type("Card number", "7777")
    desk.click("Save")
    expect desk.has_text(css("tbody"), "7777") and desk.count(css("dialog[open]")) == 0
  })
}
