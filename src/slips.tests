import tasks
import test_tabs { BrowserTab, css, open_tab }
import server/scenarios {
  Reply, TestClient, anonymous, as_user, checkpoint, count_files_containing, kill, move_clock,
  start, wait,
}
import ./account
import ./helpers {
  another_accounts, end_and_publish, holder, id_of, invited, joined, joined_by_slip, let_back_in,
  listed, make_slip, make_slip_by_form, post_sign_in, post_slip, put_card, results_for, say,
  sign_in_by_form, signed_in, signed_in_by_card, suggest, use_slip_by_form, who_signs_in,
}
import ./main { play }
import ./people
import ./roles { Role }
import ./rows/ballot { Answer }
import ./scenes { Library, deal_to_bo, open_library }
import ./suggestions
import ./voting

with scenarios

// Whether the reply is just what a made-up code for an unknown card gets.
fn is_bad_code(reply: Reply) -> Bool {
  usual = post_slip("NOSUCHCARD", "NOSUCHCODE")
  usual.contains("That code doesn't work") and (reply.status(), reply.body) == (400, usual.body)
}

test "a slip makes a patron with no email, who signs in by card and stays a patron" {
  play(() => {
    ((lee, _), admin) = (invited("lee", :librarian), signed_in("admin"))
    since = checkpoint()
    code = lee.send(Server.slips.make("2100 1234-5678"))
    bo = as_user("bo").with_login(post_slip("210012345678", code, "Bo"))
    expect bo.send(Server.account.me()).role is :patron
    kill()
    start([])
    expect who_signs_in("2100-1234-5678") == "Bo"
    person = listed(lee, "bo")
    expect person.card_number == "210012345678" and person.email is none
    expect is_bad_code(post_slip("210012345678", code, "Bo again", "another-password"))

    for role in [Role.librarian, Role.admin] {
      expect admin.send(Server.people.set_role(person.id, role)) fails e
        and e.message == "An account with no email can't be a librarian or an admin."
    }

    expect listed(lee, "bo").role is :patron
    wait(1m)
    expect since.outgoing_calls("MAIL").is_empty()
    expect not since.was_logged(code) and not since.was_logged("210012345678")
    expect count_files_containing(code) == 0
  })
}

test "an older slip, another card's and one that's 7 days old are refused in the same words" {
  play(() => {
    (first, second, _) = (make_slip("ab12"), make_slip("AB-12"), make_slip("AB13"))
    expect is_bad_code(post_slip("AB12", first, "Bo"))
    for number in ["AB13", "AB14", "123"] { expect is_bad_code(post_slip(number, second, "Bo")) }
    expect is_bad_code(post_slip("AB12", "", "Bo"))
      and is_bad_code(post_slip("AB12", first, none, "x"))
    if each(true, false) {
      wait(7 * 24h)
      expect is_bad_code(post_slip("AB12", second, "Bo"))
    } else {
      wait(7 * 24h - 1m)
      typed: Text = " {second[..4].lower_ascii()}-{second[4..8]} {second[8..]}"
      expect post_slip("a b-12", typed, "Bo").status() == 200
    }
  })
}

test "leading zeros count, and only a librarian makes a slip, for a real number" {
  play(() => {
    expect is_bad_code(post_slip("1234", make_slip("01234"), "Bo"))
    (bo, _) = (joined_by_slip("bo", "01234"), joined_by_slip("cy", "1234"))
    expect who_signs_in("01234") == "bo" and who_signs_in("1234") == "cy"
    for typed in ["123", "1".repeat(21), "ann@example.com"] {
      expect make_slip(typed) fails e and e.field == "number"
    }

    expect bo.send(Server.slips.make("9999")) fails e and e.kind is :forbidden
    expect anonymous().send(Server.slips.make("9999")) fails e and e.kind is :signed_out
  })
}

test "a missing name or a weak password leaves the slip usable" {
  play(() => {
    code = make_slip("1234")
    expect post_slip("1234", code).text_at("field") == "name"
    expect post_slip("1234", code, "Bo", "short").text_at("field") == "password"
    expect post_slip("1234", code, "Bo").status() == 200
  })
}

test "no slip is made or used for an account that has an email" {
  play(() => {
    (_, code) = (joined("cy"), make_slip("5555"))
    put_card(signed_in("admin"), "cy", "5555")
    expect make_slip("5555") fails e and e.field == "number"
    expect is_bad_code(post_slip("5555", code, each(none, some("Mal")), "another-password"))
    expect who_signs_in("5555") == "cy"
  })
}

test "a new card gets one account, from two computers or a computer and the desk at once" {
  is_against_desk = each(false, true)
  play(() => {
    simulate(only: [], () => {
      (lee, _, code) = (signed_in("admin"), joined("di"), make_slip("8888"))
      putting = Server.library_cards.put_on(holder(lee, "di"), "8888")
      (first, second) = tasks.all(
        () => post_slip("8888", code, "Bo"),
        () => {
          if is_against_desk { lee.post_call(putting) } else { post_slip("8888", code, "Cy") }
        },
      )

      expect [first.status(), second.status()].sorted() == [200, 400]
      if first.status() == 400 { expect is_bad_code(first) }
      if second.status() == 400 {
        expect is_bad_code(second) or second.contains(another_accounts)
      }

      winner = if first.status() == 200 { "Bo" } else if is_against_desk { "di" } else { "Cy" }
      everyone = lee.send(Server.people.list())
      expect everyone.filter(it => it.card_number == "8888").map(it => it.name) == [winner]
      expect everyone.size == if winner == "di" { 2 } else { 3 }
    })
  })
}

test "joining by a slip saves all of the account or none, even if the server crashes" {
  set_time_limit(2m)
  play(() => {
    code = make_slip("1234")
    _ = simulate(() => post_slip("1234", code, "Bo"))
    has_joined = who_signs_in("1234") == "Bo"
    expect (post_slip("1234", code, "Bo").status() == 200) == not has_joined
    everyone = signed_in("admin").send(Server.people.list()).sorted_by(it => it.name)
    expect everyone.map(it => (it.name, it.card_number)) == [("Admin", none), ("Bo", some("1234"))]
  })
}

// ## Forgotten passwords and lost cards

fn answers_shown(patron: TestClient) -> List<Answer?> {
  patron.send(Server.voting.hand()).suggestions.map(it => it.answer)
}

test "a slip sets a forgotten password, and the earlier answers count but are never shown"
    with test_tabs {
  play(() => {
    (old_session, ids) = deal_to_bo()
    say(old_session, "A", :yes)
    say(old_session, "B", :no)
    code = make_slip("2222")
    expect answers_shown(old_session) == [some(:yes), some(:no), none]
    expect who_signs_in("2222") == "bo"

    expect post_slip("2222", code, none, "short").text_at("field") == "password"
    expect post_slip("2222", code, "Mal", "a-new-password").status() == 200
    expect is_bad_code(post_slip("2222", code, none, "a-third-password"))
    expect old_session.send(Server.account.me()) fails e and e.kind is :signed_out
    expect who_signs_in("2222") is none and who_signs_in("2222", "a-new-password") == "bo"

    kill()
    move_clock(-10m)
    start([])
    bo = signed_in_by_card("bo", "2222", "a-new-password")
    tab = bo.open_tab("/vote")
    expect tab.is_visible("You've answered 2 of 3")
    tab.click("No to C")
    expect tab.texts(css(".stamp")) == ["Answered", "Answered", "You said no"]
    expect tab.is_visible("You've seen them all. Thank you!")
    for id in ids[..2] {
      expect bo.send(Server.voting.answer(id, :skip)) fails e
        and e.message.contains("already answered")
    }

    expect answers_shown(let_back_in("2222")) == [none, none, none]
    end_and_publish(signed_in("admin"))
    results = results_for(anonymous())
    expect results.ranked.map(line => (line.id, line.yes, line.no))
      == [(ids[0], 1, 0), (ids[1], 0, 1), (ids[2], 0, 1)]
  })
}

test "an answer that races with a slip is refused or sealed" {
  play(() => {
    simulate(only: [], () => {
      ((bo, ids), code) = (deal_to_bo(), make_slip("2222"))
      (answering, first, second) = tasks.all(
        () => bo.post_call(Server.voting.answer(ids[0], :yes)),
        () => post_slip("2222", code, none, "first-password"),
        () => post_slip("2222", code, none, "second-password"),
      )

      expect [first.status(), second.status()].sorted() == [200, 400]
      password = if first.status() == 200 { "first-password" } else { "second-password" }
      hand = signed_in_by_card("bo", "2222", password).send(Server.voting.hand())
      expect hand.suggestions[0].is_answered == (answering.status() == 200)
      expect hand.suggestions[0].answer is none
    })
  })
}

test "a replaced card keeps its account as it was, and its old number is good for nothing" {
  play(() => {
    ((bo, _), lee, _) = (deal_to_bo(), signed_in("admin"), joined("di"))
    say(bo, "A", :yes)
    _ = suggest(bo, "Bo's own")
    (hand, own) = (bo.send(Server.voting.hand()), bo.send(Server.suggestions.mine()))
    code = make_slip("2222")
    put_card(lee, "bo", "7777")

    again = signed_in_by_card("bo", "7777")
    expect again.send(Server.voting.hand()) == hand and again.send(Server.suggestions.mine()) == own
    for number in ["2222", "7777"] { expect is_bad_code(post_slip(number, code, "Mal")) }
    expect who_signs_in("2222") is none
    expect make_slip("2222") fails e and e.message == "That card has been replaced."
    expect put_card(lee, "di", "2222") fails e and e.message == another_accounts

    earlier = make_slip("7777")
    lee.send(Server.people.set_disabled(id_of(lee, "bo"), true))
    expect make_slip("7777") fails e and e.message == "That card's account is disabled."
    expect is_bad_code(post_slip("7777", earlier, "Mal"))
    expect put_card(lee, "di", "7777") fails e and e.message == another_accounts
  })
}

test "a slip is refused while its account is disabled, and works once that's enabled again" {
  play(() => {
    Library { admin, .. } = open_library()
    (code, bo_id) = (make_slip("2222"), id_of(admin, "bo jones"))
    admin.send(Server.people.set_disabled(bo_id, true))
    expect is_bad_code(post_slip("2222", code, none, "a-new-password"))
    admin.send(Server.people.set_disabled(bo_id, false))
    expect post_slip("2222", code, none, "a-new-password").status() == 200
    expect who_signs_in("2222", "a-new-password") == "Bo Jones" and who_signs_in("2222") is none
  })
}

test "a card that goes back on its account signs in again, but its old slip stays ended" {
  play(() => {
    (Library { admin, .. }, code) = (open_library(), make_slip("3333"))
    for number in ["4444", "3333"] { put_card(admin, "cy young", number) }
    expect is_bad_code(post_slip("3333", code, none, "a-new-password"))
    expect who_signs_in("3333") == "Cy Young"
    expect post_sign_in("4444").contains("Those details don't match an account.")
  })
}

test "a slip that was made for joining never opens the account that its card then goes on" {
  play(() => {
    (_, code) = (joined_by_slip("bo", "1234"), make_slip("8888"))
    put_card(signed_in("admin"), "bo", "8888")
    expect is_bad_code(post_slip("8888", code, "Mal", "another-password"))
    expect who_signs_in("8888") == "bo"
  })
}

// ## Through the page

test "a librarian prints a slip, and its holder joins by following it" with test_tabs {
  play(() => {
    desk = signed_in("admin").open_tab("/people")
    code = make_slip_by_form(desk, "2100 1234-5678")
    expect code.split('-').list().map(part => part.size) == [4, 4, 4, 4, 4]
    desk.set_printing(true)
    expect desk.is_visible("Your slip to join") and desk.is_visible(code)
    expect desk.is_visible("210012345678")
      and desk.is_visible("Choose “I have a slip from the desk”.")
    expect not desk.is_visible("admin@example.com") and not desk.is_visible("Done")
    desk.set_printing(false)
    desk.click("Done")
    expect not desk.screen().contains(code)

    tab = open_tab("/", browser: "public")
    tab.click("I have a slip from the desk")
    use_slip_by_form(tab, "210012345679", code, "Bo", "a-password")
    expect tab.has_text(css("form"), "That code doesn't work with that card number.")
    use_slip_by_form(tab, "210012345678", code, "Bo", "a-password")
    expect tab.address() == "/vote" and tab.is_visible("Your account, Bo")

    desk.reload()
    expect desk.texts(css("tbody tr", showing: "Bo")).map(row => row.contains("@")) == [false]
    expect not (desk.received_text() + tab.received_text()).contains("no-email.invalid")
    desk.click("Change 210012345678")
    expect desk.texts(css("[role=menuitem]")) == ["Replace their card", "Disable"]
  })
}

test "a patron with no email is sent to the desk for a slip, and sets a password with it"
    with test_tabs {
  play(() => {
    (_, tab) = (joined_by_slip("bo", "1234"), open_tab("/", browser: "public"))
    tab.click("Forgot your password?")
    expect tab.has_text(
      css("main"),
      "If your account has no email, take your library card to the desk",
    )

    desk = signed_in("admin").open_tab("/people")
    code = make_slip_by_form(desk, "12-34")
    expect desk.is_visible("Your slip for a new password")
    expect desk.has_text(css("dialog"), "This opens bo's account")

    tab.click("Back")
    tab.click("I have a slip from the desk")
    use_slip_by_form(tab, "1234", code, "", "a-new-password")
    expect tab.is_visible("Your password has been set. Sign in with it.")
    sign_in_by_form(tab, "1234", "a-new-password")
    expect tab.is_visible("Your account, bo")
  })
}

test "a slip whose reply is lost still has a code that works" with test_tabs {
  play(() => {
    desk = signed_in("admin").open_tab("/people")
    desk.click("Make a slip")
    desk.type("Card number", "1234")
    desk.set_network(:lost_reply(1), only: "/_calls/slips/make")
    desk.click("Make the slip")
    wait(45s)
    expect post_slip("1234", desk.texts(css(".slip dd"))[1], "Bo").status() == 200
  })
}
