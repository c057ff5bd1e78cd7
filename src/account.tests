import tasks
import test_tabs { BrowserTab, css, open_tab, wait }
import server/scenarios {
  Checkpoint, Reply, TestClient, anonymous, as_user, becomes_true, checkpoint, last_as_reply,
}
import ./helpers {
  joined, mailed_code, post_join, post_sign_in, put_card, sign_in_by_form, signed_in, who_signs_in,
}
import ./main { play }

test "signing in takes the right password, which its owner can change" with scenarios, test_tabs {
  play(() => {
    (_, tab) = (joined("ann"), open_tab("/"))
    sign_in_by_form(tab, "ann@example.com", "a-wrong-one")
    expect tab.is_visible("Those details don't match an account.")
    sign_in_by_form(tab, "ann@example.com")
    tab.visit("/account")
    tab.type("Current password", "a-password")
    tab.type("New password", "another-password")
    tab.click("Change password")
    expect tab.is_visible("Your password has been changed.")
  })
}

test "nobody joins without the code that was mailed to their address" with scenarios {
  play(() => {
    since = checkpoint()
    _ = post_join("ann", none)
    expect post_join("bo", mailed_code("ann", since)).contains("That code is wrong")
    expect anonymous().send(Server.account.sign_in("bo@example.com", "a-password")) fails _
  })
}

test "an address signs in as it's typed, even if the form that joined sent its domain in ASCII"
    with scenarios {
  play(() => {
    (since, email) = (checkpoint(), "ann@xn--mller-kva.de")
    anonymous().send(Server.account.join("ann", email, "a-password", none))
    expect becomes_true(20s, () => not since.outgoing_calls("MAIL").is_empty())
    code = copy last_as_reply(since.outgoing_calls("MAIL")).body.lines()[0]
    anonymous().send(Server.account.join("ann", email, "a-password", code))
    for typed in [email, "ann@müller.de", " Ann@Müller.de "] { expect who_signs_in(typed) == "ann" }
  })
}

// ## By library card

test "the sign-in form takes a card or an email, with the same password" with scenarios, test_tabs {
  play(() => {
    (_, tab) = (joined("cy"), open_tab("/"))
    put_card(signed_in("admin"), "cy", "AB5555")
    sign_in_by_form(tab, each("ab-55 55", "cy@example.com"))
    expect tab.is_visible("Your account, cy")
  })
}

test "an unknown or replaced number is refused just as a wrong password is" with scenarios {
  play(() => {
    (_, lee) = (joined("cy"), signed_in("admin"))
    for number in ["5555", "7777"] { put_card(lee, "cy", number) }
    wrong = post_sign_in("cy@example.com", "a-wrong-one")
    for reply in [post_sign_in("7777", "a-wrong-one"), post_sign_in("5555"), post_sign_in("9999")] {
      expect (reply.status(), reply.body) == (wrong.status(), wrong.body)
    }

    expect who_signs_in("7777") == "cy"
  })
}

// Makes twelve wrong guesses, by these in turn, and returns how many seconds they took.
fn time_to_guess(spellings: [Str]) -> Int {
  wait(10m)
  began = Clock.now()
  for i in 0..12 {
    _ = post_sign_in(spellings[i % spellings.size], "guess-number-{i}")
  }

  (Clock.now() - began).ms() / 1_000
}

test "guesses by card are slowed as those by email are, however the number is typed"
    with test_tabs, scenarios {
  play(() => {
    _ = joined("cy")
    put_card(signed_in("admin"), "cy", "5555")
    by_email = time_to_guess(["cy@example.com"])
    expect by_email >= 10
    expect time_to_guess(["5555", "55-55", "5 555", "cy@example.com"]) == by_email
    expect time_to_guess(["9999", "99-99", "9 999"]) == by_email
  })
}

test "a card that's replaced while its sign-in is waiting doesn't sign in"
    with test_tabs, scenarios {
  play(() => {
    (_, lee) = (joined("cy"), signed_in("admin"))
    put_card(lee, "cy", "5555")
    for _ in 0..5 { _ = post_sign_in("5555", "a-wrong-one") }
    (reply, _) = tasks.all(
      () => post_sign_in("5555"),
      () => {
        wait(500ms)
        put_card(lee, "cy", "7777")
      },
    )

    expect reply.status() == 400 and reply.contains("Those details don't match an account.")
  })
}
