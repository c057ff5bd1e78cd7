// What's typed into a visitor's form is gone once they've left it.
import test_tabs { BrowserTab, css, open_tab }
import server/scenarios { wait }
import ./main { play }
import ./sessions { open_library, sign_in_as }

with scenarios, test_tabs

const number = "210012345678"
const card_field = "Email or card number"
const refusal = "Those details don't match an account."

test "a refused card number stays to be corrected, and Back doesn't bring it back" {
  delay = each(0s, 16m)
  play(() => {
    (_, tab) = (open_library(), open_tab("/"))
    sign_in_as(tab, number, "a-wrong-one")
    expect tab.is_visible(refusal) and tab.value(card_field) == number
    tab.click("Results")
    wait(delay)
    tab.back()
    expect tab.value(card_field) == "" and tab.value("Password") == ""
    expect tab.texts(css("#notices, [role=alert]")) == []

    sign_in_as(tab, "2222", "a-wrong-one")
    tab.type("Password", "a-password")
    tab.click("Sign in")
    expect tab.is_visible("Your account, Bo Jones")
  })
}
