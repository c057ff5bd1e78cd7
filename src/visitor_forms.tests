// What's typed into a visitor's form is gone once they've left it.
import test_tabs { BrowserTab, css, open_tab }
import server/scenarios { wait }
import ./helpers { sign_in_by_form }
import ./main { play }
import ./scenes { open_library }

with scenarios, test_tabs

const number = "210012345678"
const card_field = "Email or card number"
const refusal = "Those details don't match an account."

test "a refused card number stays to be corrected, and no reload or Back brings it back" {
  delay = each(0s, 16m)
  play(() => {
    (_, tab) = (open_library(), open_tab("/"))
    tab.type(card_field, number)
    tab.reload()
    expect_nothing_typed(tab)

    sign_in_by_form(tab, number, "a-wrong-one")
    expect tab.is_visible(refusal) and tab.value(card_field) == number
    tab.click("Results")
    wait(delay)
    tab.back()
    expect tab.value(card_field) == "" and tab.value("Password") == ""
    expect tab.texts(css("#notices, [role=alert]")) == []

    sign_in_by_form(tab, "2222", "a-wrong-one")
    tab.type("Password", "a-password")
    tab.click("Sign in")
    expect tab.is_visible("Your account, Bo Jones")
  })
}

// Each form that a visitor can reach, with the button that sends it.
table Form        | button: Str {
  sign_in         | "Sign in"
  join            | "Join"
  slip            | "Use the slip"
  forgot_password | "Send a link"
  choose_password | "Set password"
}

// From any screen.
fn Form.open(self, tab: BrowserTab) {
  if self is :choose_password { return tab.visit("/reset#a-code") }
  tab.click("Take part")
  match self {
    :join => tab.click("Create an account")
    :slip => tab.click("I have a slip from the desk")
    :forgot_password => tab.click("Forgot your password?")
    else => {}
  }
}

// The form's fields, whatever they are.
fn fields(tab: BrowserTab) -> List<Text> {
  all = [1, 2, 3, 4].map(i => css("form > div:nth-of-type({i}) input"))
  found = all.filter(field => tab.count(field) == 1)
  expect found.size == tab.count(css("input"))
  found
}

fn expect_nothing_typed(tab: BrowserTab) {
  expect fields(tab).all(field => tab.value(field) == "") and not tab.screen().contains(number)
}

type Sending = not_sent | answered | answered_late | lost
type Exit = link | quick_link | browser_back | reload | typed_address | own_button

test "however a visitor leaves any form, nothing restores or quotes what they typed" {
  set_time_limit(5m)
  (form, sending, exit) = (each(Form.all), each(Sending.all), each(Exit.all))
  play(() => {
    tab = open_tab("/results")
    form.open(tab)
    for field in fields(tab) { tab.type(field, "{number}@example.com") }
    if sending is :answered_late { tab.set_network(:late_reply(1.5s)) }
    if sending is :lost { tab.set_network(:lost_request(1_000)) }
    if sending is not :not_sent { tab.click(form.button) }
    match exit {
      :link => tab.click("Results")
      // This screen awaits no query, so it takes the form's place at once.
      :quick_link => {
        if form is :join | :slip | :forgot_password { tab.click("Back") }
        tab.click(if form is :choose_password { "Get a new link" } else { "Forgot your password?" })
      }
      :browser_back => tab.back()
      :reload => tab.reload()
      :typed_address => tab.visit("/results")
      :own_button => tab.click(match form {
        :sign_in => "Create an account"
        :choose_password => "Get a new link"
        else => "Back"
      })
    }

    wait(1m)
    tab.set_network(:ok)
    expect_nothing_typed(tab)
    if exit is :browser_back { tab.forward() } else { tab.back() }
    expect_nothing_typed(tab)
    tab.click("Results")
    form.open(tab)
    expect tab.is_visible(form.button)
    expect_nothing_typed(tab)
  })
}

test "no visitor's form asks the browser to remember what's typed, and offer it to the next" {
  form = each(Form.all)
  play(() => {
    tab = open_tab("/results")
    form.open(tab)
    for field in fields(tab) {
      expect tab.attribute(field, "type") == "password"
        or tab.attribute(field, "autocomplete") is some("off" | "one-time-code")
    }
  })
}
