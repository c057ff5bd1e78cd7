// When a session ends, and what the next person at a public computer finds.
import test_tabs { BrowserTab, css }
import server/scenarios { TestClient, wait }
import ./account { joined, signed_in }
import ./main { play }
import ./people { invited }
import ./review { approved }
import ./rounds { start_round }
import ./slips { joined_by_slip, make_by_form, post_slip }

with scenarios, test_tabs

pub const colour = "Cheaper colour printing"
pub const printer = "A second printer"
pub const usb = "USB sticks for sale"

// `ids` are those of Ann's three suggestions, in the order above.
pub data Library {
  admin: TestClient,
  ann: TestClient,
  bo: TestClient,
  cy: TestClient,
  ids: List<Text>,
}

// Opens a card holders' round. Bo has the card 2222 and Cy has 3333, and neither has an email.
pub fn open_library() -> Library {
  (admin, ann) = (signed_in("admin"), joined("ann"))
  (bo, cy) = (joined_by_slip("Bo Jones", "2222"), joined_by_slip("Cy Young", "3333"))
  start_round(admin, minimum: 1, hand_size: 3, voters: :card_holders)
  ids = [colour, printer, usb].map(title => approved(admin, ann, title))
  Library { admin, ann, bo, cy, ids }
}

pub fn sign_in_as(tab: BrowserTab, email_or_card: Str, password: Str = "a-password") {
  tab.type("Email or card number", email_or_card)
  tab.type("Password", password)
  tab.click("Sign in")
}

fn offers_to_sign_in(tab: BrowserTab) -> Bool {
  tab.is_visible("Your session has ended.") and tab.is_visible("Email or card number")
}

// ## What's left on the screen

// `count` also finds the elements that are covered.
const private_parts = ".slip, table, .account, .index-card, textarea, dialog"

test "a slip that's left open is gone once the librarian's session has ended" {
  play(() => {
    _ = open_library()
    desk = invited("lee", :librarian).0.open_tab("/people")
    code = make_by_form(desk, "3333")
    expect desk.has_text(css("dialog"), "This opens Cy Young's account")
    wait(17m)
    for _ in 0..4 {
      expect offers_to_sign_in(desk) and desk.count(css(private_parts)) == 0
      expect not [code, "3333", "Cy Young"].any(secret => desk.screen().contains(secret))
      desk.press("escape")
    }

    sign_in_as(desk, "lee@example.com")
    expect desk.is_visible("Cy Young") and desk.count(css(".slip")) == 0
    expect post_slip("3333", code, none, "a-new-password").status() == 200
  })
}

test "a disabled librarian's screen keeps no patron's name or card" {
  play(() => {
    (Library { admin, .. }, (lee, lee_id)) = (open_library(), invited("lee", :librarian))
    desk = lee.open_tab("/people")
    desk.click("Change 2222")
    desk.click("Replace their card")
    expect desk.is_visible("Replace Bo Jones's card")
    admin.send(Server.people.set_disabled(lee_id, true))
    wait(5s)
    for _ in 0..3 {
      expect offers_to_sign_in(desk) and desk.count(css(private_parts)) == 0
      desk.press("escape")
    }

    sign_in_as(desk, "3333")
    expect desk.is_visible("Your account, Cy Young") and desk.count(css("table, dialog")) == 0
    expect not desk.screen().contains("Bo Jones") and not desk.screen().contains("2222")
  })
}

fn expect_no_trace_of_bo(tab: BrowserTab) {
  expect tab.is_visible("Email or card number") and tab.count(css(private_parts)) == 0
  expect not tab.screen().contains("Half an idea") and not tab.screen().contains("Bo Jones")
}

test "unsent typing goes with the session, and no Back, reload or sign-in brings it back" {
  play(() => {
    tab = open_library().bo.open_tab("/account")
    tab.click("Suggest")
    tab.type("Your suggestion", "Half an idea")
    wait(14m)
    expect tab.is_visible("Your account, Bo Jones")
      and tab.value("Your suggestion") == "Half an idea"
    wait(3m)
    expect offers_to_sign_in(tab)
    expect_no_trace_of_bo(tab)
    tab.back()
    expect_no_trace_of_bo(tab)
    tab.forward()
    expect_no_trace_of_bo(tab)
    if each(false, true) { tab.reload() }
    expect_no_trace_of_bo(tab)
    sign_in_as(tab, "2222")
    expect tab.value("Your suggestion") == "" and not tab.screen().contains("Half an idea")
  })
}
