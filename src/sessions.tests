// When a session ends, and what the next person at a public computer finds.
import test_tabs { BrowserTab, css, open_tab }
import server/scenarios { TestClient, anonymous, kill, start, stored_rows, wait }
import ./account
import ./helpers {
  approved, dealt, end_and_publish, id_of, invited, joined, make_slip_by_form, play_hand, post_slip,
  put_card, say, sign_in_by_form, signed_in, start_round, suggest,
}
import ./hiding
import ./main { play }
import ./people
import ./scenes { Library, colour, open_library, printer, usb }

with scenarios, test_tabs

// This asks the page, since a call from the test would lengthen the session.
fn is_signed_in(tab: BrowserTab) -> Bool { tab.is_visible("Sign out") }

fn offers_to_sign_in(tab: BrowserTab) -> Bool {
  tab.is_visible("Email or card number") and tab.count(css(".account")) == 0
}

// ## What's left on the screen

// `count` also finds the elements that are covered.
const private_parts = ".slip, table, .account, .index-card, textarea, dialog"

test "a slip that's left open is gone once the librarian's session has ended" {
  play(() => {
    _ = open_library()
    desk = invited("lee", :librarian).0.open_tab("/people")
    code = make_slip_by_form(desk, "3333")
    expect desk.has_text(css("dialog"), "This opens Cy Young's account")
    wait(17m)
    for _ in 0..4 {
      expect offers_to_sign_in(desk) and desk.count(css(private_parts)) == 0
      expect not [code, "3333", "Cy Young"].any(secret => desk.screen().contains(secret))
      desk.press("escape")
    }

    sign_in_by_form(desk, "lee@example.com")
    expect desk.is_visible("Cy Young") and desk.count(css(".slip")) == 0
    expect post_slip("3333", code, none, "a-new-password").status() == 200
  })
}

test "a disabled librarian's screen keeps no patron's name or card" {
  play(() => {
    (Library { admin, .. }, (lee, lee_id)) = (open_library(), invited("lee", :librarian))
    desk = lee.open_tab("/people")
    desk.click("Change 2222")
    desk.click("Replace their card")
    expect desk.is_visible("Replace Bo Jones's card")
    admin.send(Server.people.set_disabled(lee_id, true))
    wait(5s)
    for _ in 0..3 {
      expect offers_to_sign_in(desk) and desk.count(css(private_parts)) == 0
      desk.press("escape")
    }

    sign_in_by_form(desk, "3333")
    expect desk.is_visible("Your account, Cy Young") and desk.count(css("table, dialog")) == 0
    expect not desk.screen().contains("Bo Jones") and not desk.screen().contains("2222")
  })
}

fn expect_no_trace_of_bo(tab: BrowserTab) {
  expect tab.is_visible("Email or card number") and tab.count(css(private_parts)) == 0
  expect not tab.screen().contains("Half an idea") and not tab.screen().contains("Bo Jones")
}

test "unsent typing goes with the session, and no Back, reload or sign-in brings it back" {
  set_time_limit(2m)
  play(() => {
    Library { bo, .. } = open_library()
    tab = bo.open_tab("/account")
    tab.click("Suggest")
    tab.type("Your suggestion", "Half an idea")
    wait(14m)
    expect tab.is_visible("Your account, Bo Jones") and is_signed_in(tab)
    expect tab.value("Your suggestion") == "Half an idea"
    wait(3m)
    expect tab.is_visible("Your session has ended.")
    expect bo.send(Server.account.me()) fails e and e.kind is :signed_out
    expect_no_trace_of_bo(tab)
    tab.back()
    expect_no_trace_of_bo(tab)
    tab.forward()
    expect_no_trace_of_bo(tab)
    if each(false, true) { tab.reload() }
    expect_no_trace_of_bo(tab)
    sign_in_by_form(tab, "2222")
    expect tab.value("Your suggestion") == "" and not tab.screen().contains("Half an idea")
  })
}

test "a tab in the background keeps nothing, and doesn't sign out the next person" {
  set_time_limit(2m)
  has_next_come = each(false, true)
  play(() => {
    old_tab = open_library().bo.open_tab("/suggestions", browser: "public")
    old_tab.type("Your suggestion", "Half an idea")
    old_tab.hide()
    wait(17m)
    next_tab = if has_next_come { some(open_tab("/account", browser: "public")) } else { none }
    if next_tab is some(tab) { sign_in_by_form(tab, "3333") }
    old_tab.show()
    wait(5s)
    expect_no_trace_of_bo(old_tab)
    if next_tab is some(tab) {
      tab.reload()
      expect tab.is_visible("Your account, Cy Young")
    }
  })
}

// Each screen, in each state where it has something private. A visitor can open the last few too.
table Scene     | is_librarians: Bool | address: Str {
  answered      | false               | "/vote"
  suggesting    | false               | "/suggestions"
  rewording     | false               | "/suggestions"
  deleting      | false               | "/suggestions"
  own_account   | false               | "/account"
  taking_out    | true                | "/round"
  declining     | true                | "/review"
  printing_slip | true                | "/people"
  inviting      | true                | "/people"
  quoted        | false               | "/results"
  replying      | true                | "/results"
  hiding_words  | true                | "/results"
  forgetful     | false               | "/forgot-password"
}

// Round 1 has ranked the first suggestion, which is hidden, and round 2 has the other two. Bo has
// one waiting.
fn open_second_round() -> Library {
  library = open_library()
  _ = dealt(library.cy)
  say(library.cy, colour, :yes)
  end_and_publish(library.admin)
  library.admin.send(Server.hiding.set_hidden(library.ids[0], true))
  start_round(library.admin, minimum: 1, voters: :card_holders)
  _ = suggest(library.bo, "Tea")
  library
}

const unsent = "My own words"

fn Scene.first_address(self) -> Str {
  if @is_librarians { "/round" } else { "/suggestions" }
}

fn Scene.open(self, client: TestClient) -> BrowserTab {
  tab = client.open_tab(@first_address())
  match self {
    :answered => {
      tab.type("Your suggestion", unsent)
      tab.click("Vote")
      tab.click("No to {usb}")
    }
    :suggesting => tab.type("Your suggestion", unsent)
    :rewording | :quoted => {
      tab.click("Reword Tea")
      tab.type(css("dialog textarea"), unsent)
      if self is :quoted {
        tab.reload()
        tab.click("Results")
        expect tab.screen().contains(unsent)
      }
    }
    :deleting => tab.click("Delete Tea")
    :own_account => tab.click("Your account, Bo Jones")
    :taking_out => {
      tab.click("Take out {usb}")
      tab.type("Reason", unsent)
    }
    :declining => {
      tab.click(css("nav a", showing: "Review"))
      tab.click("Decline Tea")
      tab.type("Reason", unsent)
    }
    :printing_slip => {
      tab.click("People")
      _ = make_slip_by_form(tab, "3333")
    }
    :inviting => {
      tab.click("People")
      tab.click("Invite someone")
      tab.type("Their name", unsent)
    }
    :replying => {
      tab.click("Results")
      tab.click("Reply to {colour}")
      tab.type(css("dialog textarea"), unsent)
    }
    :hiding_words => {
      tab.click("Results")
      tab.click("Hide {usb}")
    }
    :forgetful => {
      tab.visit("/forgot-password")
      tab.type("Email", "{unsent.replace(" ", "-")}@example.com")
    }
  }

  expect tab.address() == @address
  tab
}

// What a page shows, and how many elements it has, shown or covered. Saying that a session has
// ended takes one.
fn contents(tab: BrowserTab) -> (List<Text>, Int) {
  lines = tab.screen().lines().map(line => Text(line))
  others = lines.filter(line => line != "Your session has ended.")
  (others, tab.count(css("body :not(script)")) - (lines.size - others.size))
}

fn expect_a_visitors_page(tab: BrowserTab) {
  visitor = anonymous().open_tab(tab.address())
  expect contents(tab) == contents(visitor)
  visitor.close()
}

test "once its session has ended, any screen is just what a new visitor would get" {
  set_time_limit(5m)
  (scene, is_idle) = (each(Scene.all), each(true, false))
  play(() => {
    (Library { admin, bo, .. }, (lee, lee_id)) = (open_second_round(), invited("lee", :librarian))
    tab = scene.open(if scene.is_librarians { lee } else { bo })
    if is_idle {
      wait(17m)
    } else {
      id = if scene.is_librarians { lee_id } else { id_of(admin, "bo jones") }
      admin.send(Server.people.set_disabled(id, true))
      wait(5s)
      admin.send(Server.people.set_disabled(id, false))
    }

    expect_a_visitors_page(tab)
    for _ in 0..3 { tab.press("escape") }
    expect_a_visitors_page(tab)
    if scene.address != scene.first_address() {
      tab.back()
      expect_a_visitors_page(tab)
    }

    // Nor does its owner get any of it back.
    if not tab.is_visible("Sign in") { tab.click("Take part") }
    sign_in_by_form(tab, if scene.is_librarians { "lee@example.com" } else { "2222" })
    for address in [scene.address, scene.first_address()] {
      expect tab.is_visible("Sign out") and tab.count(css("dialog")) == 0
      expect not tab.screen().contains(unsent)
      tab.visit(address)
    }

    expect not tab.screen().contains(unsent)
  })
}

// ## When it ends

fn hand_shown(tab: BrowserTab) -> List<Text> { tab.texts(css("article h3")) }

test "a Vote screen offers a hand when a round starts, and only asking for it lengthens the session" {
  play(() => {
    Library { admin, bo, cy, .. } = open_library()
    end_and_publish(admin)
    (bos, cys) = (bo.open_tab("/vote"), cy.open_tab("/vote"))
    wait(10m)
    start_round(admin, minimum: 1, voters: :card_holders)
    wait(1m)
    for tab in [bos, cys] {
      expect hand_shown(tab) == [] and tab.is_visible("Deal me 3 more")
    }

    expect stored_rows("cards").is_empty()
    cys.click("Deal me 3 more")
    expect hand_shown(cys) == [colour, printer, usb] and stored_rows("cards").size == 3
    wait(3m)
    expect is_signed_in(bos)
    wait(3m)
    expect offers_to_sign_in(bos) and is_signed_in(cys)
  })
}

test "a Vote screen offers a hand when a card goes on its account, and the next sign-in deals it" {
  play(() => {
    (Library { admin, .. }, tab) = (open_library(), joined("di").open_tab("/vote"))
    wait(10m)
    put_card(admin, "di", "5555")
    wait(5s)
    expect hand_shown(tab) == [] and tab.is_visible("Deal me 3 more")
    wait(7m)
    expect offers_to_sign_in(tab)
    sign_in_by_form(tab, "di@example.com")
    expect hand_shown(tab) == [colour, printer, usb]
  })
}

// What may happen to a screen that nobody is at. Each ends with suggestions that Di could be dealt.
type Happening =
  | round_starts
  | card_is_added
  | suggestion_is_approved
  | role_changes_and_back
  | server_restarts
  | network_returns

test "whatever happens meanwhile, every screen's session ends 15 minutes after its person left" {
  set_time_limit(5m)
  happening = each(Happening.all)
  play(() => {
    (Library { admin, ann, .. }, _, _) = (open_library(), joined("di"), invited("lee", :librarian))
    if happening is not :card_is_added {
      put_card(admin, "di", "5555")
      end_and_publish(admin)
    }

    if happening is :suggestion_is_approved {
      start_round(admin)
      _ = play_hand(signed_in("di"), :skip)
    }

    // Each has a session of its own.
    patrons = ["/", "/vote", "/suggestions", "/account", "/results"].map(address => {
      signed_in("di").open_tab(address, browser: "di at {address}")
    })

    tabs = patrons + ["/round", "/review", "/people"].map(address => {
      signed_in("lee").open_tab(address, browser: "lee at {address}")
    })

    tabs[2].type("Your suggestion", "usb")
    wait(10m + 1s)  // A wait of over ten minutes moves in jumps, which is quicker.
    match happening {
      :role_changes_and_back => admin.send(Server.people.set_role(id_of(admin, "di"), :librarian))
      :server_restarts => {
        kill()
        wait(40s)
        start([])
      }
      :network_returns => for tab in tabs { tab.set_network(:offline) }
      else => {}
    }

    wait(1m)
    match happening {
      :card_is_added => put_card(admin, "di", "5555")
      :suggestion_is_approved => _ = approved(admin, ann, "A quiet row")
      else => start_round(admin)
    }

    match happening {
      :role_changes_and_back => admin.send(Server.people.set_role(id_of(admin, "di"), :patron))
      :network_returns => for tab in tabs { tab.set_network(:ok) }
      else => {}
    }

    wait(3m)
    expect tabs.all(tab => is_signed_in(tab))
    wait(2m)
    expect tabs.filter(tab => is_signed_in(tab)).map(tab => tab.address()) == []
  })
}

test "a patron who opens Vote long after signing in is still dealt their first hand unasked" {
  play(() => {
    Library { admin, bo, .. } = open_library()
    end_and_publish(admin)
    tab = bo.open_tab("/vote")
    tab.click("Results")
    wait(5m)
    start_round(admin)
    wait(5s)
    if each(true, false) { tab.click("Vote") } else { tab.press_in("Vote", "enter") }
    expect hand_shown(tab) == [colour, printer, usb]
  })
}

// None of these sends anything to the server.
type Errand = typing_details | rewording | opening_a_dialog | searching

test "a session lasts 15 minutes from the last key or press, even one that sends nothing" {
  errand = each(Errand.all)
  play(() => {
    Library { admin, bo, .. } = open_library()
    _ = suggest(bo, "Tea")
    tab = if errand is :searching { admin.open_tab("/people") } else { bo.open_tab("/suggestions") }
    if errand is :rewording { tab.click("Reword Tea") }
    wait(12m)
    match errand {
      :typing_details => tab.type("Why would it help? (optional)", "Slowly written")
      :rewording => tab.type(css("dialog textarea"), "Slowly written")
      :opening_a_dialog => tab.click("Delete Tea")
      :searching => tab.type(css("input[type=search]"), "bo")
    }

    wait(5s)
    wait(14m)
    expect tab.count(css(".account")) == 1
    wait(2m)
    expect offers_to_sign_in(tab)
  })
}

test "an answer that was caught in an outage doesn't lengthen the session once that's over" {
  is_reply_lost = each(false, true)
  play(() => {
    tab = open_library().bo.open_tab("/vote")
    tab.set_network(if is_reply_lost { :lost_reply(1) } else { :offline })
    tab.click("Yes to {usb}")
    tab.set_network(:offline)
    wait(11m)
    tab.set_network(:ok)
    wait(6m)
    expect offers_to_sign_in(tab)
  })
}
