// Whether anyone is at the page, and what it does when its session ends. These are public
// computers, so it signs out, which erases the screen and any unsent typing, and loads the address
// again as a visitor.
import router
import ../../src/account

const input_events: [Str] = ["click", "input", "keydown", "pointerdown", "popstate"]

// Loading the page counts too.
var last_input = Clock.now()

task note_input {
  loop {
    await Window.wait_for(input_events)
    @last_input = Clock.now()
  }
}

// This allows for the longest that a link waits for its screen.
pub fn is_attended() -> Bool { Clock.now() - @last_input < 30s }

const ended_key = "session_ended"

// Whether this page was loaded because the last one's session had ended.
pub var has_just_ended = Storage.get(:tab, ended_key) is not none

task forget_ending { _ = Storage.set(:tab, ended_key, none) }

var had_account = false

// `has_account` is whether the server's latest answer was for someone who is signed in.
pub view SessionWatch(has_account: Bool) {
  task note_account {
    run while has_account

    @had_account = true
  }

  // Most typing sends nothing, and the server would take it for idleness. Stet counts a query
  // towards the session only if it closely follows some input.
  task report_input {
    run while has_account

    loop {
      await sleep(30s)
      await Window.wait_for(input_events)
      _ = await Server.account.me_if_signed_in() catch _ { none }
    }
  }

  // A screen that visitors can open too is never refused, so there the account just goes.
  task sign_out {
    run while Server.session_ended or (@had_account and not has_account)

    _ = Storage.set(:tab, ended_key, "")
    Server.sign_out(Href.on_this_site(router.url) else "/")
  }
}
