// What keeps a session alive, and what the page does when one ends. People walk away from public
// computers, so the server ends a session that has been idle for 15 minutes (src/state.stet).
import router
import ../../src/account

const input_events: [Str] = ["click", "input", "keydown", "pointerdown", "popstate"]

// How often, at most, the server is told of input. A session can end this much early.
const time_between_reports = 30s

var last_input = Clock.now()

task note_input {
  loop {
    await Window.wait_for(input_events)
    @last_input = Clock.now()
  }
}

// Since someone last pressed or typed anything, or else since the page was loaded.
pub fn time_since_input() -> Duration { Clock.now() - @last_input }

const ended_key = "session_ended"

// Whether this page was loaded because the last one's session had ended.
pub var has_just_ended = Storage.get(:tab, ended_key) is not none

task forget_ending { _ = Storage.set(:tab, ended_key, none) }

var had_account = false

// `has_account` is whether the server's latest answer was for someone who is signed in.
pub view SessionWatch(has_account: Bool) {
  task note_account {
    run while has_account

    @had_account = true
  }

  // Most typing sends nothing, and the server would take it for idleness. Stet counts a query
  // towards the session only if it closely follows some input.
  task report_input {
    run while has_account

    loop {
      await sleep(time_between_reports)
      await Window.wait_for(input_events)
      _ = await Server.account.me_if_signed_in() catch _ { none }
    }
  }

  // Signing out erases the screen and any unsent typing, and loads the address again as a visitor.
  // A screen that visitors can open too is never refused, so there the only sign of the session's
  // end is that the account has gone.
  task sign_out {
    run while Server.session_ended or (@had_account and not has_account)

    _ = Storage.set(:tab, ended_key, "")
    Server.sign_out(Href.on_this_site(router.url) else "/")
  }
}
