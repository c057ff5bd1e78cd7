// The page. Each screen is a view with an address, in one of the files that's imported here.
import calls { CallError }
import site
import ./layout { Layout }
import ./account_screen
import ./home_screen
import ./people_screen
import ./reset_screens
import ./results_screen
import ./review_screen
import ./round_screen
import ./suggestions_screen
import ./vote_screen
import ./welcome { Welcome }

// The next person at a public computer mustn't find what the last one was typing.
const config = site.Config { erase_unsent_at_sign_out: true }

// This takes a screen's place if there's no such address, or if a query that the screen awaits is
// refused.
view ErrorPage(error: CallError) at else in Layout {
  if error.kind is :signed_out {
    <Welcome/>
  } else {
    <div class="empty">
      <h1>{error.message}</h1>
      <a href="/">"Go to the start"</a>
    </div>
  }
}
