// The first screen sends each kind of person to where their work is.
import router
import ../../src/account
import ./layout { Layout }

view HomeScreen() at "/" in Layout {
  live me = await Server.account.me()

  task go_on {
    if @me.role is :patron { router.replace("/vote") } else { router.replace("/round") }
  }

  <p class="empty" aria-busy="true">"Welcome, {@me.name}."</p>
}
