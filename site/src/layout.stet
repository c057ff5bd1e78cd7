// The frame that goes around every screen.
import avatar { Avatar }
import icons { Icon }
import router
import widgets/dialog
import widgets/toasts
import ../../src/account { Me }
import ../../src/review
import ./quoting_notices { PageNotices }
import ./session { SessionWatch }

pub view Layout(children: view()) {
  live me = await Server.account.me_if_signed_in()

  task live { await Server.follow_changes() }

  <title>"Every Suggestion Gets Seen"</title>
  <SessionWatch has_account={@me is not none}/>
  <div class="shell">
    <header>
      <a class="brand" href="/">
        <Icon name={icons.library_big}/>
        <span>"Every Suggestion Gets Seen"</span>
      </a>
      <Navigation me={@me}/>
      if @me is some(me) { <AccountButtons me={me}/> }
    </header>
    <main class="flow">children()</main>
  </div>
  <PageNotices is_visitor={@me is none}/>
  <dialog.ConfirmDialog/>
  <toasts.ToastList/>
}

view Navigation(me: Me?) {
  <nav aria-label="Main">
    match me?.role {
      none => <NavLink to="/"><Icon name={icons.log_in}/>"Take part"</NavLink>
      some(:patron) => {
        <NavLink to="/vote"><Icon name={icons.stamp}/>"Vote"</NavLink>
        <NavLink to="/suggestions"><Icon name={icons.lightbulb}/>"Suggest"</NavLink>
      }
      some(:librarian | :admin) => {
        <NavLink to="/round"><Icon name={icons.chart_bar}/>"Round"</NavLink>
        <NavLink to="/review"><Icon name={icons.inbox}/>"Review"<WaitingCount/></NavLink>
        <NavLink to="/people"><Icon name={icons.users}/>"People"</NavLink>
      }
    }
    <NavLink to="/results"><Icon name={icons.trophy}/>"Results"</NavLink>
  </nav>
}

view WaitingCount() {
  live count = Server.review.waiting_count()

  if @count is some(count) and count > 0 { <span class="badge primary">"{count}"</span> }
}

// `to` is "/", or a path of one segment.
view NavLink(to: Href, children: view()) {
  live is_current = "{to}" == "/{router.segments().first() else ""}"

  <a href={to} aria-current={if @is_current { "page" }}>
    children()
  </a>
}

// Signing out is never tucked into a menu, since the next person at the computer may be waiting.
view AccountButtons(me: Me) {
  <div class="row account">
    <a class="row" href="/account" aria-label="Your account, {me.name}">
      <Avatar name={me.name}/><span class="name">{me.name}</span>
    </a>
    <button on.click={Server.sign_out("/")}>"Sign out"</button>
  </div>
}
