// The frames around the screens.
import avatar { Avatar }
import icons { Icon }
import router
import widgets/dialog
import widgets/toasts
import widgets/tooltips
import ../../src/account
import ../../src/proposals
import ./sign_in { SignInAgain }

// Goes around every screen.
pub view Layout(children: view()) {
  <title>"Centuries in the Storehouse"</title>
  if Server.session_ended { <SignInAgain/> }

  // An invisible screen keeps its typing and its scroll position.
  <div class.signed-out={Server.session_ended}>children()</div>

  // The last title wins, and the screen's may be private.
  if Server.session_ended { <title>"Sign in again"</title> }
}

// Goes around the screens that a visitor can see.
pub view Doorstep(children: view()) in Layout {
  <main class="flow narrow doorstep">children()</main>
}

// Goes around the screens that need an account.
pub view Shell(children: view()) in Layout {
  live me = await Server.account.me()
  live waiting = await Server.proposals.waiting_count()

  task live { await Server.follow_changes() }

  <div class="shell">
    <header>
      <a class="brand" href="/"><Icon name={icons.amphora}/>"Storehouse"</a>
      <nav>
        <NavLink to="/"><Icon name={icons.chart_column}/>"Timeline"</NavLink>
        <NavLink to="/excavations"><Icon name={icons.shovel}/>"Excavations"</NavLink>
        <NavLink to="/boxes"><Icon name={icons.archive}/>"Boxes"</NavLink>
        <NavLink to="/datings">
          <Icon name={icons.scale}/>"Datings"
          if @waiting > 0 {
            <span class="badge warning" title="Waiting for a curator">"{@waiting}"</span>
          }
        </NavLink>
        if @me.may_curate {
          <NavLink to="/people"><Icon name={icons.users}/>"People"</NavLink>
        }
      </nav>
      <div class="row account">
        <a class="account-link" href="/account" aria-label="Your account">
          <Avatar name={@me.name}/>
          <span class="wide-only account-name">
            {@me.name} <span class="muted">" · {@me.role.name}"</span>
          </span>
        </a>
        <button class="ghost" on.click={Server.sign_out("/")}>"Sign out"</button>
      </div>
    </header>
    <main class="flow">children()</main>
  </div>
  <dialog.ConfirmDialog/>
  <toasts.ToastList/>
  <tooltips.Tooltips delay={50ms}/>
}

// This takes a whole address, since a link has none if a hole in its path is empty.
view NavLink(to: Href, children: view()) {
  live is_current = "/{router.segments().first() else ""}" == "{to}"

  <a href={to} aria-current={if @is_current { "page" }}>
    children()
  </a>
}
