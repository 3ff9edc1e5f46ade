// The frames that go around the screens.
import avatar { Avatar }
import icons { Icon }
import router
import widgets/dialog
import widgets/toasts
import widgets/tooltips
import ../../src/account
import ./sign_in { SignInAgain }

// Goes around every screen.
pub view Layout(children: view()) {
  <title>"The Next Country"</title>
  if Server.session_ended { <SignInAgain/> }

  // An invisible screen keeps its typing and its scroll position.
  <div class.signed-out={Server.session_ended}>children()</div>

  // The last title wins, and the screen's may be private.
  if Server.session_ended { <title>"Sign in again"</title> }
}

// Goes around what a visitor can see. It isn't a layout, since the sign-in form takes the place of
// a refused screen, and is drawn in that screen's layouts.
pub view Doorway(children: view()) {
  <main class="doorway">
    <hgroup>
      <p class="brand"><Icon name={icons.earth}/>"The Next Country"</p>
      <p>"Do the work once for a language or a currency, and see which launch is closest."</p>
    </hgroup>
    children()
  </main>
}

// Goes around the screens that need an account.
pub view Shell(children: view()) in Layout {
  live me = await Server.account.me()

  // Shows what the rest of the team has done meanwhile.
  task live { await Server.follow_changes() }

  <div class="shell side">
    <header>
      <a class="brand" href="/"><Icon name={icons.earth}/>"The Next Country"</a>
      <nav>
        <NavLink href="/" icon={icons.route} label="Roadmap"/>
        <NavLink href="/countries" icon={icons.map} label="Countries"/>
        <NavLink href="/my-work" icon={icons.circle_check} label="My work"/>
        <NavLink href="/jobs" icon={icons.list_checks} label="All jobs"/>
        <NavLink href="/tasks" icon={icons.clipboard_list} label="Tasks"/>
        if @me.is_lead {
          <NavLink href="/people" icon={icons.users} label="People"/>
        }
      </nav>
      <div class="row whoami">
        <a href="/account" aria-label="Your account">
          <Avatar name={@me.name}/>
          <span class="wide-only">{@me.name}</span>
        </a>
        <button class="ghost icon end" aria-label="Sign out" on.click={Server.sign_out("/")}>
          <Icon name={icons.log_out}/>
        </button>
      </div>
    </header>
    <main class="flow">children()</main>
  </div>
  <dialog.ConfirmDialog/>
  <toasts.ToastList/>
  <tooltips.Tooltips/>
}

view NavLink(href: Href, icon: icons.Drawing, label: Str) {
  live is_current = "{href}" == "/{router.segments().first() else ""}"

  <a href={href} aria-current={if @is_current { "page" }}>
    <Icon name={icon}/>{label}
  </a>
}
