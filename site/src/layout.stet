// The frames that go around the screens.
import avatar { Avatar }
import icons { Icon }
import router
import widgets/dialog
import widgets/toasts
import widgets/tooltips
import ../../src/account
import ./sign_in { SignInAgain }

// Goes around every screen.
view Layout(children: view()) {
  <title>"The Next Country"</title>
  if Server.session_ended { <SignInAgain/> }

  // An invisible screen keeps its typing and its scroll position.
  <div class.signed-out={Server.session_ended}>children()</div>

  // The last title wins, and the screen's may be private.
  if Server.session_ended { <title>"Sign in again"</title> }
}

// Goes around the screens that a visitor can reach.
pub view Doorway(children: view()) in Layout {
  <main class="doorway">
    <hgroup>
      <p class="brand"><Icon name={icons.earth}/>"The Next Country"</p>
      <p>"Do the work once for a language or a currency, and see which launch is closest."</p>
    </hgroup>
    children()
  </main>
}

// Goes around the screens that need an account.
pub view Shell(children: view()) in Layout {
  live me = await Server.account.me()

  // Shows what the rest of the team has done meanwhile.
  task live { await Server.follow_changes() }

  <div class="shell side">
    <header>
      <a class="brand" href="/"><Icon name={icons.earth}/>"The Next Country"</a>
      <nav>
        <a href="/" aria-current={current_if("")}><Icon name={icons.route}/>"Roadmap"</a>
        <a href="/countries" aria-current={current_if("countries")}>
          <Icon name={icons.map}/>"Countries"
        </a>
        <a href="/my-work" aria-current={current_if("my-work")}>
          <Icon name={icons.circle_check}/>"My work"
        </a>
        <a href="/jobs" aria-current={current_if("jobs")}>
          <Icon name={icons.list_checks}/>"All jobs"
        </a>
        <a href="/tasks" aria-current={current_if("tasks")}>
          <Icon name={icons.clipboard_list}/>"Tasks"
        </a>
        if @me.is_lead {
          <a href="/people" aria-current={current_if("people")}>
            <Icon name={icons.users}/>"People"
          </a>
        }
      </nav>
      <div class="row whoami">
        <a href="/account" aria-label="Your account">
          <Avatar name={@me.name}/>
          <span class="wide-only">{@me.name}</span>
        </a>
        <button class="ghost icon end" aria-label="Sign out" on.click={Server.sign_out("/")}>
          <Icon name={icons.log_out}/>
        </button>
      </div>
    </header>
    <main class="flow">children()</main>
  </div>
  <dialog.ConfirmDialog/>
  <toasts.ToastList/>
  <tooltips.Tooltips/>
}

fn current_if(section: Str) -> Literal? {
  if (router.segments().first() else "") == section { "page" } else { none }
}
