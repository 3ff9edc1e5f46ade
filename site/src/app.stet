// The page. Each screen is a view with an address. To add one, write it in a file of its own and
// import that file here.
import calls { CallError }
import site
import ./layout { Doorway, Layout }
import ./account_screen
import ./countries_screen
import ./country_screen
import ./jobs_screen
import ./my_work_screen
import ./people_screen
import ./reset_screens
import ./roadmap_screen
import ./sign_in { SignInForm }
import ./tasks_screen

// The page's settings.
const config = site.Config {}

// This takes a screen's place if there's no such address, or if a query that the screen awaits is
// refused.
view ErrorPage(error: CallError) at else in Layout {
  // If a session has just ended, the layout is already offering a sign-in.
  if error.kind is :signed_out and not Server.session_ended {
    <Doorway><SignInForm/></Doorway>
  } else {
    <div class="stack problem"><h1>{error.message}</h1><a href="/">"Go to the plan"</a></div>
  }
}
