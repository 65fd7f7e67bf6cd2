// The page. Each screen is a view with an address, in one of the files that are imported here.
import calls { CallError }
import site
import ./layout { NarrowLayout }
import ./account_screen
import ./brackets_screen
import ./draft_screen
import ./draw_screen
import ./entries_screen
import ./news_screen
import ./past_screen
import ./people_screen
import ./reset_screens
import ./results_screen
import ./settings_screen
import ./sign_in { SignInForm }
import ./team_screen
import ./teams_screen

const config = site.Config {}

// This takes a screen's place if there's no such address, or if a query that the screen awaits is
// refused.
view ErrorPage(error: CallError) at else in NarrowLayout {
  // If a session has just ended, the layout is already offering a sign-in.
  if error.kind is :signed_out and not Server.session_ended {
    <SignInForm/>
  } else {
    <h1>{error.message}</h1>
    <a href="/">"Go to the draw"</a>
  }
}
