// The page. Each screen is a view with an address. To add one, write it in a file of its own and
// import that file here.
import calls { CallError }
import site
import ./account_screen
import ./board_screen
import ./clue_screen
import ./editor_screens
import ./help_screen
import ./home_screen
import ./layout { Layout, Lobby }
import ./overview_screen
import ./people_screen
import ./reset_screens
import ./review_screen
import ./settings_screen
import ./sign_in { SignInForm }
import ./standings_screen
import ./teams_screen
import ./trail_screen

// The page's settings, which an ordinary app leaves as they are.
const config = site.Config {}

// This takes a screen's place if there's no such address, or if a query that the screen awaits is
// refused.
view ErrorPage(error: CallError) at else in Layout {
  <Lobby>
    // If a session has just ended, the layout is already offering a sign-in.
    if error.kind is :signed_out and not Server.session_ended {
      <p class="pitch muted">"Gather a team, solve a clue, and see where it leads."</p>
      <SignInForm/>
    } else {
      <div class="card stack sign-in">
        <h1>{error.message}</h1>
        <a href="/">"Go to the hunts"</a>
      </div>
    }
  </Lobby>
}
