// The page. Each screen is a view with an address, in one of the files that's imported here.
import calls { CallError }
import site
import ./account_screen
import ./club_screen
import ./clubs_screen
import ./fares_screen
import ./home_screen
import ./layout { Layout, Lobby }
import ./match_screen
import ./matches_screen
import ./people_screen
import ./pool_screen
import ./reset_screens
import ./seasons_screen
import ./settlement_screen
import ./sign_in { SignInForm }
import ./venues_screen

const config = site.Config {}

// This takes a screen's place if there's no such address, or if a query that the screen awaits is
// refused.
view ErrorPage(error: CallError) at else in Layout {
  // If a session has just ended, the layout is already offering a sign-in.
  if error.kind is :signed_out and not Server.session_ended {
    <Lobby><SignInForm/></Lobby>
  } else {
    <div class="problem">
      <h1>{error.message}</h1>
      <a href="/">"Go to the first page"</a>
    </div>
  }
}
