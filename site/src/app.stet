// The page. Each screen is a view with an address, in one of the files that's imported here.
import calls { CallError }
import site
import ./layout { Layout, LobbyFrame }
import ./account_screen
import ./circle_screen
import ./home_screen
import ./match_screen
import ./puzzle_screen
import ./record_screen
import ./reset_screens
import ./stop_screen
import ./waiting_screen
import ./welcome { Welcome }

const config = site.Config {}

// This takes a screen's place if there's no such address, or if a query that the screen awaits is
// refused.
view ErrorPage(error: CallError) at else in Layout {
  // If a session has just ended, the layout is already offering a sign-in.
  if error.kind is :signed_out and not Server.session_ended {
    <Welcome/>
  } else {
    <LobbyFrame>
      <h1>{error.message}</h1>
      <p><a href="/">"Go to the front page"</a></p>
    </LobbyFrame>
  }
}
