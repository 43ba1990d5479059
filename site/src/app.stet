// The page. Each screen is a view with an address, in one of the files that are imported here.
import calls { CallError }
import site
import ./layout { Layout }
import ./account_screen
import ./away_screen
import ./brigade_screen
import ./cover_screen
import ./privacy_screen
import ./requests_screen
import ./reset_screens
import ./truck_screen
import ./usual_screen
import ./week_screen
import ./welcome { Welcome }

const config = site.Config {}

// This takes a screen's place if there's no such address, or if a query that the screen awaits is
// refused.
view ErrorPage(error: CallError) at else in Layout {
  // If a session has just ended, the layout is already offering a sign-in.
  if error.kind is :signed_out and not Server.session_ended {
    <Welcome/>
  } else {
    <div class="empty">
      <h1>{error.message}</h1>
      <a href="/">"Go to my week"</a>
    </div>
  }
}
