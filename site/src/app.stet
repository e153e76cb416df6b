// The page. Each screen is a view with an address, in one of the files that's imported here.
import calls { CallError }
import site
import ./account_screen
import ./box_screen
import ./boxes_screen
import ./household_screen
import ./invitation_screen
import ./labels_screen
import ./layout { Layout }
import ./plan_screen
import ./reset_screens
import ./start_screen { StartScreen }
import ./things_screen
import ./timeline_screen
import ./welcome { Welcome }

const config = site.Config {}

// This takes a screen's place if there's no such address, or if a query that the screen awaits is
// refused. That's how a visitor gets to sign in, and how someone who has no move gets to start one.
view ErrorPage(error: CallError) at else in Layout {
  // If a session has just ended, the layout is already offering a sign-in.
  if error.kind is :signed_out and not Server.session_ended {
    <Welcome/>
  } else if error.code == "no_move" {
    <StartScreen/>
  } else {
    <div class="stack centered">
      <h1>{error.message}</h1>
      <a href="/">"Go to the plan"</a>
    </div>
  }
}
