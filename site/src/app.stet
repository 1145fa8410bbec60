// The page. Each screen is a view with an address. To add one, write it in a file of its own and
// import that file here.
import calls { CallError }
import site
import ./layout { Shell }
import ./account_screen
import ./draft_screens
import ./home_screen
import ./method_screen
import ./people_screen
import ./reset_screens
import ./round_screen
import ./welcome { Welcome }

// Members may share a device, so the board's unsaved work doesn't outlast a sign-out.
const config = site.Config { erase_unsent_at_sign_out: true }

// This takes a screen's place if there's no such address, or if a query that the screen awaits is
// refused.
view ErrorPage(error: CallError) at else in Shell {
  // If a session has just ended, the layout is already offering a sign-in.
  if error.kind is :signed_out and not Server.session_ended {
    <Welcome/>
  } else {
    <h1>{error.message}</h1>
    <a href="/">"Go to the rounds"</a>
  }
}
