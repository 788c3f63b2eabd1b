// The page. Each screen is a view with an address, in one of the files that's imported here.
import calls { CallError }
import site
import ./layout { Porch }
import ./account_screen
import ./bench_screen
import ./editor_screens
import ./hands_free { BrowserVoice, Voice }
import ./home_screen
import ./people_screen
import ./reset_screens
import ./rug_screen
import ./tally_screen
import ./welcome { Welcome }

// So that an unsaved pattern isn't left on a shared device.
const config = site.Config { erase_unsent_at_sign_out: true }

with Voice = BrowserVoice {}

// This takes a screen's place if there's no such address, or if a query that the screen awaits is
// refused.
view ErrorPage(error: CallError) at else in Porch {
  // If a session has just ended, the layout is already offering a sign-in.
  if error.kind is :signed_out and not Server.session_ended {
    <Welcome/>
  } else {
    <div class="empty">
      <h1>{error.message}</h1>
      <a href="/">"Back to the rugs"</a>
    </div>
  }
}
