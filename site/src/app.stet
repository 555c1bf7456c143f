// The page. Each screen is a view with an address, in one of the files that are imported here.
import calls { CallError }
import site
import ./account_screen
import ./board_screen
import ./deliveries_screen
import ./delivery_screen
import ./fault_screen
import ./faults_screen
import ./holds_screen
import ./layout { Layout }
import ./load_screen
import ./people_screen
import ./recalls_screen
import ./reset_screens
import ./shift_screens
import ./sign_in { SignInForm }

// The page's settings, which an ordinary app leaves as they are.
const config = site.Config {}

// This takes a screen's place if there's no such address, or if a query that the screen awaits is
// refused.
view ErrorPage(error: CallError) at else in Layout {
  <main class="flow narrow alone">
    // If a session has just ended, the layout is already offering a sign-in.
    if error.kind is :signed_out and not Server.session_ended {
      <SignInForm/>
    } else {
      <h1>{error.message}</h1>
      <a href="/">"Go to the tunnel"</a>
    }
  </main>
}
