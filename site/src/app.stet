// The page. Each screen is a view with an address, in one of the files that's imported here.
import calls { CallError }
import messages
import site
import ./layout { Door, Layout }
import ./account_screen
import ./approvals_screen
import ./editions_screen
import ./history_screen
import ./opening_screen
import ./pages_screen
import ./paintings_screen
import ./people_screen
import ./reset_screens
import ./sheets_screen
import ./shelf_screen
import ./sign_in { SignInForm }

const config = site.Config {}

// This takes a screen's place if there's no such address, or if a query that the screen awaits is
// refused.
view ErrorPage(error: CallError) at else in Layout {
  <Door>
    // If a session has just ended, the layout is already offering a sign-in.
    if error.kind is :signed_out and not Server.session_ended {
      <SignInForm/>
    } else {
      <h1>{error.message}</h1>
      <a href="/">{say(:go_home)}</a>
    }
  </Door>
}

table Say | text: Literal? {
  go_home | `Go to the albums`
}

Say is translated
