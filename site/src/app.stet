// The page. Each screen is a view with an address. To add one, write it in a file of its own and
// import that file here.
import calls { CallError }
import site
import ./layout { Entrance, Layout }
import ./account_screen
import ./people_screen
import ./reset_screens
import ./sign_in { SignInForm }
import ./activity_screen
import ./crew_screen
import ./crews_screen
import ./gates_screen
import ./home_screen
import ./map_screen
import ./print_screen
import ./take_back_screen
import ./zones_screen

const config = site.Config {}

// This takes a screen's place if there's no such address, or if a query that the screen awaits is
// refused.
view ErrorPage(error: CallError) at else in Layout {
  // If a session has just ended, the layout is already offering a sign-in.
  <Entrance>
    if error.kind is :signed_out and not Server.session_ended {
      <SignInForm/>
    } else {
      <h1>
        if error.kind is :forbidden { "Only organizers can see that." } else { {error.message} }
      </h1>
      <a href="/">"Go to the first screen"</a>
    }
  </Entrance>
}
