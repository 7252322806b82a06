// What the screens share, whether or not anyone is signed in.
import icons { Icon }
import ./sign_in { SignInAgain }

// Goes around every screen.
pub view Layout(children: view()) {
  <title>"Wristbands and Gates"</title>
  if Server.session_ended { <SignInAgain/> }

  // An invisible screen keeps its typing and its scroll position.
  <div class.signed-out={Server.session_ended}>children()</div>

  // The last title wins, and the screen's may be private.
  if Server.session_ended { <title>"Sign in again"</title> }
}

pub view VisitorLayout(children: view()) in Layout { <Entrance>children()</Entrance> }

// A poster for the app, with a form or a message beside it.
pub view Entrance(children: view()) {
  <div class="entrance">
    <header>
      <Icon name={icons.tent}/>
      <strong>"Wristbands and Gates"</strong>
      <p>"Your way to the job and back, and the one wristband that gets you there."</p>
    </header>
    <main class="stack">children()</main>
  </div>
}

// An input and its label. If what's typed is refused, Stet puts the reason after the label, inside
// the div.
pub view Field(label: Str, ...input) {<div><label>{label} <input .../></label></div>}
