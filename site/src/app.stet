// The page. Each screen is a view with an address, in one of the files that's imported here.
import calls { CallError }
import site
import ./layout { Layout }
import ./account_screen
import ./arrange_screen
import ./best_way_screen
import ./feedback_screen
import ./pan { Pan }
import ./people_screen
import ./rehearse_screen
import ./reset_screens
import ./sign_in { SignInForm }
import ./tunes_screen

// The page's settings.
const config = site.Config {}

// This takes a screen's place if there's no such address, or if a query that the screen awaits is
// refused.
view ErrorPage(error: CallError) at else in Layout {
  // If a session has just ended, the layout is already offering a sign-in.
  if error.kind is :signed_out and not Server.session_ended {
    <Welcome/>
  } else {
    <main class="flow narrow">
      <h1>{error.message}</h1>
      <a href="/">"Back to the tunes"</a>
    </main>
  }
}

view Welcome() {
  <main class="welcome">
    <div class="stage">
      <Pan/>
      <p class="welcome-title">"The Best Way Through"</p>
      <p>
        "Two favourites can sound poor together. Rate each passage and each join in the panyard, and take the strongest whole tune to the Savannah."
      </p>
    </div>
    <SignInForm/>
  </main>
}
