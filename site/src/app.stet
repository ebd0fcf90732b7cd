// The page. Each screen is a view with an address, in a file that's imported here.
import calls { CallError }
import site
import ./account_screen
import ./day_screen
import ./history_screen
import ./household_screen
import ./layout { Layout }
import ./offer_screen
import ./reset_screens
import ./welcome { Welcome }

// A family shares its phones, and a half-written note is as private as a saved one.
const config = site.Config { erase_unsent_at_sign_out: true }

// This takes a screen's place if there's no such address, or if a query that the screen awaits is
// refused.
view ErrorPage(error: CallError) at else in Layout {
  // If a session has just ended, the layout is already offering a sign-in.
  if error.kind is :signed_out and not Server.session_ended {
    <Welcome/>
  } else {
    <main class="flow narrow">
      <h1>{error.message}</h1>
      <a href="/">"Back to the tiffins"</a>
    </main>
  }
}
