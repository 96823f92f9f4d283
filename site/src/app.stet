// The page. Each screen is a view with an address. To add one, write it in a file of its own and
// import that file here.
import calls { CallError }
import site
import ../../src/account
import ./layout { Layout }
import ./account_screen
import ./donor_screen
import ./donors_screen
import ./gifts_screen
import ./mailing_screen
import ./mailings_screen
import ./next_steps_screen
import ./overview_screen
import ./people_screen
import ./reset_screens
import ./settings_screen
import ./sign_in { Welcome }

// The page's settings, which an ordinary app leaves as they are.
const config = site.Config {}

// This takes a screen's place if there's no such address, or if a query that the screen awaits is
// refused.
view ErrorPage(error: CallError) at else in Layout {
  // If a session has just ended, the layout is already offering a sign-in.
  if error.kind is :signed_out and not Server.session_ended {
    <Welcome/>
  } else {
    <main class="flow narrow">
      <h1>{error.message}</h1>
      <a href="/">"Back to the book"</a>
      if error.kind is :failed | :unreachable { <TeamLink/> }
    </main>
  }
}

// If a volunteer has filled the server, Team may be the only screen that opens.
view TeamLink() {
  live me = Server.account.me()

  if @me?.role is some(:coordinator) { <p><a href="/people">"Go to Team"</a></p> }
}
