// The page. Each screen is a view with an address, in one of the files that's imported here.
import calls { CallError }
import icons { Icon }
import site
import ./layout { Layout }
import ./account_screen
import ./blend_forms
import ./blend_screen
import ./blends_screen
import ./client_screen
import ./colorists_screen
import ./home_screen
import ./premixes_screen
import ./reset_screens
import ./shelf_screen
import ./visit_forms
import ./visit_screen
import ./welcome { Welcome }

// A draft may have a closed blend's ingredients, and a salon's devices are often shared.
const config = site.Config { erase_unsent_at_sign_out: true }

// This takes a screen's place if there's no such address, or if a query that the screen awaits is
// refused.
view ErrorPage(error: CallError) at else in Layout {
  // If a session has just ended, the layout is already offering a sign-in.
  if error.kind is :signed_out and not Server.session_ended {
    <Welcome/>
  } else {
    <div class="refusal">
      <Icon name={icons.book_lock}/>
      <h1>{error.message}</h1>
      <a class="button" href="/">"Back to your book"</a>
    </div>
  }
}
