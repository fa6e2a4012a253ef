// The page. Each screen is a view with an address, in one of the files that's imported here.
import calls { CallError }
import icons { Icon }
import site
import ./layout { Doorway }
import ./account_screen
import ./enquiries_screen
import ./gallery_screen
import ./past_lists_screen
import ./people_screen
import ./pet_screen
import ./profile_form
import ./record_screen
import ./reset_screens
import ./roster_screen
import ./settings_screen
import ./shares_screen
import ./sign_in { SignInForm }
import ./today_screen

const config = site.Config {}

// This takes a screen's place if there's no such address, or if a query that the screen awaits is
// refused.
view ErrorPage(error: CallError) at else in Doorway {
  // If a session has just ended, the layout is already offering a sign-in.
  if error.kind is :signed_out and not Server.session_ended {
    <div class="entrance">
      <SignInForm/>
      <a href="/">"Looking to adopt? You don't need an account."</a>
    </div>
  } else {
    <div class="empty">
      <Icon name={icons.paw_print}/>
      <h1>{error.message}</h1>
      <a class="button primary" href="/">"See who is looking for a home"</a>
    </div>
  }
}
