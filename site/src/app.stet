// The page. Each screen is a view with an address. To add one, write it in a file of its own and
// import that file here.
import calls { CallError }
import router
import site
import ./layout { Layout }
import ./account_screen
import ./former_screen
import ./history_screen
import ./home_screen
import ./join_screen
import ./leave_screen
import ./new_trip_screen
import ./reset_screens
import ./settings_screen
import ./shares_screen
import ./trip_screen
import ./welcome { Welcome }

// The page's settings, which an ordinary app leaves as they are.
const config = site.Config {}

// This takes a screen's place if there's no such address, or if a query that the screen awaits is
// refused.
view ErrorPage(error: CallError) at else in Layout {
  // If a session has just ended, the layout is already offering a sign-in.
  if error.kind is :signed_out and not Server.session_ended {
    <Welcome/>
  } else if error.kind is :forbidden and router.segments() is ["trips", id, ..] {
    <ToFormerScreen id={id}/>
  } else {
    <div class="empty">
      <h1>{error.message}</h1>
      <a class="button" href="/">"Go to your trips"</a>
    </div>
  }
}

// A trip's screens are only forbidden to someone who has left it, and they have one of their own.
view ToFormerScreen(id: Text) {
  task go { router.replace("/left/{id}") }
}
