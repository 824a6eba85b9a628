// The page. Each screen is a view with an address, in one of the files that's imported here.
import calls { CallError }
import messages
import site
import ./layout { Layout }
import ./account_screen
import ./answering_screen
import ./history_screen
import ./library_screen
import ./people_screen
import ./planning_screen
import ./playlist_screen
import ./reset_screens
import ./results_screen
import ./song_screen
import ./welcome { Welcome }

const config = site.Config {}

table Say | text: Literal? {
  go_home | `Go to the first page`
}

Say is translated

// This takes a screen's place if there's no such address, or if a query that the screen awaits is
// refused.
view ErrorPage(error: CallError) at else in Layout {
  // If a session has just ended, the layout is already offering a sign-in.
  if error.kind is :signed_out and not Server.session_ended {
    <Welcome/>
  } else {
    <div class="empty">
      <h1>{error.message}</h1>
      <a href="/">{say(:go_home)}</a>
    </div>
  }
}
