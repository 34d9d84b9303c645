// The page. Each screen is a view with an address, in one of the files that's imported here.
import calls { CallError }
import site
import widgets/dialog
import ../../src/deals
import ./layout { Layout }
import ./account_screen
import ./class_join_screen
import ./class_screen
import ./comparison_screen
import ./game_screen
import ./home_screen
import ./host_screen
import ./join_screen
import ./learn_screen
import ./people_screen
import ./reset_screens
import ./welcome { Welcome }

// An answer can't be taken back, and proposals move under the pointer as others close.
claim before Server.deals.accept(_, _) { dialog.confirm returned true }
claim before Server.deals.decline(_, _) { dialog.confirm returned true }

const config = site.Config {}

// This takes a screen's place if there's no such address, or if a query that the screen awaits is
// refused.
view ErrorPage(error: CallError) at else in Layout {
  // If a session has just ended, the layout is already offering a sign-in.
  if error.kind is :signed_out and not Server.session_ended {
    <Welcome/>
  } else {
    <main class="flow narrow">
      <h1>{error.message}</h1>
      <a href="/">"Go to your games"</a>
    </main>
  }
}
