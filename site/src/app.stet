// The page. Each screen is a view with an address. To add one, write it in a file of its own and
// import that file here.
import calls { CallError }
import messages { translate }
import site
import ../../share/joining { not_let_in }
import ./layout { Bare, Layout }
import ./account_screen
import ./building_screen
import ./cash_screen
import ./home_screen
import ./people_screen
import ./repair_forms
import ./repair_screen
import ./reset_screens
import ./revise_screen
import ./statement_screen
import ./unpaid_screen
import ./waiting { Waiting }
import ./welcome { Welcome }

const config = site.Config {}

// This takes a screen's place if there's no such address, or if a query that the screen awaits is
// refused.
view ErrorPage(error: CallError) at else in Layout {
  <Bare>
    // If a session has just ended, the layout is already offering a sign-in.
    if error.kind is :signed_out and not Server.session_ended {
      <Welcome/>
    } else if error.code == not_let_in {
      <Waiting/>
    } else {
      <div class="card stack sign-in">
        <h1>{error.message}</h1>
        <a href="/">{translate("Go to the repairs")}</a>
      </div>
    }
  </Bare>
}
