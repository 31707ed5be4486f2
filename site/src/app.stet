// The page. Each screen is a view with an address. To add one, write it in a file of its own and
// import that file here.
import calls { CallError }
import site
import ./layout { Layout, Refusal }
import ./account_screen
import ./home_screen
import ./my_jobs_screen
import ./my_requests_screen
import ./neighborhood_screen
import ./people_screen
import ./queue_screen
import ./records_screen
import ./report_screen
import ./request_screen
import ./reset_screens
import ./tankers_screen
import ./water_days_screen
import ./welcome { Welcome }

// An address that was typed but not sent mustn't stay on a shared device.
const config = site.Config { erase_unsent_at_sign_out: true }

// This takes a screen's place if there's no such address, or if a query that the screen awaits is
// refused.
view ErrorPage(error: CallError) at else in Layout {
  // If a session has just ended, the layout is already offering a sign-in.
  if error.kind is :signed_out and not Server.session_ended {
    <Welcome/>
  } else {
    <Refusal error={error}/>
  }
}
