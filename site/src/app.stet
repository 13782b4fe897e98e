// The page. Each screen is a view with an address. To add one, write it in a file of its own and
// import that file here.
import calls { CallError }
import router
import site
import ../../src/account
import ./layout { Layout, Shell }
import ./account_screen
import ./bench_screen
import ./check_in_screen
import ./job_screen
import ./people_screen
import ./repairs_screen
import ./reset_screens
import ./welcome { Welcome }

// The page's settings, which an ordinary app leaves as they are.
const config = site.Config {}

// Staff begin at the bench, and customers at their own repairs.
view Start() at "/" in Shell {
  live is_staff = await Server.account.is_staff()

  task redirect {
    router.replace(if @is_staff { "/bench" } else { "/repairs" })
  }
}

// This takes a screen's place if there's no such address, or if a query that the screen awaits is
// refused.
view ErrorPage(error: CallError) at else in Layout {
  // If a session has just ended, the layout is already offering a sign-in.
  if error.kind is :signed_out and not Server.session_ended {
    <Welcome/>
  } else {
    <main class="flow narrow">
      <h1>{error.message}</h1>
      <p><a class="button" href="/">"Back to Fix It Up To"</a></p>
    </main>
  }
}
