// The page. Each screen is a view with an address, and is only served if its file is imported here.
import calls { CallError }
import router
import site
import ../../src/account
import ./layout { Layout, Shell }
import ./account_screen
import ./booth_screen
import ./cabinet_screen
import ./cover { Cover }
import ./kitchen_screen
import ./kitchens_screen
import ./log_screens
import ./people_screen
import ./reset_screens
import ./saw_screen
import ./sign_in { SignInForm }

const config = site.Config {}

// Everyone starts at the screen that they work from.
view Home() at "/" in Shell {
  live me = await Server.account.me()

  task go_to_work {
    match @me.role {
      :sawyer => router.replace("/saw")
      :finisher => router.replace("/booth")
      else => router.replace("/kitchens")
    }
  }
}

// This takes a screen's place if there's no such address, or if a query that the screen awaits is
// refused.
view ErrorPage(error: CallError) at else in Layout {
  // If a session has just ended, the layout is already offering a sign-in.
  if error.kind is :signed_out and not Server.session_ended {
    <main class="welcome"><Cover/><SignInForm/></main>
  } else {
    <div class="stack lobby">
      <h1>{error.message}</h1>
      <a href="/kitchens">"Go to the kitchens"</a>
    </div>
  }
}
