// The first screen, which depends on who is signed in.
import router
import ../../src/account
import ./shell { Shell }

view HomeScreen() at "/" in Shell {
  live is_organizer = await Server.account.is_staff()

  task send_organizers_on {
    run while @is_organizer

    router.replace("/map")
  }

  if not @is_organizer { <h1>"You aren't in a crew yet"</h1> }
}
