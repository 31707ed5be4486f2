// The first screen sends each person to the one that they use most.
import router
import ../../src/account
import ./layout { Shell }

view HomeScreen() at "/" in Shell {
  live me = await Server.account.me()

  task move_on {
    router.replace(if @me.role is :customer { "/my-home" } else { "/queue" })
  }

  <main aria-busy="true"></main>
}
