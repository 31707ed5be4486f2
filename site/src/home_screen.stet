// The first screen.
import ../../src/requests
import ./layout { Shell }
import ./my_requests_screen { MyRequests }

view HomeScreen() at "/" in Shell {
  live own = await Server.requests.mine()

  <MyRequests own={@own}/>
}
