// The first screen.
import messages { translate }
import ./layout { Shell }

view HomeScreen() at "/" in Shell {
  <main class="flow"><a href="/water-days">{translate("See when the water comes")}</a></main>
}
