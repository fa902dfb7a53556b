// The first screen.
import messages { translate }
import ./shell { Shell }

view HomeScreen() at "/" in Shell {
  <main class="flow"><h1>{translate("Repairs")}</h1></main>
}
