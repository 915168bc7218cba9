// The first screen.
import ./layout { Shell }

view HomeScreen() at "/" in Shell {
  <h1>"My color"</h1>
  <p><a href="/colorists">"Find your colorist"</a></p>
}
