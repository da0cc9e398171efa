// The first screen.
import ./layout { Shell }

view HomeScreen() at "/" in Shell {
  <title>"Pen pals"</title>
  <h1>"Pen pals"</h1>
}
