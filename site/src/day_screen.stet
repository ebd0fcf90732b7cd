// The first screen.
import ./layout { Shell }

view Home() at "/" in Shell {
  <h1>"Tomorrow's tiffins"</h1>
  <p class="empty">"The cook hasn't offered any dishes yet."</p>
}
