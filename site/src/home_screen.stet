// The first screen.
import ../../src/home
import ./layout { Shell }

view HomeScreen() at "/" in Shell {
  live cases = await Server.home.cases()

  <h1>"Cases"</h1>
  if @cases.is_empty() { <p class="empty">"There are no cases yet."</p> }
  <ul class="list">
    for listed in @cases { <li>{listed.title}</li> }
  </ul>
}
