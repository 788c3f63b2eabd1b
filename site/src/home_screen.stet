// The first screen lists the rugs that this person may see.
import ../../src/rugs
import ./layout { Shell }

view HomeScreen() at "/" in Shell {
  live cards = await Server.rugs.list()

  <h1>"Rugs"</h1>
  if @cards.is_empty() { <p class="empty">"No rugs yet"</p> }
  <ul class="list">
    for card in @cards { <li>{card.title}</li> }
  </ul>
}
