// The first screen lists the rugs that this person may see.
import ../../src/rugs
import ./layout { Layout }

view HomeScreen() at "/" in Layout {
  live cards = await Server.rugs.list()

  <header><h1>"Rugs"</h1><button on.click={Server.sign_out("/")}>"Sign out"</button></header>
  if @cards.is_empty() { <p class="empty">"No rugs yet"</p> }
  <ul class="list">
    for card in @cards { <li>{card.title}</li> }
  </ul>
}
