// The first screen lists the rugs that this person may see.
import icons { Icon }
import ../../src/account
import ../../src/rugs { RugCard }
import ./drawing { Thumbnail }
import ./layout { Shell }
import ./parts { RowsWoven, StageBadge }

view HomeScreen() at "/" in Shell {
  live cards = await Server.rugs.list()
  live is_designer = await Server.account.is_staff()

  <header>
    <h1>"Rugs"</h1>
    if @is_designer {
      <a class="button primary" href="/rugs/new"><Icon name={icons.plus}/>"New rug"</a>
    }
  </header>
  if @cards.is_empty() { <p class="empty">"No rugs yet"</p> }
  <ul class="tiles">
    for card in @cards { <RugTile card={card}/> }
  </ul>
}

view RugTile(card: RugCard) {
  <li>
    <a class="card tile" href="/rugs/{card.id}" aria-label={card.title}>
      <div class="mat"><Thumbnail picture={card.thumbnail}/></div>
      <div class="row">
        <h3>{card.title}</h3><span class="end"><StageBadge stage={card.stage}/></span>
      </div>
      <p class="muted">"Designed by {card.designer}"</p>
      <RowsWoven woven={card.woven} length={card.length}/>
    </a>
  </li>
}
