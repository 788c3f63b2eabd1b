// The first screen lists the rugs that this person may see.
import icons { Icon }
import ../../src/account
import ../../src/rugs { RugCard }
import ../../src/weaving { Bench }
import ./drawing { Thumbnail }
import ./layout { Shell }
import ./parts { RowsWoven, StageBadge, is_her_part_marked }

view HomeScreen() at "/" in Shell {
  live benches = await Server.weaving.mine()
  live cards = await Server.rugs.list()
  live is_designer = await Server.account.is_staff()

  if not @is_designer or not @benches.is_empty() {
    <Benches benches={@benches} has_nav={@is_designer}/>
  }
  if @is_designer { <Rugs cards={@cards}/> }
}

view Benches(benches: [Bench], has_nav: Bool) {
  <header>
    <h1>"Your weaving"</h1>
    if not has_nav {
      <a class="button" href="/tally"><Icon name={icons.tally_5}/>"Your tally"</a>
    }
  </header>
  if benches.is_empty() {
    <div class="empty">
      <Icon name={icons.spool}/>
      <h2>"No rugs yet"</h2>
      <p>"When a designer assigns you to a loom, its rug will be here."</p>
    </div>
  }
  <ul class="tiles">
    for bench in benches { <BenchTile bench={bench}/> }
  </ul>
}

view BenchTile(bench: Bench) {
  <li>
    <a class="card tile" href="/weave/{bench.id}" aria-label="Weave {bench.title}">
      <div class="mat low"><Thumbnail picture={bench.recent}/></div>
      <div class="row"><h2 class="grow">{bench.title}</h2><StageBadge stage={bench.stage}/></div>
      <p class="muted">
        match bench.progress.finished {
          none => "On the {bench.turn.side.name}, with {bench.partner}"
          some(_) if is_her_part_marked(bench) => "Waiting for {bench.partner}"
          some(_) => "{bench.partner} is waiting for you"
        }
      </p>
      <RowsWoven woven={bench.progress.woven} length={bench.length}/>
    </a>
  </li>
}

view Rugs(cards: [RugCard]) {
  <header>
    <h1>"The workshop's rugs"</h1>
    <a class="button primary" href="/rugs/new"><Icon name={icons.plus}/>"New rug"</a>
  </header>
  if cards.is_empty() {
    <div class="empty">
      <Icon name={icons.layout_grid}/>
      <h2>"No rugs yet"</h2>
      <p>"Type a pattern for a new rug, and then assign two weavers to it."</p>
    </div>
  }
  <ul class="tiles">
    for card in cards { <RugTile card={card}/> }
  </ul>
}

view RugTile(card: RugCard) {
  <li>
    <a class="card tile" href="/rugs/{card.id}" aria-label={card.title}>
      <div class="mat"><Thumbnail picture={card.thumbnail}/></div>
      <div class="row"><h2 class="grow">{card.title}</h2><StageBadge stage={card.stage}/></div>
      <p class="muted">"Designed by {card.designer}"</p>
      <RowsWoven woven={card.woven} length={card.length}/>
    </a>
  </li>
}
