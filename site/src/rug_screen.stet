// One rug, as a designer sees it: how far it has come, and the yarn that it still needs.
import icons { Icon }
import unicode
import extra/data_table
import ../../src/history
import ../../src/people
import ../../src/rugs { Credit, RugDetail, YarnCount }
import ./drawing { Chart }
import ./history_list { HistoryList }
import ./layout { Shell }
import ./loom_panel { LoomPanel }
import ./parts { StageBadge, Swatch }

view RugScreen(id: Text) at "/rugs/{id}" in Shell {
  live rug = await Server.rugs.detail(id)
  live entries = await Server.history.latest(id)
  live length = @rug.picture.rows.size

  <title>{@rug.title}</title>
  <header>
    <hgroup>
      <div class="row"><h1>{@rug.title}</h1><StageBadge stage={@rug.stage}/></div>
      <p>
        "{@rug.picture.width()} knots by {@length.with_noun("row", "rows")}, designed by {@rug.designer}"
      </p>
    </hgroup>
    if @rug.may_change {
      <a class="button" href="/rugs/{id}/edit"><Icon name={icons.pencil}/>"Edit the pattern"</a>
    }
  </header>
  <div class="halves">
    <figure class="card">
      <Chart
        picture={@rug.picture}
        label="The pattern, with {@rug.progress.woven} of {@length} rows woven"
        progress={if @rug.stage is :draft { none } else { some(@rug.progress) }}
      />
      if @rug.stage is :weaving | :paused {
        <figcaption>
          "The row on the loom is outlined. Faded knots are still to be tied."
        </figcaption>
      }
    </figure>
    <div class="stack details">
      <Totals rug={@rug}/>
      <LoomPanel rug={@rug}/>
      <YarnTable rug={@rug}/>
      if not @rug.credits.is_empty() { <CreditTable credits={@rug.credits}/> }
      <HistoryList entries={@entries}/>
    </div>
  </div>
}

view Totals(rug: RugDetail) {
  live total = rug.yarns.sum(yarn => yarn.total)
  live needed = rug.yarns.sum(yarn => yarn.needed)

  <dl class="stats">
    <div><dt>"Rows woven"</dt><dd>"{rug.progress.woven} of {rug.picture.rows.size}"</dd></div>
    // This rounds down, so only a finished rug says 100%.
    <div><dt>"Knots tied"</dt><dd>"{(@total - @needed) * 100 / max(@total, 1)}%"</dd></div>
    <div><dt>"Knots to go"</dt><dd>{@needed.with_commas()}</dd></div>
  </dl>
}

view YarnTable(rug: RugDetail) {
  live columns = [
    data_table.column("name", "Color"),
    data_table.column("needed", "Still needed"),
    data_table.column("tied", "Tied"),
    data_table.column("total", "In all"),
  ]
  live table = data_table.table(
    rug.yarns,
    yarn => yarn.name,
    @columns,
    default_sort: "-total",
    is_paged: false,
  )

  <div class="stack">
    <h2>"Knots by color"</h2>
    <data_table.Table table={@table} label="Knots by color">
      view cell(yarn, field) {
        match field {
          "name" => <span class="row">
            <Swatch color={rug.picture.yarn(yarn.letter).color}/>{yarn.name}
          </span>
          "needed" => <strong>{yarn.needed.with_commas()}</strong>
          "tied" => "{yarn.tied.with_commas()}"
          else => "{yarn.total.with_commas()}"
        }
      }
    </data_table.Table>
  </div>
}

view CreditTable(credits: List<Credit>) {
  live columns = [
    data_table.column("name", "Credited to"),
    data_table.column("knots", "Knots", width: 96),
  ]
  live table =
    data_table.table(credits, credit => credit.weaver_id else "", @columns, is_paged: false)

  <div class="stack credits">
    <h2>"Knots by weaver"</h2>
    <data_table.Table table={@table} label="Knots by weaver" cards={false}>
      view cell(credit, field) {
        if field == "knots" {
          "{credit.knots.with_commas()}"
        } else {
          "{credit.name}"
          if credit.weaver_id is some(id) and has_namesake(credit, credits) {
            <Address member_id={id}/>
          }
        }
      }
    </data_table.Table>
  </div>
}

fn has_namesake(credit: Credit, credits: [Credit]) -> Bool {
  credits.count(other => unicode.name_key(other.name) == unicode.name_key(credit.name)) > 1
}

view Address(member_id: Str) {
  live everyone = Server.people.list()

  if @everyone?.first_where(person => person.id == member_id) is some(her) { " ({her.email})" }
}
