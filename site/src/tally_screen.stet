// The knots that each weaver gained and lost in a period. A weaver is sent only her own.
import fields
import icons { Icon }
import locale
import router
import time { Date }
import extra/data_table
import ../../share/period { Period, month_of, period_between }
import ../../src/account
import ../../src/tally { Line, WeaverTally }
import ./layout { Field, Shell }

view TallyScreen(first: Date? = none, last: Date? = none) at "/tally" in Shell {
  live tally = await Server.tally.for_period(first: first, last: last)
  live is_designer = await Server.account.is_staff()

  <title>"Tally"</title>
  <header>
    <hgroup>
      <h1>
        if @is_designer { "Tally" } else { "Your tally" }
      </h1>
      <p>"{locale.date(@tally.period.first)} to {locale.date(@tally.period.last)}"</p>
    </hgroup>
    if @is_designer {
      <a
        class="button"
        href="/tally.csv?first={@tally.period.first}&last={@tally.period.last}"
        download
      >
        <Icon name={icons.download}/>"Download for a spreadsheet"
      </a>
    }
  </header>
  if @tally.later_day is some(day) {
    <p class="alert warning" role="status">
      "Knots are being counted for {locale.date(day)}, and not for today. Some were counted for that day before the server's clock or time zone was set back, so new ones go there until it comes."
    </p>
  }
  <PeriodChoice period={@tally.period} today={@tally.today}/>
  if @tally.weavers.is_empty() {
    <p class="empty">"No knots were gained or lost in this period."</p>
  }
  for weaver in @tally.weavers {
    <div class="stack weaver">
      if @is_designer {
        <h2>"{weaver.name} " <small class="muted">{weaver.email}</small></h2>
      }
      <FiguresTable weaver={weaver}/>
    </div>
  }
  <p class="muted">
    "Tied is knots marked, less any taken back. Unpicked is knots lost to reports, less any given back. Net is tied less unpicked."
  </p>
}

fn show(first: Date, last: Date) {
  period = period_between(first, last)
  router.push("/tally?first={period.first}&last={period.last}")
}

view PeriodChoice(period: Period, today: Date) {
  <div class="period">
    <div class="segmented">
      <MonthButton label="This month" month={month_of(today)} shown={period}/>
      if today.plus_months(-1) is some(day) {
        <MonthButton label="Last month" month={month_of(day)} shown={period}/>
      }
    </div>
    <form key="{period.first} {period.last}" data-never-store="" on.submit={show(form)}>
      <Field label="First day" name="first" type="date" value="{period.first}" required/>
      <Field label="Last day" name="last" type="date" value="{period.last}" required/>
      <button>"Show"</button>
    </form>
  </div>
}

view MonthButton(label: Str, month: Period, shown: Period) {
  <button type="button" aria-pressed={month == shown} on.click={show(month.first, month.last)}>
    {label}
  </button>
}

// Two rugs may have the same name, so a row goes by its position.
data TableRow { position: Int, rug: Text, tied: Int, unpicked: Int, net: Int }

TableRow is fields.Fields

fn rows_for(weaver: WeaverTally) -> List<TableRow> {
  lines = weaver.rugs + [weaver.in_all]
  List.filled_by(lines.size, position => {
    Line { title, tied, unpicked, net } = lines[position]
    TableRow { position, rug: title, tied, unpicked, net }
  })
}

view FiguresTable(weaver: WeaverTally) {
  live columns = [
    data_table.column("rug", "Rug", sortable: false),
    data_table.column("tied", "Tied", sortable: false, width: 128),
    data_table.column("unpicked", "Unpicked", sortable: false, width: 128),
    data_table.column("net", "Net", sortable: false, width: 128),
  ]
  live table =
    data_table.table(rows_for(weaver), row => "{row.position}", @columns, is_paged: false)

  <data_table.Table table={@table} label="Knots of {weaver.name}, by rug">
    view cell(row, field) {
      <span class.in-all={row.position == weaver.rugs.size}>
        match field {
          "rug" => "{row.rug}"
          "tied" => "{row.tied.with_commas()}"
          "unpicked" => "{row.unpicked.with_commas()}"
          else => "{row.net.with_commas()}"
        }
      </span>
    }
  </data_table.Table>
}
