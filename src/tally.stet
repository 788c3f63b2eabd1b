// The weavers' figures for a period.
import csv
import error
import time { Date }
import extra/text_order
import server/backend { Now, Request, ServerZone, Staff, User }
import server/http
import server/sheets
import ../share/period { Period, month_of, period_between }
import ./access
import ./account { name_of }
import ./figures { DayFigures }
import ./roles { Role }
import ./state { database, State }

pub data Line { title: Text, tied: Int, unpicked: Int, net: Int }

fn Line.new(title: Str, days: [DayFigures]) -> Line {
  (tied, unpicked) = (days.sum(day => day.figures.tied), days.sum(day => day.figures.unpicked))
  Line { title, tied, unpicked, net: tied - unpicked }
}

pub data WeaverTally {
  key id: Text,
  name: Text,
  email: Text = "",  // Only designers are sent this.
  rugs: List<Line>,
  in_all: Line,
}

pub data Tally {
  period: Period,
  today: Date,
  // If knots are being counted for a day after today. Only designers are sent it.
  later_day: Date?,
  weavers: List<WeaverTally>,
}

// A day that's left out is the first or the last of this month.
export query for_period(
  user: User,
  request: Request,
  now: Now,
  zone: ServerZone,
  first: Date? = none,
  last: Date? = none,
) -> Tally {
  today = zone.to_local(now).date
  period = period_between(first else month_of(today).first, last else month_of(today).last)
  later_day = database.read(request, db => access.later_day(db, user, today))
  Tally { period, today, later_day, weavers: in_order(user, request, period) }
}

pub data Days { first: Date, last: Date }

pub Days is http.Query

// The tally for a spreadsheet. This kind of writer lets no cell run as a formula.
pub fn download(staff: Staff, request: Request, days: Days) -> http.Response {
  period = period_between(days.first, days.last) catch _ {
    fail error.bad_request("the last day is before the first")
  }

  var sheet = csv.Writer.for_people(',', [:words, :words, :words])
  sheet.write_row(["Name", "Email address", "Rug", "Tied", "Unpicked", "Net"])
  for her in in_order(User.of_staff(staff), request, period) {
    for rug in her.rugs {
      sheet.write_row([her.name, her.email, rug.title, "{rug.tied}", "{rug.unpicked}", "{rug.net}"])
    }
  }

  sheets.download("tally-{period.first}-to-{period.last}.csv", sheet)
}

// Addresses aren't in the State, so they're added here.
fn in_order(user: User, request: Request, period: Period) -> List<WeaverTally> {
  var weavers = database.read(request, db => add_up(db, user, period))
  if access.is_designer(user) {
    for edit weaver in weavers {
      weaver.email = database.members().get(weaver.id)?.name else ""
    }
  }

  weavers.sorted_by(weaver => (text_order.sort_key(weaver.name), copy weaver.email))
}

pub fn add_up(db: State, user: User, period: Period) -> List<WeaverTally> {
  spec days = access.daily_figures(db, user, period)
  claim if user.role <= Role.weaver.rank() {
    every her in result { her.id == user.id }
  }

  claim every day in days {
    any her in result { her.id == day.weaver_id }
  }

  claim every her in result {
    her.in_all.is_sum_of(days.filter(day => day.weaver_id == her.id))
  }

  by_weaver = access.daily_figures(db, user, period).group_by(day => copy day.weaver_id)
  by_weaver.map((id, hers) => weaver_tally(db, user, id, hers))
}

fn weaver_tally(db: State, user: User, id: Str, days: [DayFigures]) -> WeaverTally {
  claim result.id == id and result.in_all.is_sum_of(days)

  var rugs = List<Line>(), others = List<DayFigures>()
  for rug_id, at_rug in days.group_by(day => copy day.rug_id) {
    if access.tallied_title(db, user, rug_id) is some(title) {
      rugs.push(Line(title, at_rug))
    } else {
      others.extend(at_rug)
    }
  }

  text_order.sort_by(edit rugs, line => line.title)
  if not others.is_empty() { rugs.push(Line("Other rugs", others)) }
  WeaverTally { id, name: name_of(db, id), rugs, in_all: Line("In all", days) }
}

spec fn Line.is_sum_of(self, days: [DayFigures]) -> Bool {
  @tied == days.sum(day => day.figures.tied)
    and @unpicked == days.sum(day => day.figures.unpicked)
    and @net == @tied - @unpicked
}
