// The weavers' figures for a period.
import csv
import error
import time { Date }
import extra/text_order
import server/backend { Now, Request, ServerZone, Staff, User }
import server/http
import server/sheets
import ../share/period { Period, month_of, period_between }
import ./access
import ./account { name_of }
import ./figures { Figures }
import ./state { database, State }

pub data Line { title: Text, tied: Int, unpicked: Int, net: Int }

fn Line.new(title: Str, figures: Figures) -> Line {
  Line {
    title,
    tied: figures.tied,
    unpicked: figures.unpicked,
    net: figures.tied - figures.unpicked,
  }
}

pub data WeaverTally {
  key id: Text,
  name: Text,
  email: Text = "",  // Only designers are sent this.
  rugs: List<Line>,
  in_all: Line,
}

pub data Tally { period: Period, today: Date, weavers: List<WeaverTally> }

// A day that's left out is the first or the last of this month.
export query for_period(
  user: User,
  request: Request,
  now: Now,
  zone: ServerZone,
  first: Date? = none,
  last: Date? = none,
) -> Tally {
  today = zone.to_local(now).date
  period = period_between(first else month_of(today).first, last else month_of(today).last)
  Tally { period, today, weavers: in_order(user, request, period) }
}

pub data Days { first: Date, last: Date }

pub Days is http.Query

// The tally for a spreadsheet. This kind of writer lets no cell run as a formula.
pub fn download(staff: Staff, request: Request, days: Days) -> http.Response {
  period = period_between(days.first, days.last) catch _ {
    fail error.bad_request("the last day is before the first")
  }

  var sheet = csv.Writer.for_people(',', [:words, :words, :words])
  sheet.write_row(["Name", "Email address", "Rug", "Tied", "Unpicked", "Net"])
  for her in in_order(User.of_staff(staff), request, period) {
    for rug in her.rugs {
      sheet.write_row([her.name, her.email, rug.title, "{rug.tied}", "{rug.unpicked}", "{rug.net}"])
    }
  }

  sheets.download("tally-{period.first}-to-{period.last}.csv", sheet)
}

// Addresses aren't in the State, so they're added here.
fn in_order(user: User, request: Request, period: Period) -> List<WeaverTally> {
  var weavers = database.read(request, db => add_up(db, user, period))
  if access.is_designer(user) {
    for edit weaver in weavers {
      weaver.email = database.members().get(weaver.id)?.name else ""
    }
  }

  weavers.sorted_by(weaver => (text_order.sort_key(weaver.name), copy weaver.email))
}

pub fn add_up(db: State, user: User, period: Period) -> List<WeaverTally> {
  var by_weaver = Map<Text, Map<Text, Figures>>()
  for ((_, weaver_id, rug_id), figures) in access.daily_figures(db, user, period) {
    edit by_rug = by_weaver.get_or_insert(weaver_id, Map())
    by_rug[rug_id] = (by_rug.get(rug_id) else Figures {}).plus(figures)
  }

  by_weaver.map((id, by_rug) => weaver_tally(db, user, id, by_rug))
}

fn weaver_tally(db: State, user: User, id: Str, by_rug: Map<Text, Figures>) -> WeaverTally {
  var rugs = List<Line>(), in_all = Figures {}
  var others: Figures? = none
  for rug_id, figures in by_rug {
    in_all = in_all.plus(figures)
    if access.tallied_title(db, user, rug_id) is some(title) {
      rugs.push(Line(title, figures))
    } else {
      others = (others else Figures {}).plus(figures)
    }
  }

  text_order.sort_by(edit rugs, line => line.title)
  if others is some(figures) { rugs.push(Line("Other rugs", figures)) }
  WeaverTally { id, name: name_of(db, id), rugs, in_all: Line("In all", in_all) }
}
