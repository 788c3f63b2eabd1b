// What a designer sees of the workshop's rugs.
import fields
import extra/text_order
import server/backend { User }
import ../share/design { Design, letters_in }
import ../share/picture { Picture }
import ../share/progress { Progress, count_knots, knots_in }
import ../share/runs { Side, Span, part }
import ../share/yarns { Letter }
import ./access
import ./account
import ./credit { credit_of, credits_at, marked_knots }
import ./looms { Seating, seating_of }
import ./roles { Role }
import ./rug { Rug, Stage }
import ./state { State }

pub data RugCard {
  key id: Text,
  title: Text,
  designer: Text,
  stage: Stage,
  woven: Size,
  length: Size,
  thumbnail: Picture,
}

// The rugs that are being woven come first, and the finished ones last.
export query list(user: User, db: State) -> List<RugCard> {
  cards = access.workshop_rugs(db, user).map(((id, rug)) => RugCard {
    id,
    title: rug.title,
    designer: account.name_of(db, rug.designer_id),
    stage: rug.stage(),
    woven: rug.place.woven,
    length: rug.length,
    thumbnail: Picture(access.whole_design(db, user, id)).thumbnail(),
  })

  cards.sorted_by(card => Int(card.stage))
}

pub data YarnCount { letter: Letter, name: Text, needed: Int, tied: Int, total: Int }

pub YarnCount is fields.Fields

pub data Seat { key side: Side, weaver: Text, part: Span }

// There's no weaver for the knots that were tied before the tally.
pub data Credit { weaver_id: Text?, name: Text, knots: Int }

pub Credit is fields.Fields

pub data RugDetail {
  id: Text,
  title: Text,
  designer: Text,
  stage: Stage,
  picture: Picture,
  progress: Progress,
  yarns: List<YarnCount>,
  credits: List<Credit>,
  seats: List<Seat>,
  seating: Seating,
  may_change: Bool,
}

export query detail(user: User, db: State, id: Text) -> RugDetail {
  claim if db.is_valid() {
    succeeds == (user.role >= Role.designer.rank() and db.rugs.has(id))
  }

  claim if succeeds {
    db.rugs.row(id)?.place is some(place)
      and result.progress
        == Progress { woven: place.woven, split: place.split, finished: place.finished }
      and db.design(id) is some(saved)
      and result.picture.rows == saved.rows
      and are_counts_of(result.yarns, saved, result.progress)
  }

  claim if succeeds {
    db.rugs.row(id) is some(shown) and are_credits_of(result.credits, db, id, shown)
  }

  (rug, design) = (access.rug_to_view(db, user, id), access.whole_design(db, user, id))
  RugDetail {
    id,
    title: rug.title,
    designer: account.name_of(db, rug.designer_id),
    stage: rug.stage(),
    picture: Picture(design),
    progress: rug.progress(),
    yarns: count_yarns(design, rug.progress()),
    credits: list_credits(db, id, rug),
    seats: seats_at(db, rug),
    seating: seating_of(rug),
    may_change: access.may_change(user, rug),
  }
}

fn seats_at(db: State, rug: Rug) -> List<Seat> {
  loom = rug.loom else return []
  Side.all.map(side => Seat {
    side,
    weaver: account.name_of(db, loom.weaver_id(side)),
    part: part(side, rug.place.split, rug.width),
  })
}

fn list_credits(db: State, id: Str, rug: Rug) -> List<Credit> {
  claim are_credits_of(result, db, id, rug)

  credits = credits_at(db, id, rug.width, rug.place).map((weaver_id, knots) => Credit {
    weaver_id,
    name: if weaver_id is some(her_id) { account.name_of(db, her_id) } else { "Before the tally" },
    knots,
  })

  credits.sorted_by(it => (it.weaver_id is none, text_order.sort_key(it.name)))
}

// Each has her own count, and together they're the knots of the finished rows and a marked part.
spec fn are_credits_of(credits: [Credit], db: State, id: Str, rug: Rug) -> Bool {
  credits.sum(it => it.knots) == rug.place.woven * rug.width + marked_knots(rug.width, rug.place)
    and (every it in credits {
      it.knots == credit_of(it.weaver_id, db, id, rug.width, rug.place, 0)
    })
    and every who: Text? {
      credit_of(who, db, id, rug.width, rug.place, 0) == 0
        or any it in credits { it.weaver_id == who }
    }
}

fn count_yarns(design: Design, progress: Progress) -> List<YarnCount> {
  claim are_counts_of(result, design, progress)

  // Nobody buys yarn for a finished rug, or more than the whole rug takes.
  claim every yarn in result { 0 <= yarn.needed <= yarn.total }
  claim if progress.woven == design.rows.size {
    every yarn in result { yarn.needed == 0 }
  }

  // Nor does anyone run out of a color that a later row needs.
  claim every row in progress.woven + 1..design.rows.size {
    every knot in design.rows[row].bytes {
      any yarn in result { yarn.letter == knot and yarn.needed > 0 }
    }
  }

  letters_in(design.rows).map(letter => {
    (total, needed) = (count_knots(design.rows, letter), progress.knots_needed(design.rows, letter))
    YarnCount { letter, name: design.yarn(letter).name, needed, tied: total - needed, total }
  })
}

// Each of the pattern's colors is listed once, and needs all of its knots but those that are tied.
spec fn are_counts_of(counts: [YarnCount], design: Design, progress: Progress) -> Bool {
  counts.map(yarn => yarn.letter) == letters_in(design.rows) and every yarn in counts {
    yarn.name == design.yarn(yarn.letter).name
      and yarn.total == knots_in(design.rows, yarn.letter)
      and yarn.tied == progress.knots_tied(design.rows, yarn.letter)
      and yarn.needed == yarn.total - yarn.tied
  }
}
