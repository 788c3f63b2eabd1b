// What a designer sees of the workshop's rugs.
import server/backend { User }
import ../share/picture { Picture }
import ./access
import ./account
import ./rug { Rug, Stage }
import ./state { State }

pub data RugCard {
  key id: Text,
  title: Text,
  designer: Text,
  stage: Stage,
  woven: Size,
  length: Size,
  thumbnail: Picture,
}

// The rugs that are being woven come first, and the finished ones last.
export query list(user: User, db: State) -> List<RugCard> {
  cards = access.workshop_rugs(db, user).map(((id, rug)) => RugCard {
    id,
    title: rug.title,
    designer: account.name_of(db, rug.designer_id),
    stage: rug.stage(),
    woven: rug.place.woven,
    length: rug.length,
    thumbnail: Picture(access.whole_design(db, user, id)).thumbnail(),
  })

  cards.sorted_by(card => Int(card.stage))
}
