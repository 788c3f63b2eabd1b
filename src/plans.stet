// Adding a rug from what its designer has typed.
import calls
import unicode
import server/backend { Tx, User }
import server/private_rows { Private }
import ../share/design { Design, letters_in }
import ../share/pattern_text
import ../share/yarns { Yarns, usual_yarns }
import ./access
import ./rug { Rug, Title }
import ./state { State }

// What the editor's form holds.
pub data Plan { title: Title, pattern: Text, yarns: Yarns }

// The new rug's screen waits for this, so a weaver is turned away before she types anything.
export query starting_yarns(user: User) -> Yarns {
  access.check_designer(user)
  usual_yarns
}

export mutation add(user: User, edit db: State, edit tx: Tx, plan: Plan) -> Text {
  access.check_designer(user)
  (id, design) = (tx.new_id(), design_from(plan))
  db.rugs.insert(id, Rug(plan.title, user.id, design.width(), design.length()))
  db.designs.insert(id, Private(id, design))
  id
}

fn design_from(plan: Plan) -> Design {
  rows = pattern_text.parse(plan.pattern) catch mistake {
    fail calls.invalid(mistake.message, field: "pattern")
  }

  design = Design { rows, yarns: plan.yarns }
  check_names_differ(design)
  design
}

// A weaver who hears "five red, then three red" couldn't tell which yarn to use.
fn check_names_differ(design: Design) {
  var taken = Set<Text>()
  for letter in letters_in(design.rows) {
    name = design.yarn(letter).name
    if taken.has(unicode.name_key(name)) {
      fail calls.invalid("Two colors are called “{name}”. Give each its own name.")
    }

    taken.add(unicode.name_key(name))
  }
}
