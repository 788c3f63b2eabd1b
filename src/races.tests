// Both weavers and the designer act at the same moment.
import tasks
import server/scenarios
import ./main { play }
import ./model { Model, Person, Step, open_loom }

const orders = [[0, 1, 2], [0, 2, 1], [1, 0, 2], [1, 2, 0], [2, 0, 1], [2, 1, 0]]

fn each_press(who: Person) -> Step { each(:finish(who), :take_back(who), :unpick(who, 1)) }

// One row is woven, and `lead_in` comes next.
fn race(lead_in: Step, racing: [Step]) {
  play(() => {
    var loom = open_loom(), model = Model {}
    for step in [:finish(:ana), :finish(:bea), lead_in] {
      loom.take_step(edit model, step)
      loom.refresh_screens(edit model)
    }

    were_accepted = simulate(only: [], () => tasks.map_index(3, i => loom.send(racing[i], model)))
    sight = loom.sight()
    expect orders.any(order => {
      var in_turn = copy model
      order.all(i => in_turn.apply(racing[i]) == were_accepted[i]) and in_turn.sight() == sight
    })
  })
}

test "three calls at once are answered as if they had come one at a time" with scenarios {
  set_time_limit(5m)
  lead_in: Step = each(:finish(:ana), :take_back(:ana), :set_paused(true))
  racing: List<Step> = [
    each_press(:ana),
    each_press(:bea),
    each(
      :assign(:bea, :ana, 0),
      :set_paused(lead_in is not :set_paused(_)),
      :reverse_row(1),
      :reverse_row(2),
    ),
  ]

  race(lead_in, racing)
}

test "so are a withdrawal and whatever might end it" with scenarios {
  set_time_limit(5m)
  racing: List<Step> = [
    :withdraw(:ana),
    each(:finish(:bea), :unpick(:bea, 0), :withdraw(:ana)),
    each(:assign(:ana, :cy, 1), :set_paused(true), :reverse_row(1)),
  ]

  race(:unpick(:ana, 1), racing)
}
