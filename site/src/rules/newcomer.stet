// Chooses a name and a place for a telescope that's being added.
import ./layout { Layout, placed_at }
import ./telescope { Id, Name, Telescope, most_telescopes }

const names: List<Name> = [
  "Ibex", "Snow Leopard", "Kiang", "Pika", "Yak", "Bharal", "Crane", "Marmot",
]

const search_step = 20

// Returns none if every id is taken.
pub fn propose(plan: Layout) -> Telescope? {
  claim (result is none) == every id in 0..most_telescopes {
    any scope in plan.telescopes { scope.id == id }
  }

  // It can't replace a telescope that's there, or be mistaken for one.
  claim if result is some(added) {
    every scope in plan.telescopes { scope.id != added.id and scope.name != added.name }
  }

  for id in 0..most_telescopes {
    if plan.find(id) is none {
      name = names.first_where(it => plan.telescopes.all(scope => scope.name != it))
        else panic("there are as many names as ids")
      return in_roomiest_place(Telescope { id: Id(id), name, x: 0, y: 0 }, plan)
    }
  }

  none
}

fn in_roomiest_place(scope: Telescope, plan: Layout) -> Telescope {
  claim result.id == scope.id and result.name == scope.name

  var best = scope
  for x in 0..plan.room.length by search_step {
    for y in 0..plan.room.width by search_step {
      candidate = placed_at(scope, x, y, plan.room)
      if elbow_room(candidate, plan) > elbow_room(best, plan) { best = candidate }
    }
  }

  best
}

// The distance from the pivot to the nearest wall or swept space.
fn elbow_room(scope: Telescope, plan: Layout) -> Int {
  var least: Int =
    min(min(scope.x, plan.room.length - scope.x), min(scope.y, plan.room.width - scope.y))
  for other in plan.telescopes {
    least = min(least, scope.pivot().distance_squared(other.pivot()).isqrt() - other.reach())
  }

  least
}
