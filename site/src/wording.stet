// Puts lengths and findings into words.
import ./rules/collisions { Obstacle }
import ./rules/layout { Layout }
import ./rules/rays { Direction }
import ./rules/ridge
import ./rules/roof
import ./rules/surroundings { Blocker }
import ./rules/telescope { Id, Telescope }

pub type Meters = Decimal(2)

pub fn meters(centimeters: Int) -> Text { "{Meters.units(centimeters)} m" }

pub fn name_of(id: Id, plan: Layout) -> Text {
  plan.find(id)?.name else panic("no telescope has this id")
}

// A sentence for each reason that a layout fails.
pub fn problems(plan: Layout) -> List<Text> {
  var sentences = List<Text>()
  for scope in plan.telescopes {
    for obstacle in plan.within_reach(scope) {
      // Two tubes that overlap flag each other, and once is enough to say so.
      if obstacle is :tube(id) and id < scope.id { continue }
      sentences.push(collision(scope, obstacle, plan))
    }

    if not plan.roof_clears(scope) {
      excess = 1 - roof.headroom(plan.room, scope)
      sentences.push("The roof strikes {scope.name}, which parks {meters(excess)} too high.")
    }
  }

  sentences
}

fn collision(scope: Telescope, obstacle: Obstacle, plan: Layout) -> Text {
  match obstacle {
    :tube(id) => "{scope.name} and {name_of(id, plan)} can swing into each other."
    :pier(id) => "{scope.name} can swing into the pier of {name_of(id, plan)}."
    :wall(side) => "{scope.name} can swing as far as the {side.name} wall."
    :floor => "{scope.name} can swing into the floor."
  }
}

pub fn verdict(plan: Layout) -> Text {
  if plan.telescopes.is_empty() { return "Nothing to check yet" }
  if plan.passes() {
    "Layout passes"
  } else {
    "Layout fails: {problems(plan).size.with_noun("problem")}"
  }
}

pub fn direction(aim: Direction) -> Text {
  "{ridge.point_names[ridge.nearest_point(aim.azimuth)]}, {aim.altitude.to_fixed(0)}° up"
}

pub fn sight(blocker: Blocker?, plan: Layout) -> Text {
  nearest = blocker else return "open sky"
  match nearest {
    :walls => "blocked by a wall"
    :roof => "blocked by the open roof"
    :neighbor(id) => "blocked by {name_of(id, plan)}"
    :mountains => "blocked by the mountains"
  }
}
