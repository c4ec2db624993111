// Puts lengths and findings into words.
import ./rules/building { Building }
import ./rules/collisions { Hazard }
import ./rules/faults { Fault }
import ./rules/layout { LowestAltitude, Layout, placed_at }
import ./rules/rays { Direction }
import ./rules/ridge
import ./rules/roof
import ./rules/surroundings { Blocker }
import ./rules/telescope { Id, Telescope }

pub type Meters = Decimal(2)

pub fn meters(centimeters: Int) -> Text {
  // It has no space where a line could break.
  claim not result.has(' ')

  "{Meters.units(centimeters)}\u{a0}m"
}

// A length for a screen reader's label, which has no lines to break.
pub fn spoken_meters(centimeters: Int) -> Text { "{Meters.units(centimeters)} m" }

// What to call a telescope, wherever its letter isn't already shown.
pub fn label(scope: Telescope, plan: Layout) -> Text {
  is_shared = plan.telescopes.any(other => other.id != scope.id and other.name == scope.name)
  if is_shared { "{scope.name} ({scope.letter()})" } else { scope.name }
}

fn label_of(id: Id, plan: Layout) -> Text {
  label(plan.find(id) else panic("no telescope has this id"), plan)
}

// Namesakes are never called the same, and any other telescope is called just what was typed.
pub proof fn namesakes_are_told_apart(plan: Layout, scope: Telescope) {
  require plan.telescopes.has(scope)

  spec called = label(scope, plan)
  claim every other in plan.telescopes {
    if other.id != scope.id and other.name == scope.name {
      called == "{scope.name} ({scope.letter()})" and called != label(other, plan)
    }
  }

  claim called == scope.name
    or any other in plan.telescopes { other.id != scope.id and other.name == scope.name }
}

// A sentence for each reason that a layout fails.
pub fn problems(plan: Layout) -> List<Text> {
  claim result.is_empty() == plan.is_safe()
  claim result.size == faults.find(plan).size
  claim every index, fault in faults.find(plan) { result[index] == problem(fault, plan) }

  faults.find(plan).map(fault => problem(fault, plan))
}

fn problem(fault: Fault, plan: Layout) -> Text {
  match fault {
    :collision(scope, hazard) => collision(scope, hazard, plan)
    :piers_meet(scope, id) =>
      "The piers of {label(scope, plan)} and {label_of(id, plan)} touch or overlap."
    :roof_strike(scope) => {
      excess = 1 - roof.headroom(plan.room, scope)
      "The roof strikes {label(scope, plan)}, which parks {meters(excess)} too high."
    }
    :low_pier(scope) =>
      "The pier of {label(scope, plan)} is {meters(-scope.concrete())} too low for its mount."
  }
}

fn collision(scope: Telescope, hazard: Hazard, plan: Layout) -> Text {
  match hazard {
    :tube(id) => "{label(scope, plan)} and {label_of(id, plan)} can swing into each other."
    :pier(id) => "{label(scope, plan)} can swing into the pier of {label_of(id, plan)}."
    :wall(side) => "{label(scope, plan)} can swing as far as the {side.name} wall."
    :floor => "{label(scope, plan)} can swing into the floor."
  }
}

pub fn verdict(plan: Layout) -> Text {
  claim (result == "Layout passes") == (plan.telescopes.size > 0 and plan.is_safe())
  claim result.starts_with("Layout fails") == not plan.is_safe()
  claim plan.is_safe() or result == "Layout fails: {faults.find(plan).size.with_noun("problem")}"

  if plan.telescopes.is_empty() { return "Nothing to check yet" }
  if plan.passes() {
    "Layout passes"
  } else {
    "Layout fails: {problems(plan).size.with_noun("problem")}"
  }
}

// What's said of the tubes, if there are some and none can strike anything.
pub fn swing_assurance(plan: Layout) -> Text? {
  claim (result is none)
    == (plan.telescopes.is_empty() or any scope in plan.telescopes {
      any hazard: Hazard { plan.can_strike(scope, hazard) }
    })

  // It names each kind of thing that was checked, so that it isn't taken for a wider promise.
  claim if result is some(sentence) {
    every hazard: Hazard {
      match hazard {
        :tube(_) | :pier(_) => sentence.contains("its neighbors")
        :wall(_) => sentence.contains("the walls")
        :floor => sentence.contains("the floor")
      }
    }
  }

  if plan.telescopes.is_empty() or plan.telescopes.any(scope => not plan.swings_clear(scope)) {
    return none
  }

  "Every tube swings clear of its neighbors, the walls and the floor."
}

// What's said of the roof, if there are some telescopes and it clears them all.
pub fn roof_assurance(plan: Layout) -> Text? {
  claim (result is none)
    == (plan.telescopes.is_empty() or any scope in plan.telescopes { plan.is_in_roofs_way(scope) })

  // The figure is the least headroom, and is given as that. The roof may pass nearer at the side.
  claim if result is some(sentence) {
    plan.least_headroom() is some(least)
      and sentence.ends_with(" {meters(least)} or more of headroom.")
  }

  headroom = try plan.least_headroom()
  if plan.first_struck() is not none { return none }
  "The roof clears every parked telescope, with {meters(headroom)} or more of headroom."
}

// What's said of the one strike that isn't checked, if there are some telescopes.
pub fn own_pier_caveat(plan: Layout) -> Text? {
  if plan.telescopes.is_empty() { return none }
  "No tube or counterweight is checked against its own pier."
}

// What's said once the closing roof has stopped.
pub fn trial_outcome(plan: Layout) -> Text {
  claim (result == "The roof is shut, and touched nothing.")
    == every scope in plan.telescopes { not plan.is_in_roofs_way(scope) }

  scope = plan.first_struck() else return "The roof is shut, and touched nothing."
  travel = plan.room.travel()
  rolled = travel - plan.roof_stops_at()
  "The roof strikes {label(scope, plan)} after {meters(rolled)} of its {meters(travel)}."
}

// The warning to give if a room's walls push any of a layout's piers.
pub fn pushed_piers(plan: Layout, room: Building) -> Text? {
  claim (result is none)
    == every scope in plan.telescopes { placed_at(scope, scope.x, scope.y, room) == scope }

  pushed = plan.telescopes.filter(scope => placed_at(scope, scope.x, scope.y, room) != scope)
  first = try pushed.first()
  moves = ["{label(first, plan)} moved {push(first, room)}"]
    + pushed[1..].map(scope => "{label(scope, plan)} {push(scope, room)}")
  "{in_series(moves)}. Undo puts {if pushed.size == 1 { "it" } else { "them" }} back."
}

// Positions are measured from the southwest corner, so only the other two walls can push.
fn push(scope: Telescope, room: Building) -> Text {
  placed = placed_at(scope, scope.x, scope.y, room)
  var ways = List<Text>()
  if placed.x < scope.x { ways.push("{meters(scope.x - placed.x)} west") }
  if placed.y < scope.y { ways.push("{meters(scope.y - placed.y)} south") }
  in_series(ways)
}

fn in_series(items: [Text]) -> Text {
  if items.size <= 2 { return items.join(" and ") }
  "{items[..items.size - 1].join(", ")} and {items[items.size - 1]}"
}

// Which sky a share is of, as in "above 30°". A share of the whole sky needs no such words.
pub fn which_sky(lowest_altitude: LowestAltitude) -> Text? {
  if lowest_altitude == 0 { none } else { "above {lowest_altitude}°" }
}

pub fn direction(aim: Direction) -> Text {
  "{ridge.point_names[ridge.nearest_point(aim.azimuth)]}, {aim.altitude.to_fixed(0)}° up"
}

pub fn sight(blocker: Blocker?, plan: Layout) -> Text {
  nearest = blocker else return "open sky"
  match nearest {
    :walls => "blocked by a wall"
    :roof => "blocked by the open roof"
    :neighbor(id) => "blocked by {label_of(id, plan)}"
    :mountains => "blocked by the mountains"
  }
}

// The lowest useful altitude never changes the verdict, a problem or a headroom, since any two
// layouts with the same room and telescopes agree on those.
pub proof fn the_checks_ignore_the_altitude(plan: Layout, other: Layout) {
  require identical(other.room, plan.room) and identical(other.telescopes, plan.telescopes)
  claim verdict(other) == verdict(plan)
  claim problems(other) == problems(plan)
  claim other.least_headroom() == plan.least_headroom()
  claim every scope: Telescope {
    roof.headroom(other.room, scope) == roof.headroom(plan.room, scope)
  }
}
