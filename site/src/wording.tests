import ./rules/building { Building }
import ./rules/ridge { Ridge }
import ./rules/telescope { Name }

test "each kind of problem is told once" {
  plan = Layout(Building {}, Ridge.level(0), [
    Telescope { id: 5, name: "Ibex", x: 50, y: 270, pier_height: 60 },
    Telescope { id: 1, name: "Yak", x: 120, y: 270, pier_height: 230 },
    Telescope { id: 0, name: "Pika", x: 220, y: 270, pier_height: 200 },
  ])

  expect problems(plan) == [
    "Ibex can swing into the pier of Yak.",
    "Ibex can swing as far as the west wall.",
    "Ibex can swing into the floor.",
    "The roof strikes Yak, which parks 0.06\u{a0}m too high.",
    "Pika and Yak can swing into each other.",
  ]
  expect verdict(plan) == "Layout fails: 5 problems"
}

test "a layout has problems exactly when it fails" (room: Building, telescopes: List<Telescope>) {
  plan = Layout(room, Ridge.level(0), telescopes)
  expect problems(plan).is_empty() == plan.passes()
}

test "no fault is counted twice" (room: Building, telescopes: List<Telescope>) {
  found = faults.find(Layout(room, Ridge.level(0), telescopes))
  expect Set.of(found).size == found.size
}

// The tube parks 5 cm above the walls, and ends 5 cm from where the back gable comes to rest.
test "the roof isn't said to miss a tube by more than it does" {
  scope = Telescope {
    id: 0,
    name: "Ibex",
    x: 695,
    y: 270,
    pier_height: 180,
    tube_length: 200,
    tube_width: 50,
    parking: :east,
  }

  expect Layout(Building {}, Ridge.level(0), [Telescope { ..scope, x: 700 }]).first_struck()
    is not none
  expect roof_assurance(Layout(Building {}, Ridge.level(0), [scope]))
    == "The roof clears every parked telescope, with 0.35\u{a0}m or more of headroom."
}

// A name that differs only in its case isn't shared.
const few_names: List<Name> = ["Yak", "yak", "Crane"]

test "every sentence reads as if a shared name had been typed with its letter" (
  room: Building,
  telescopes: List<Telescope>,
) {
  named = telescopes.map(scope => Telescope { ..scope, name: few_names[scope.x % 3] })
  plan = Layout(room, Ridge.level(0), named)
  var lettered = copy plan
  for scope in plan.telescopes {
    if plan.telescopes.count(other => other.name == scope.name) > 1 {
      lettered.put(Telescope { ..scope, name: Name("{scope.name} ({scope.letter()})") })
    }
  }

  expect problems(plan) == problems(lettered) and trial_outcome(plan) == trial_outcome(lettered)
  for scope in lettered.telescopes {
    expect sight(:neighbor(scope.id), plan) == "blocked by {scope.name}"
  }
}

test "piers that are pushed are listed in one sentence, each with every way that it went" {
  plan = Layout(Building {}, Ridge.level(0), [
    Telescope { id: 0, name: "Ibex", x: 400, y: 100 },
    Telescope { id: 1, name: "Yak", x: 285, y: 185 },
    Telescope { id: 2, name: "Kiang", x: 100, y: 400 },
    Telescope { id: 3, name: "Pika", x: 600, y: 200 },
  ])

  expect pushed_piers(plan, Building { length: 300, width: 200 })?.replace("\u{a0}", " ")
    == "Ibex moved 1.15 m west, Kiang 2.15 m south and Pika 3.15 m west and 0.15 m south. "
      + "Undo puts them back."
}
