import ./rules/building { Building }
import ./rules/ridge { Ridge }

test "each kind of problem is told once" {
  plan = Layout(Building {}, Ridge.level(0), [
    Telescope { id: 5, name: "Ibex", x: 50, y: 270, pier_height: 60 },
    Telescope { id: 1, name: "Yak", x: 120, y: 270, pier_height: 230 },
    Telescope { id: 0, name: "Pika", x: 220, y: 270, pier_height: 200 },
  ])

  expect problems(plan) == [
    "Ibex can swing into the pier of Yak.",
    "Ibex can swing as far as the west wall.",
    "Ibex can swing into the floor.",
    "The roof strikes Yak, which parks 0.06 m too high.",
    "Pika and Yak can swing into each other.",
  ]
  expect verdict(plan) == "Layout fails: 5 problems"
}

test "a layout has problems exactly when it fails" (room: Building, telescopes: List<Telescope>) {
  plan = Layout(room, Ridge.level(0), telescopes)
  expect problems(plan).is_empty() == plan.passes()
}

test "no fault is counted twice" (room: Building, telescopes: List<Telescope>) {
  found = faults.find(Layout(room, Ridge.level(0), telescopes))
  expect Set.of(found).size == found.size
}
