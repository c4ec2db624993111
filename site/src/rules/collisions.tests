import ./telescope { PierHeight, Position }

const room = Building { length: 800, width: 500 }

// Each of these reaches exactly 65 cm.
fn scope_at(id: Id, x: Position, y: Position, pier_height: PierHeight = 140) -> Telescope {
  Telescope { id, name: "Test", x, y, pier_height, tube_length: 120, tube_width: 50 }
}

fn struck_by_first(telescopes: [Telescope]) -> List<Hazard> {
  within_reach(telescopes[0], telescopes, room)
}

test "swept spaces are flagged as soon as they touch" {
  expect struck_by_first([scope_at(0, 200, 200), scope_at(5, 330, 200)]) == [:tube(5)]
  expect struck_by_first([scope_at(0, 200, 200), scope_at(5, 331, 200)]) == []
}

test "tubes that overlap on the plan can pass at different heights" {
  expect struck_by_first([scope_at(0, 200, 200), scope_at(1, 320, 200, pier_height: 190)])
    == [:tube(1)]
  expect struck_by_first([scope_at(0, 200, 200), scope_at(1, 320, 200, pier_height: 191)]) == []
}

test "a low tube can strike a tall neighbor's pier" {
  (low, tall) = (scope_at(0, 200, 200), scope_at(1, 280, 200, pier_height: 300))
  expect struck_by_first([low, tall]) == [:pier(1)]
  expect struck_by_first([tall, low]) == []
}

test "two telescopes on the same spot are flagged" {
  expect struck_by_first([scope_at(0, 200, 200), scope_at(1, 200, 200)]) == [:tube(1), :pier(1)]
}

test "each wall and the floor is flagged by name" {
  expect struck_by_first([scope_at(0, 66, 66, pier_height: 66)]) == []
  expect struck_by_first([scope_at(0, 65, 435)]) == [:wall(:north), :wall(:west)]
  expect struck_by_first([scope_at(0, 735, 65)]) == [:wall(:east), :wall(:south)]
  expect struck_by_first([scope_at(0, 200, 200, pier_height: 65)]) == [:floor]
}
