const ibex = Telescope { id: 2, name: "Ibex", x: 300, y: 200, tube_length: 120, tube_width: 50 }

expect ibex.letter() == "C"

test "the reach is half the tube's diagonal, rounded up" {
  expect ibex.reach() == 65
  expect Telescope { ..ibex, tube_width: 51 }.reach() == 66
}

test "the parked box follows the way that the tube lies" {
  expect ibex.parked().low == Point { x: 275, y: 140, z: 0 }
  expect ibex.parked().high == Point { x: 325, y: 260, z: 165 }
  expect Telescope { ..ibex, parking: :east }.parked().high == Point { x: 360, y: 225, z: 165 }
  expect Telescope { ..ibex, parking: :upright }.parked().high == Point { x: 325, y: 225, z: 200 }
}

test "the parked box rounds a half centimeter up, and is no narrower than the pier" {
  thin = Telescope { ..ibex, tube_length: 121, tube_width: 11 }
  expect thin.parked().low == Point { x: 285, y: 139, z: 0 }
  expect thin.parked().high == Point { x: 315, y: 261, z: 146 }
}

test "a dew shield parks where the front points, and a camera the other way" {
  (parking, low, high) = each(
    (Parking.north, (275, 130), (325, 290, 165)),
    (:south, (275, 110), (325, 270, 165)),
    (:east, (230, 175), (390, 225, 165)),
    (:west, (210, 175), (370, 225, 165)),
    (:upright, (275, 175), (325, 225, 230)),
  )

  box = Telescope { ..ibex, dew_shield: 30, camera: 10, parking }.parked()
  expect (Int(box.low.x), Int(box.low.y)) == low
  expect (Int(box.high.x), Int(box.high.y), Int(box.high.z)) == high
}

test "a German mount's box goes from its counterweight to its tube's far side" {
  german = Telescope { ..ibex, mount: :german, saddle: 25, counterweight: 60, camera: 10 }
  expect german.parked().low == Point { x: 240, y: 130, z: 0 }
  expect german.parked().high == Point { x: 375, y: 260, z: 165 }
  turned = Telescope { ..german, tube_side: :west, parking: :upright }
  expect turned.parked().low == Point { x: 225, y: 175, z: 0 }
  expect turned.parked().high == Point { x: 360, y: 225, z: 200 }
}

test "a fork takes no account of a German mount's entries" (scope: Telescope) {
  fork = scope.put_on(:fork)
  plain = Telescope { ..fork, saddle: 20, counterweight: 50, tube_side: :east }
  expect fork.reach() == plain.reach() and fork.parked() == plain.parked()
}
