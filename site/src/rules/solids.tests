fn ball(x: Centimeters, y: Centimeters, z: Centimeters, radius: Radius) -> Ball {
  Ball { center: Point { x, y, z }, radius }
}

// The step (20, 30, 60) is exactly 70 long.
test "balls meet when they touch, and not a centimeter sooner" {
  expect ball(0, 0, 0, 30).meets(ball(20, 30, 60, 40))
  expect not ball(0, 0, 0, 30).meets(ball(20, 30, 60, 39))
}

test "a ball meets one that's wholly inside it" { expect ball(0, 0, 0, 90).meets(ball(1, 0, 0, 5)) }

test "a ball has to reach a block's corner, and not just the planes of its sides" {
  block = Block { low: Point { x: 20, y: 30, z: 60 }, high: Point { x: 90, y: 90, z: 90 } }
  expect ball(0, 0, 0, 70).meets_block(block)
  expect not ball(0, 0, 0, 69).meets_block(block)
  expect ball(50, 50, 70, 1).meets_block(block)
}

// The centers are 129.992 cm apart.
test "balls meet in a sliver that holds no point of the grid" {
  (first, second) = (ball(0, 0, 0, 65), ball(129, 16, 1, 65))
  expect first.meets(second)
  for x in 62..=67 {
    for y in 4..=12 {
      for z in -4..=5 {
        expect not (first.holds(Point { x, y, z }) and second.holds(Point { x, y, z }))
      }
    }
  }
}
