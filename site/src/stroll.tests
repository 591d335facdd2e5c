import ./garden

const ambler = Turtle { size: 10, half_flat: 8, weight: 2 }

test "a turtle walks to the edge, turns, and walks back" {
  // At 20 cm a second, it takes 1.79 seconds to get from -26 to 9.8.
  stroll = Stroll(ambler, 1.0)
  expect stroll.step_at(0.0) == Step { x: -26.0 }
  expect stroll.step_at(1.0).x.is_near(-6.0, 0.001)
  expect stroll.step_at(1.94).x.is_near(9.8, 0.001)
  expect stroll.step_at(1.94).facing.is_near(0.0, 0.001)
  expect stroll.step_at(3.09).x.is_near(-10.2, 0.001)
  expect stroll.step_at(3.09).facing == -1.0
}

test "a turtle's speed goes by its breed and the pace, and a snapper's comes in lurches" {
  (breed, speed) = each((Breed.box, 10.0), (:pancake, 12.0), (:dome, 8.0), (:snapper, 8.5))
  stroll = Stroll(Turtle { ..ambler, breed }, 0.5)

  // A whole lurch takes as long as a steady walk would, but its first quarter goes further.
  lurch = 1.0 / 1.1
  expect (stroll.step_at(lurch).x - stroll.from).is_near(speed * lurch, 0.001)
  ahead = stroll.step_at(lurch / 4.0).x - stroll.from - speed * lurch / 4.0
  expect ahead.is_near(if breed == :snapper { 0.861 } else { 0.0 }, 0.001)
}

test "no turtle jumps, or steps off the world, and each brings its flat well under the line" {
  for lettuce in garden.lettuces {
    for walker in lettuce.level().turtles[1..] {
      stroll = Stroll(walker, lettuce.pace)
      expect stroll.to + F64(walker.half_flat) > 10.0

      var last = stroll.from
      for frame in 0..900 {
        x = stroll.step_at(F64(frame) / 60.0).x
        expect (x - last).abs() < 1.2 and x < edge_of_the_world
        last = x
      }
    }
  }
}
