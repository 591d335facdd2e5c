import ./balance { no_load }

// The top turtle's mouth is 15 ahead of its middle, so it and the lettuce balance at 5.
fn play(places: [Int], distance: Int = 12) -> Round {
  turtles: List<Turtle> = [
    Turtle { size: 10, half_flat: 8, weight: 2 },
    Turtle { size: 12, half_flat: 10, weight: 3 },
    Turtle { size: 14, half_flat: 12, weight: 8 },
    Turtle { size: 16, half_flat: 14, weight: 13 },
  ]

  var round = Round(Level { turtles, distance, lettuce_weight: 1 })
  for x in places { round.drop(x) }
  round
}

test "a round goes on while the lettuce is out of reach" {
  round = play([-10])
  expect round.outcome == :building
  expect round.gap() == 6
  expect round.waiting().map(turtle => turtle.weight) == [8, 13]
  expect round.stars().count() == 0
}

test "a miss ends the round" {
  expect play([-11]).outcome is :missed(_)
  expect play([-11]).stars().count() == 0
}

test "a miss's collapse is of the tower on the turtle that it missed, without the lettuce" {
  // The first two turtles balance at -6, and the third one's flat reaches 12 each way.
  x = each(-19, 7)
  expect play([-10, x]).outcome is :missed(collapse)
    and collapse.stack.map(placed => (placed.turtle.weight, placed.x)) == [(2, 0), (3, -10), (8, x)]
    and collapse.joint == 2
    and collapse.extra == no_load
}

test "a tower that leans the wrong way has further to go than it began with" {
  expect play([10]).gap() == 18
}

test "a tower that uses every turtle and doesn't reach falls short" {
  round = play([0, 0, -14])
  expect round.outcome == :short
  expect round.gap() == 5
}

test "a careful tower holds the lettuce" {
  round = play([-5, -12, -20])
  expect round.outcome == :fed
  expect round.stars() == Stars { has_reached: true, has_held: true, has_spared: false }
  expect round.stars().count() == 2 and round.gap() == 0
}

test "a tower that just touches the lettuce reaches it, here with a turtle to spare" {
  // It leans (3 × 5 + 8 × 12) / 13, which is 8.5.
  expect play([-5, -12], distance: 8).stars().count() == 3
  expect play([-5, -12], distance: 9).outcome == :building
}

test "the lettuce brings a greedy tower down from its highest shaky joint" {
  both_shaky = play([-10, -18])
  expect both_shaky.outcome is :overloaded(collapse) and collapse.joint == 1
  expect both_shaky.stars() == Stars { has_reached: true, has_held: false, has_spared: true }

  second_shaky = play([-5, -15, -20])
  expect second_shaky.outcome is :overloaded(collapse) and collapse.joint == 2
  expect second_shaky.stars().count() == 1
}

test "the end of a flat is shaky if the lettuce would carry the balance point off it" {
  // The top turtle's mouth is 12 ahead of its middle, so it and the lettuce balance at 4.
  turtles: List<Turtle> = [
    Turtle { size: 8, half_flat: 8, weight: 2 },
    Turtle { size: 20, half_flat: 10, weight: 3 },
  ]

  round = Round(Level { turtles, distance: 12, lettuce_weight: 1 })
  footings = [-11, -10, -7, -6, 10, 11].map(x => round.footing(x))
  expect footings == [:off, :shaky, :shaky, :firm, :firm, :off]
}
