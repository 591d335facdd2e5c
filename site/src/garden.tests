import ./round { Round }

fn flawless_stars(lettuce: Lettuce) -> Int {
  var round = Round(lettuce.level())
  while round.outcome == :building {
    var x = -400
    while round.footing(x) != :firm { x += 1 }
    round.drop(x)
  }

  round.stars().count()
}

fn day(days_on: Int) -> Date {
  Date.parse("2027-01-01")?.plus_days(days_on) else panic("that isn't a date")
}

test "the first level is as worked out by hand" {
  level = lettuces[0].level()
  expect level.turtles.map(turtle => turtle.weight) == [4, 5, 9, 18, 36, 72, 144]
  expect level.turtles.map(turtle => turtle.half_flat) == [6, 11, 13, 15, 18, 20, 22]

  // Turtles at -11, -19, -27, -37 and -48 lean the tower 5522 / 144, and 80% of 38 is 30.
  expect level.distance == 30
}

test "each lettuce in the garden can be won with three stars, and hangs further than the last" {
  for i, lettuce in lettuces {
    expect flawless_stars(lettuce) == 3
    if i > 0 {
      expect lettuce.level().distance > lettuces[i - 1].level().distance
    }
  }
}

test "every day's salad for two years can be won with three stars" {
  for days_on in 0..730 { expect flawless_stars(daily(day(days_on))) == 3 }
}

test "a salad is the same all day, and different the next" {
  expect daily(day(7)).level() == daily(day(7)).level()
  expect daily(day(7)).level() != daily(day(8)).level()
}
