import ./turtle { Turtle }

fn at(x: Int, weight: Int = 1, half_flat: Int = 4) -> Placed {
  Placed { turtle: Turtle { size: 10, half_flat, weight }, x }
}

test "a lone turtle stands" { expect highest_failure([at(99)], no_load) is none }

test "the very ends of a flat hold, and one step further doesn't" {
  expect highest_failure([at(4), at(0)], no_load) is none
  expect highest_failure([at(-4), at(0)], no_load) is none
  expect highest_failure([at(5), at(0)], no_load) == 1
  expect highest_failure([at(-5), at(0)], no_load) == 1
}

test "a heavy turtle holds a light one out past the flat below them both" {
  // These two balance at (8 + 3 × 4) / 4 = 5.
  expect highest_failure([at(8), at(4, weight: 3), at(1)], no_load) is none
  expect highest_failure([at(8), at(4, weight: 3), at(0)], no_load) == 2
}

test "a balance point isn't rounded onto the flat" {
  // These two balance at 4.01.
  expect highest_failure([at(5), at(4, weight: 99), at(0)], no_load) == 2
}

test "of several joints that fail, the highest is where the collapse starts" {
  expect highest_failure([at(0), at(0), at(20), at(60)], no_load) == 2
}

test "extra weight on top can break a joint in the middle and spare the rest" {
  stack = [at(0), at(0), at(-4), at(0)]
  expect highest_failure(stack, no_load) is none
  expect highest_failure(stack, Load { weight: 1, moment: 3 }) == 2
}
