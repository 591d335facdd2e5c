fn at(x: Int, weight: Int, half_flat: Int) -> Placed {
  Placed { turtle: Turtle { size: 20, half_flat, weight }, x }
}

fn lone_tower() -> Tower { Tower(Turtle { size: 10, half_flat: 8, weight: 2 }) }

test "each turtle that's set further inland leans the tower further out" {
  var tower = lone_tower()
  expect tower.lean() == 0
  expect tower.set_on(at(-10, 3, 10)) is none
  expect tower.lean() == 6  // 3 × 10 / 5
  expect tower.set_on(at(-18, 8, 12)) is none
  expect tower.lean() == 13  // (30 + 8 × 18) / 13 is 13.4.
}

test "a lean the wrong way is rounded down too" {
  var tower = lone_tower()
  expect tower.set_on(at(1, 3, 10)) is none
  expect tower.lean() == -1
}

test "a miss breaks the newest joint, and leaves the tower as it was" {
  var tower = lone_tower()
  expect tower.set_on(at(-10, 3, 10)) is none
  expect tower.set_on(at(-19, 8, 12))?.joint == 2
  expect tower.stack.map(placed => placed.x) == [0, -10]
}

test "what's swallowed counts in the lean and at the next joint, and shifts nobody" {
  var tower = lone_tower()
  expect tower.set_on(at(-10, 3, 10)) is none
  before = copy tower.stack
  expect tower.swallow(1) is none
  expect tower.stack == before and tower.lean() == 5  // 3 × 10 / 6
  expect not tower.would_stand_on(at(-18, 8, 12))
  expect tower.set_on(at(-18, 8, 12))?.extra == Load { weight: 1 }
  expect tower.set_on(at(-17, 8, 12)) is none
}

test "a swallow can tip a tower backward, and is then not kept" {
  // The top two balance at 6, on the very back of the third one's flat.
  var tower = lone_tower()
  for under in [at(10, 3, 10), at(18, 8, 12)] { expect tower.set_on(under) is none }
  expect tower.swallow(1)?.joint == 2
  expect tower.swallowed == no_load
}
