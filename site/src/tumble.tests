import ./balance { Load, no_load }
import ./pose { pile }
import ./tower { collapse_of }
import ./turtle { Placed, Turtle }

fn collapse_at(places: [Int], extra: Load) -> Collapse {
  stack = places.map(x => Placed { turtle: Turtle { size: 10, half_flat: 4, weight: 1 }, x })
  collapse_of(stack, extra) else panic("that stack stands")
}

fn after(seconds: F64, collapse: Collapse) -> List<Pose> {
  var turtles = pile(collapse.stack, 0.0, 2.6)
  tumble(edit turtles, collapse, seconds, 16.0)
  turtles
}

test "only the turtles above the failing joint move, and they fall the way that they lean" {
  collapse = collapse_at([0, 0, -4, 0], Load { weight: 1, moment: 3 })
  expect overshoot(collapse) == 1.0

  (before, later) = (pile(collapse.stack, 0.0, 2.6), after(2.0, collapse))
  expect later[2..] == before[2..]
  for i in 0..2 {
    expect later[i].x > before[i].x + 10.0 and later[i].y < before[i].y
  }
}

test "a turtle that falls inland ends on its feet, and one over the void keeps its parachute" {
  inland = collapse_at([0, 7], no_load)
  expect overshoot(inland) == -3.0
  expect after(9.0, inland)[0].x < 0.0 and after(9.0, inland)[0].is_on_foot

  outward = after(9.0, collapse_at([0, -7], no_load))[0]
  expect outward.y < -100.0 and outward.parachute == 1.0
}
