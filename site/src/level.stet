// What a round is played with: a line of turtles, and a lettuce to reach.
import ./balance { Load }
import ./turtle { Positive, Turtle }

// `distance` is how far the tower has to lean for the top turtle's mouth to touch the lettuce.
pub data Level { turtles: List<Turtle>, distance: Positive, lettuce_weight: Size }
  where turtles.size >= 2 and are_ever_larger(turtles)

// Each turtle is larger and heavier than all of those before it.
pub spec fn all_grow(turtles: [Turtle]) -> Bool {
  every later in 0..turtles.size {
    every earlier in 0..later {
      turtles[earlier].size < turtles[later].size
        and turtles[earlier].weight < turtles[later].weight
    }
  }
}

fn are_ever_larger(turtles: [Turtle]) -> Bool {
  claim result == all_grow(turtles)

  for i in 1..turtles.size {
    if turtles[i].size <= turtles[i - 1].size or turtles[i].weight <= turtles[i - 1].weight {
      return false
    }
  }

  true
}

// A lettuce weighs on the tower at the top turtle's mouth, and not at its middle.
pub fn lettuce_load(top: Turtle, weight: Size) -> Load {
  Load { weight, moment: weight * top.mouth() }
}
