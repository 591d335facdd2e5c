// What a round is played with: a line of turtles, and a lettuce or a banquet to reach.
import ./balance { Load, no_load }
import ./turtle { Positive, Turtle }

pub const banquet_lettuces = 18
pub const longest_stretch = 3

// How far the top turtle puts its neck out for a bite, in centimeters.
pub type Stretch = Int where 0 <= it <= longest_stretch

// `distance` is how far the tower has to lean for the top turtle's mouth to touch the lettuce. At a
// banquet, each one hangs that much further than the last.
pub data Level {
  turtles: List<Turtle>,
  distance: Positive,
  lettuce_weight: Size,
  is_banquet: Bool = false,
} where turtles.size >= 2 and are_ever_larger(turtles)

// Each turtle is larger and heavier than all of those before it.
pub spec fn all_grow(turtles: [Turtle]) -> Bool {
  every later in 0..turtles.size {
    every earlier in 0..later {
      turtles[earlier].size < turtles[later].size
        and turtles[earlier].weight < turtles[later].weight
    }
  }
}

fn are_ever_larger(turtles: [Turtle]) -> Bool {
  claim result == all_grow(turtles)

  for i in 1..turtles.size {
    if turtles[i].size <= turtles[i - 1].size or turtles[i].weight <= turtles[i - 1].weight {
      return false
    }
  }

  true
}

// A lettuce weighs on the tower at the top turtle's mouth, and not at its middle.
pub fn lettuce_load(top: Turtle, weight: Size, stretch: Stretch = 0) -> Load {
  Load { weight, moment: weight * (top.mouth() + stretch) }
}

// The lean that reaches the next lettuce, once this many have been eaten.
pub fn Level.distance_after(self, eaten: Size) -> Int { (eaten + 1) * @distance }

// What the top turtle has inside it, once it has eaten this many. Only a banquet is swallowed.
pub fn Level.belly(self, eaten: Size) -> Load {
  claim result.moment == 0
  claim result.weight == if @is_banquet { eaten * @lettuce_weight } else { 0 }

  if @is_banquet { Load { weight: eaten * @lettuce_weight } } else { no_load }
}

// The same, with the next lettuce in its mouth.
pub fn Level.bite_after(self, eaten: Size, stretch: Stretch = 0) -> Load {
  claim result.weight == @belly(eaten).weight + @lettuce_weight
  claim result.moment == @lettuce_weight * (@turtles[0].mouth() + stretch)

  mouthful = lettuce_load(@turtles[0], @lettuce_weight, stretch: stretch)
  Load { ..mouthful, weight: @belly(eaten).weight + mouthful.weight }
}
