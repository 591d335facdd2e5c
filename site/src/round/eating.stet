// Reaching a lettuce, biting it and swallowing it.
part of round

// With this many lettuces inside it, the tower leans as far as the next.
spec fn reaches_next(stack: [Placed], level: Level, eaten: Size) -> Bool {
  weight = level.belly(eaten).weight + stack.sum(placed => placed.turtle.weight)
  moment = stack.sum(placed => placed.turtle.weight * placed.x)
  -moment >= (eaten + 1) * level.distance * weight
}

// Every joint bears that next one in the mouth, and again once it's swallowed.
spec fn holds_next(stack: [Placed], level: Level, eaten: Int) -> Bool {
  opaque

  every joint in 1..stack.size { joint_holds_next(stack[..joint], stack[joint], level, eaten) }
}

spec fn joint_holds_next(above: [Placed], under: Placed, level: Level, eaten: Int) -> Bool {
  opaque

  weight = level.lettuce_weight
  at_the_mouth = weight * (level.turtles[0].size * 3 / 2)  // This checks `mouth` too.
  if level.is_banquet {
    balances_with(above, (eaten + 1) * weight, at_the_mouth, under)
      and balances_with(above, (eaten + 1) * weight, 0, under)
  } else {
    balances_with(above, weight, at_the_mouth, under) and balances_with(above, 0, 0, under)
  }
}

// Only a banquet's lettuces are counted, and it's finished just when that's all of them.
spec fn is_count_for(eaten: Size, outcome: Outcome, level: Level) -> Bool {
  if level.is_banquet {
    eaten <= banquet_lettuces and (outcome == :fed) == (eaten == banquet_lettuces)
  } else {
    eaten == 0
  }
}

// A drop eats only what it reaches and holds, and a stretch reaches only the last of them. The
// outcome says why it ate no more.
spec fn eats_only_what_it_may(before: Round, after: Round) -> Bool {
  (stack, level) = (after.tower.stack, after.level)
  has_stretched = after.stretch > 0 and after.outcome is :short | :fed
  after.eaten >= before.eaten
    and (if after.outcome is :missed(_) { after.eaten == before.eaten } else { true })
    and every eaten in before.eaten..after.eaten {
      holds_next(stack, level, eaten)
        and if has_stretched and eaten == after.eaten - 1 {
          stands(stack, level.bite_after(eaten, stretch: after.stretch))
        } else {
          reaches_next(stack, level, eaten)
        }
    }
}

// All that a banquet's tower reaches and holds with the neck in are eaten, so a stretch never costs
// a lettuce.
spec fn eats_all_that_it_may(before: Round, after: Round) -> Bool {
  (stack, level) = (after.tower.stack, after.level)
  if not level.is_banquet or after.outcome is :missed(_) { return true }
  every count in before.eaten..=banquet_lettuces {
    if (every eaten in before.eaten..count {
      reaches_next(stack, level, eaten) and holds_next(stack, level, eaten)
    }) {
      after.eaten >= count
    }
  }
}

pub fn Round.next_bite(self) -> Load {
  // The lettuce is the level's, and weighs on the top turtle's mouth, with the rest at its middle.
  claim result.weight == (@eaten + 1) * @level.lettuce_weight
  claim result.moment == @level.lettuce_weight * @level.turtles[0].mouth()

  @level.bite_after(@eaten)
}

// Whether the whole tower would stand with the lettuce that comes after this many in its mouth.
pub fn Round.bears_bite(self, eaten: Size, stretch: Stretch = 0) -> Bool {
  claim result == stands(@tower.stack, @level.bite_after(eaten, stretch: stretch))

  highest_failure(@tower.stack, @level.bite_after(eaten, stretch: stretch)) is none
}

// Whether a joint would bear the next lettuce after this many, both bitten and swallowed.
pub fn bears_next(
  above: [Placed],
  under: Placed,
  level: Level,
  eaten: Size,
  stretch: Stretch = 0,
) -> Bool {
  claim if stretch == 0 { result == joint_holds_next(above, under, level, eaten) }

  load_of(above, level.bite_after(eaten, stretch: stretch)).rests_on(under)
    and load_of(above, level.belly(eaten + 1)).rests_on(under)
}

// Takes each lettuce that's in reach. A swallow changes the lean that the next is judged by.
fn eat(edit tower: Tower, edit eaten: Size, level: Level) -> Outcome {
  proved require tower.swallowed == level.belly(eaten)
  proved require is_count_for(eaten, :building, level)
  claim tower.stack == old tower.stack and tower.swallowed == level.belly(eaten)
  claim result is not :missed(_) and is_true_of(result, tower, level, eaten, 0)
  claim eaten >= old eaten and is_count_for(eaten, result, level)
  claim every earlier in old eaten..eaten {
    reaches_next(tower.stack, level, earlier) and holds_next(tower.stack, level, earlier)
  }

  while tower.lean() >= level.distance_after(eaten) {
    prove reaches_next(tower.stack, level, eaten)
    if eat_one(edit tower, edit eaten, level, 0) is some(outcome) { return outcome }
  }

  prove not reaches_next(tower.stack, level, eaten)
  if tower.stack.size < level.turtles.size { :building } else { :short }
}

// Bites the next lettuce, and swallows it at a banquet. Returns the outcome if that ends the round.
fn eat_one(edit tower: Tower, edit eaten: Size, level: Level, stretch: Stretch) -> Outcome? {
  bite = level.bite_after(eaten, stretch: stretch)
  if collapse_of(tower.stack, bite) is some(fall) { return :overloaded(fall) }
  if not level.is_banquet { return :fed }
  if tower.swallow(level.lettuce_weight) is some(fall) { return :overloaded(fall) }
  eaten += 1
  if eaten == banquet_lettuces { :fed } else { none }
}
