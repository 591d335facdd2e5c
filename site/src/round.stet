// One try for a lettuce or a banquet, from the lone turtle to the last bite or the fall. This file
// has the round and the drop, and each part in round/ has one subject with its claims.
//
// The claims spell out the game's numbers, such as 18 lettuces and 3 cm, where the code has names.
// That's deliberate, since a claim that used the name would still hold if the constant were wrong.
import ./balance { Load, balances, balances_with, highest_failure, load_of, stands }
import ./level { Level, Stretch, banquet_lettuces }
import ./tower { Collapse, Tower, collapse_of, lean_of }
import ./turtle { Placed, Turtle }

part round/eating, round/footing, round/stars, round/stretch, round/will_hold

pub type Outcome =
  | building
  | missed(Collapse)      // The tower came down on a shell that it didn't balance on.
  | short                 // The turtles ran out before the last lettuce was in reach.
  | overloaded(Collapse)  // A lettuce was reached, and its weight brought the tower down.
  | fed                   // The last lettuce was reached, and the tower held it.

pub type Round {
  pub readonly level: Level,
  pub readonly tower: Tower,
  pub readonly eaten: Size = 0,  // A single lettuce stays in the mouth, and isn't counted.
  pub readonly outcome: Outcome,
  pub readonly stretch: Stretch = 0,  // How far the neck went out for the round's last bite.
}
  // The tower is made of the level's turtles, in their order.
  claim @tower.stack.size <= @level.turtles.size
  claim every i in 0..@tower.stack.size { @tower.stack[i].turtle == @level.turtles[i] }
  // The tower carries all that's been eaten.
  claim @tower.swallowed == @level.belly(@eaten)
  claim is_count_for(@eaten, @outcome, @level)
  claim if @stretch > 0 {
    is_fair_stretch(@stretch, @outcome, @tower.stack, @level, @eaten)
  }
  // The outcome tells the truth about the tower.
  claim is_true_of(@outcome, @tower, @level, @eaten, @stretch)

spec fn is_true_of(
  outcome: Outcome,
  tower: Tower,
  level: Level,
  eaten: Size,
  stretch: Stretch,
) -> Bool {
  reaches = reaches_next(tower.stack, level, eaten)
  has_turtles_left = tower.stack.size < level.turtles.size
  match outcome {
    :building => not reaches and has_turtles_left
    :missed(collapse) => not reaches and has_turtles_left and is_miss_of(collapse, tower, level)
    :short => not reaches and not has_turtles_left
    :overloaded(collapse) => {
      bite = level.bite_after(eaten, stretch: stretch)
      last_straw = if stands(tower.stack, bite) { level.belly(eaten + 1) } else { bite }
      (reaches or stretch > 0)
        and not holds_next(tower.stack, level, eaten)
        and collapse.stack == tower.stack
        and collapse.extra == last_straw
    }
    :fed => level.is_banquet or (reaches and stands(tower.stack, level.bite_after(eaten)))
  }
}

// What falls in a miss is this whole tower, off the level's next turtle, with nothing in its mouth.
spec fn is_miss_of(collapse: Collapse, tower: Tower, level: Level) -> Bool {
  size = tower.stack.size
  collapse.joint == size
    and collapse.stack.size == size + 1
    and collapse.stack[..size] == tower.stack
    and level.turtles.get(size) == collapse.stack[size].turtle
    and collapse.extra == tower.swallowed
}

pub fn Round.new(level: Level) -> Round {
  claim result.level == level and result.outcome == :building and result.tower.stack.size == 1
  claim result.eaten == 0

  Round { level, tower: Tower(level.turtles[0]), outcome: :building }
}

// How much further the tower has to lean for the next lettuce.
pub fn Round.gap(self) -> Int {
  claim if result != 0 {
    result > 0 and @tower.lean() + result == (@eaten + 1) * @level.distance
  }

  // There's no way left to go just when the round has ended with a bite.
  claim (result == 0) == (@outcome is :fed | :overloaded(_))

  if @outcome is :fed | :overloaded(_) { 0 } else { @level.distance_after(@eaten) - @tower.lean() }
}

// The turtles that aren't in the tower yet, with the next one first.
pub fn Round.waiting(self) -> [Turtle] {
  claim @tower.stack.map(placed => placed.turtle) + result == @level.turtles

  @level.turtles[@tower.stack.size..]
}

fn Round.next_at(self, x: Int) -> Placed {
  require @outcome == :building

  Placed { turtle: @level.turtles[@tower.stack.size], x }
}

// Sets the tower on the next turtle, whose middle is at `x`.
pub fn Round.drop(edit self, x: Int) {
  require @outcome == :building
  spec before = old @tower.stack
  spec under = Placed { turtle: old @level.turtles[before.size], x }
  claim @level == old @level
  claim (@outcome is :missed(_)) == not balances(before, old @tower.swallowed, under)

  // Earlier placements never shift, and a miss is shown where it happened.
  claim @tower.stack == if @outcome is :missed(_) { before } else { before + [under] }
  claim if @outcome is :missed(collapse) { collapse.stack == before + [under] }

  claim eats_only_what_it_may(old self, self)
  claim eats_all_that_it_may(old self, self)
  claim if is_just_short(self, @gap()) { stretch_is_too_risky(self, @gap(), @will_hold()) }

  // The player's warning can be trusted.
  claim (@outcome is :missed(_)) == ((old self).footing(x) == :off)
  claim if @level.is_banquet {
    hold_goes_by((old self).footing(x), (old self).will_hold(), @will_hold())
  } else {
    bearing_goes_by((old self).footing(x), before, @tower.stack, @next_bite())
  }

  next = @next_at(x)
  var tower = @tower, eaten = @eaten
  outcome = if tower.set_on(next) is some(collapse) {
    Outcome.missed(collapse)
  } else {
    eat(edit tower, edit eaten, @level)
  }

  self = Round { ..self, tower, eaten, outcome }
  if @level.is_banquet and outcome == :short { @stretch_for_one_more() }
  if @level.is_banquet and outcome is not :missed(_) {
    proof new_joint_decides_hold(old self, self, x)
  }
}
