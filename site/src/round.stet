// One try for a lettuce, from the lone turtle to the bite or the fall.
import ./balance { Load, balances, no_load, stands }
import ./level { Level, lettuce_load }
import ./tower { Collapse, Footing, Tower, collapse_of }
import ./turtle { Placed, Turtle }

pub type Outcome =
  | building
  | missed(Collapse)      // The tower came down on a shell that it didn't balance on.
  | short                 // The turtles ran out before the lettuce was in reach.
  | overloaded(Collapse)  // The lettuce was reached, and its weight brought the tower down.
  | fed                   // The lettuce was reached, and the tower held it.

pub type Round {
  pub readonly level: Level,
  pub readonly lettuce: Load,
  pub readonly tower: Tower,
  pub readonly outcome: Outcome,
}
  // The tower is made of the level's turtles, in their order.
  claim @tower.stack.size <= @level.turtles.size
  claim every i in 0..@tower.stack.size { @tower.stack[i].turtle == @level.turtles[i] }
  // The lettuce is the level's, and weighs on the top turtle's mouth.
  claim @lettuce.weight == @level.lettuce_weight
  claim @lettuce.moment == @level.lettuce_weight * @level.turtles[0].mouth()
  claim @tower.swallowed == no_load
  // The outcome tells the truth about the tower.
  claim is_true_of(@outcome, @tower, @level, @lettuce)

spec fn is_true_of(outcome: Outcome, tower: Tower, level: Level, lettuce: Load) -> Bool {
  reaches = tower.lean() >= level.distance
  has_turtles_left = tower.stack.size < level.turtles.size
  match outcome {
    :building => not reaches and has_turtles_left
    :missed(collapse) => not reaches and has_turtles_left and is_miss_of(collapse, tower, level)
    :short => not reaches and not has_turtles_left
    :overloaded(collapse) => reaches and collapse.stack == tower.stack and collapse.extra == lettuce
    :fed => reaches and stands(tower.stack, lettuce)
  }
}

// What falls in a miss is this whole tower, off the level's next turtle, with no lettuce on it.
spec fn is_miss_of(collapse: Collapse, tower: Tower, level: Level) -> Bool {
  size = tower.stack.size
  collapse.joint == size
    and collapse.stack.size == size + 1
    and collapse.stack[..size] == tower.stack
    and level.turtles.get(size) == collapse.stack[size].turtle
    and collapse.extra == no_load
}

pub fn Round.new(level: Level) -> Round {
  claim result.level == level and result.outcome == :building and result.tower.stack.size == 1
  claim result.lettuce.weight == level.lettuce_weight
  claim result.lettuce.moment == level.lettuce_weight * level.turtles[0].mouth()

  top = level.turtles[0]
  lettuce = lettuce_load(top, level.lettuce_weight)
  Round { level, lettuce, tower: Tower(top), outcome: :building }
}

// How much further the tower has to lean.
pub fn Round.gap(self) -> Int {
  claim if result != 0 { result > 0 and @tower.lean() + result == @level.distance }

  // The player is told "Reached!" just when the round has been won.
  claim (result == 0) == (@outcome is :fed | :overloaded(_))

  max(@level.distance - @tower.lean(), 0)
}

// The turtles that aren't in the tower yet, with the next one first.
pub fn Round.waiting(self) -> [Turtle] {
  claim @tower.stack.map(placed => placed.turtle) + result == @level.turtles

  @level.turtles[@tower.stack.size..]
}

fn Round.next_at(self, x: Int) -> Placed {
  require @outcome == :building

  Placed { turtle: @level.turtles[@tower.stack.size], x }
}

// How the next turtle would take the tower, if its middle were at `x`.
pub fn Round.footing(self, x: Int) -> Footing {
  require @outcome == :building
  spec under = Placed { turtle: @level.turtles[@tower.stack.size], x }
  claim (result == :off) == not balances(@tower.stack, no_load, under)
  claim if result != :off { (result == :firm) == balances(@tower.stack, @lettuce, under) }

  @tower.footing(@next_at(x), @lettuce)
}

// Sets the tower on the next turtle, whose middle is at `x`.
pub fn Round.drop(edit self, x: Int) {
  require @outcome == :building
  spec before = old @tower.stack
  spec under = Placed { turtle: old @level.turtles[before.size], x }
  claim @level == old @level and @lettuce == old @lettuce
  claim (@outcome is :missed(_)) == not balances(before, no_load, under)

  // Earlier placements never shift.
  claim @tower.stack == if @outcome is :missed(_) { before } else { before + [under] }

  // A miss is shown where it happened.
  claim if @outcome is :missed(collapse) { collapse.stack == before + [under] }

  // The player's warning can be trusted. A tower falls at once just when its footing was off, and
  // it can bear the lettuce just when none of its footings was shaky.
  claim (@outcome is :missed(_)) == ((old self).footing(x) == :off)
  claim stands(@tower.stack, @lettuce)
    == (stands(before, @lettuce) and (old self).footing(x) != :shaky)

  next = @next_at(x)
  var tower = @tower
  outcome = if tower.set_on(next) is some(collapse) {
    Outcome.missed(collapse)
  } else {
    judge(tower, @level, @lettuce)
  }

  self = Round { ..self, tower, outcome }
}

fn judge(tower: Tower, level: Level, lettuce: Load) -> Outcome {
  if tower.lean() < level.distance {
    return if tower.stack.size < level.turtles.size { :building } else { :short }
  }

  if collapse_of(tower.stack, lettuce) is some(collapse) { :overloaded(collapse) } else { :fed }
}

// A round can earn each of these stars.
pub data Stars { has_reached: Bool, has_held: Bool, has_spared: Bool }

pub fn Round.stars(self) -> Stars {
  claim result.has_reached == (@tower.lean() >= @level.distance)
  claim result.has_held == (result.has_reached and stands(@tower.stack, @lettuce))
  claim result.has_spared == (result.has_reached and @tower.stack.size < @level.turtles.size)

  has_reached = @outcome is :fed | :overloaded(_)
  Stars {
    has_reached,
    has_held: @outcome == :fed,
    has_spared: has_reached and not @waiting().is_empty(),
  }
}

pub fn Stars.count(self) -> Int {
  claim result == one_if(@has_reached) + one_if(@has_held) + one_if(@has_spared)

  [@has_reached, @has_held, @has_spared].count(is_won => is_won)
}

spec fn one_if(is_won: Bool) -> Int {
  if is_won { 1 } else { 0 }
}

// A round that's lost or unfinished has no star, a win has at least one, and a fall never has
// three.
pub proof fn stars_follow_the_outcome(round: Round) {
  claim (round.stars().count() > 0) == (round.outcome is :fed | :overloaded(_))
  claim (round.stars().count() == 3) == (round.outcome == :fed and round.waiting().size > 0)
}
