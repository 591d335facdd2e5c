// One try for a lettuce or a banquet, from the lone turtle to the last bite or the fall.
import ./balance { Load, balances, balances_with, highest_failure, load_of, stands }
import ./level { Level, Stretch, banquet_lettuces }
import ./tower { Collapse, Tower, collapse_of, lean_of }
import ./turtle { Placed, Turtle }

pub type Outcome =
  | building
  | missed(Collapse)      // The tower came down on a shell that it didn't balance on.
  | short                 // The turtles ran out before the last lettuce was in reach.
  | overloaded(Collapse)  // A lettuce was reached, and its weight brought the tower down.
  | fed                   // The last lettuce was reached, and the tower held it.

pub type Round {
  pub readonly level: Level,
  pub readonly tower: Tower,
  pub readonly eaten: Size = 0,  // A single lettuce stays in the mouth, and isn't counted.
  pub readonly outcome: Outcome,
  pub readonly stretch: Stretch = 0,  // How far the neck went out for the round's last bite.
}
  // The tower is made of the level's turtles, in their order.
  claim @tower.stack.size <= @level.turtles.size
  claim every i in 0..@tower.stack.size { @tower.stack[i].turtle == @level.turtles[i] }
  // The tower carries all that's been eaten, and a banquet is finished just when that's all of it.
  claim @tower.swallowed == @level.belly(@eaten)
  claim if @level.is_banquet {
    @eaten <= banquet_lettuces and (@outcome == :fed) == (@eaten == banquet_lettuces)
  } else {
    @eaten == 0
  }
  // A stretch comes only after a banquet's last turtle, and is just as long as the way that was
  // left.
  claim if @stretch > 0 {
    earlier = if @outcome is :overloaded(_) { @eaten } else { @eaten - 1 }
    @level.is_banquet
      and @tower.stack.size == @level.turtles.size
      and @stretch <= 3
      and earlier >= 0
      and lean_of(@tower.stack, @level.belly(earlier)) + @stretch == (earlier + 1) * @level.distance
  }
  // The outcome tells the truth about the tower.
  claim is_true_of(@outcome, @tower, @level, @eaten, @stretch)

spec fn is_true_of(
  outcome: Outcome,
  tower: Tower,
  level: Level,
  eaten: Size,
  stretch: Stretch,
) -> Bool {
  reaches = reaches_next(tower.stack, level, eaten)
  has_turtles_left = tower.stack.size < level.turtles.size
  match outcome {
    :building => not reaches and has_turtles_left
    :missed(collapse) => not reaches and has_turtles_left and is_miss_of(collapse, tower, level)
    :short => not reaches and not has_turtles_left
    :overloaded(collapse) => {
      bite = level.bite_after(eaten, stretch: stretch)
      last_straw = if stands(tower.stack, bite) { level.belly(eaten + 1) } else { bite }
      (reaches or stretch > 0)
        and not holds_next(tower.stack, level, eaten)
        and collapse.stack == tower.stack
        and collapse.extra == last_straw
    }
    :fed => level.is_banquet or (reaches and stands(tower.stack, level.bite_after(eaten)))
  }
}

// With this many lettuces inside it, the tower leans as far as the next.
spec fn reaches_next(stack: [Placed], level: Level, eaten: Size) -> Bool {
  weight = level.belly(eaten).weight + stack.sum(placed => placed.turtle.weight)
  moment = stack.sum(placed => placed.turtle.weight * placed.x)
  -moment >= (eaten + 1) * level.distance * weight
}

// Every joint bears that next one in the mouth, and again once it's swallowed.
spec fn holds_next(stack: [Placed], level: Level, eaten: Int) -> Bool {
  opaque

  every joint in 1..stack.size { joint_holds_next(stack[..joint], stack[joint], level, eaten) }
}

spec fn joint_holds_next(above: [Placed], under: Placed, level: Level, eaten: Int) -> Bool {
  opaque

  weight = level.lettuce_weight
  at_the_mouth = weight * (level.turtles[0].size * 3 / 2)
  if level.is_banquet {
    balances_with(above, (eaten + 1) * weight, at_the_mouth, under)
      and balances_with(above, (eaten + 1) * weight, 0, under)
  } else {
    balances_with(above, weight, at_the_mouth, under) and balances_with(above, 0, 0, under)
  }
}

// A taller tower holds whatever both the old one and the new joint hold.
proof fn holds_on(stack: [Placed], under: Placed, taller: [Placed], level: Level, eaten: Size) {
  require stack.size >= 1 and taller == stack + [under]
  claim holds_next(taller, level, eaten)
    == (holds_next(stack, level, eaten) and joint_holds_next(stack, under, level, eaten))
}

// What falls in a miss is this whole tower, off the level's next turtle, with nothing in its mouth.
spec fn is_miss_of(collapse: Collapse, tower: Tower, level: Level) -> Bool {
  size = tower.stack.size
  collapse.joint == size
    and collapse.stack.size == size + 1
    and collapse.stack[..size] == tower.stack
    and level.turtles.get(size) == collapse.stack[size].turtle
    and collapse.extra == tower.swallowed
}

pub fn Round.new(level: Level) -> Round {
  claim result.level == level and result.outcome == :building and result.tower.stack.size == 1
  claim result.eaten == 0

  Round { level, tower: Tower(level.turtles[0]), outcome: :building }
}

pub fn Round.next_bite(self) -> Load {
  // The lettuce is the level's, and weighs on the top turtle's mouth, with the rest at its middle.
  claim result.weight == (@eaten + 1) * @level.lettuce_weight
  claim result.moment == @level.lettuce_weight * @level.turtles[0].mouth()

  @level.bite_after(@eaten)
}

// How much further the tower has to lean for the next lettuce.
pub fn Round.gap(self) -> Int {
  claim if result != 0 {
    result > 0 and @tower.lean() + result == (@eaten + 1) * @level.distance
  }

  // There's no way left to go just when the round has ended with a bite.
  claim (result == 0) == (@outcome is :fed | :overloaded(_))

  if @outcome is :fed | :overloaded(_) { 0 } else { @level.distance_after(@eaten) - @tower.lean() }
}

// How far the neck went out for the lettuce that came after this many.
pub fn Round.stretch_after(self, eaten: Size) -> Stretch {
  before_last_bite = if @outcome is :overloaded(_) { @eaten } else { @eaten - 1 }
  if eaten == before_last_bite { @stretch } else { 0 }
}

// The turtles that aren't in the tower yet, with the next one first.
pub fn Round.waiting(self) -> [Turtle] {
  claim @tower.stack.map(placed => placed.turtle) + result == @level.turtles

  @level.turtles[@tower.stack.size..]
}

fn Round.next_at(self, x: Int) -> Placed {
  require @outcome == :building

  Placed { turtle: @level.turtles[@tower.stack.size], x }
}

// Whether the whole tower would stand with the lettuce that comes after this many in its mouth.
pub fn Round.bears_bite(self, eaten: Size, stretch: Stretch = 0) -> Bool {
  claim result == stands(@tower.stack, @level.bite_after(eaten, stretch: stretch))

  highest_failure(@tower.stack, @level.bite_after(eaten, stretch: stretch)) is none
}

// Whether a joint would bear the next lettuce after this many, both bitten and swallowed.
pub fn bears_next(
  above: [Placed],
  under: Placed,
  level: Level,
  eaten: Size,
  stretch: Stretch = 0,
) -> Bool {
  claim if stretch == 0 { result == joint_holds_next(above, under, level, eaten) }

  load_of(above, level.bite_after(eaten, stretch: stretch)).rests_on(under)
    and load_of(above, level.belly(eaten + 1)).rests_on(under)
}

// How many of a banquet's lettuces in all this tower would bear, before one tipped it.
pub fn Round.will_hold(self) -> Size {
  claim @eaten <= result <= banquet_lettuces
  claim every eaten in @eaten..result { holds_next(@tower.stack, @level, eaten) }
  claim result == banquet_lettuces or not holds_next(@tower.stack, @level, result)

  for eaten in @eaten..banquet_lettuces {
    if not @bears_bite(eaten) { return eaten }
    if highest_failure(@tower.stack, @level.belly(eaten + 1)) is not none { return eaten }
  }

  banquet_lettuces
}

// How a shell would take the tower. On a shaky one it stands, but not with every lettuce at stake.
pub type Footing = firm | shaky | off

// How many lettuces in all a new joint has to bear, to be firm.
pub fn Round.at_stake(self) -> Size {
  if @level.is_banquet { @will_hold() } else { 1 }
}

// How the next turtle would take the tower, if its middle were at `x`.
pub fn Round.footing(self, x: Int) -> Footing {
  require @outcome == :building
  spec under = Placed { turtle: @level.turtles[@tower.stack.size], x }
  claim (result == :off) == not balances(@tower.stack, @tower.swallowed, under)
  claim if result != :off {
    (result == :firm)
      == every eaten in @eaten..@at_stake() { joint_holds_next(@tower.stack, under, @level, eaten) }
  }

  claim if result != :off and not @level.is_banquet {
    (result == :firm) == balances(@tower.stack, @next_bite(), under)
  }

  next = @next_at(x)
  if not @tower.would_stand_on(next) { return :off }
  for eaten in @eaten..@at_stake() {
    if not bears_next(@tower.stack, next, @level, eaten) { return :shaky }
  }

  :firm
}

// Sets the tower on the next turtle, whose middle is at `x`.
pub fn Round.drop(edit self, x: Int) {
  require @outcome == :building
  spec before = old @tower.stack
  spec under = Placed { turtle: old @level.turtles[before.size], x }
  claim @level == old @level
  claim (@outcome is :missed(_)) == not balances(before, old @tower.swallowed, under)

  // Earlier placements never shift.
  claim @tower.stack == if @outcome is :missed(_) { before } else { before + [under] }

  // A miss is shown where it happened.
  claim if @outcome is :missed(collapse) { collapse.stack == before + [under] }

  // It eats only what it reaches and holds, and a stretch reaches only the last of them. The
  // outcome says why it ate no more.
  claim @eaten >= old @eaten and if @outcome is :missed(_) { @eaten == old @eaten }
  claim every eaten in old @eaten..@eaten {
    is_stretched_for = @stretch > 0 and @outcome is :short | :fed and eaten == @eaten - 1
    holds_next(@tower.stack, @level, eaten)
      and if is_stretched_for {
        stands(@tower.stack, @level.bite_after(eaten, stretch: @stretch))
      } else {
        reaches_next(@tower.stack, @level, eaten)
      }
  }

  // A stretch never costs a lettuce: all that the tower reaches and holds without one are eaten.
  claim if @level.is_banquet and @outcome is not :missed(_) {
    every count in old @eaten..=banquet_lettuces {
      if (every eaten in old @eaten..count {
        reaches_next(@tower.stack, @level, eaten) and holds_next(@tower.stack, @level, eaten)
      }) {
        @eaten >= count
      }
    }
  }

  // A lettuce within 3 cm is left only if the tower was to hold it, and the stretch would tip it.
  claim if @level.is_banquet and @outcome == :short and @stretch == 0 and @gap() <= 3 {
    @eaten < @will_hold() and not stands(@tower.stack, @level.bite_after(@eaten, stretch: @gap()))
  }

  // The player's warning can be trusted. A tower falls at once just when its footing was off, and
  // it can bear the lettuce just when none of its footings was shaky.
  claim (@outcome is :missed(_)) == ((old self).footing(x) == :off)
  claim if not @level.is_banquet {
    stands(@tower.stack, @next_bite())
      == (stands(before, @next_bite()) and (old self).footing(x) != :shaky)
  }

  // At a banquet, a shaky drop lowers what the tower will hold, and no other drop changes it.
  claim if @level.is_banquet {
    held = (old self).will_hold()
    if (old self).footing(x) == :shaky { @will_hold() < held } else { @will_hold() == held }
  }

  next = @next_at(x)
  var tower = @tower, eaten = @eaten
  outcome = if tower.set_on(next) is some(collapse) {
    Outcome.missed(collapse)
  } else {
    eat(edit tower, edit eaten, @level)
  }

  self = Round { ..self, tower, eaten, outcome }
  if @level.is_banquet and outcome == :short { @stretch_for_one_more() }
  if @level.is_banquet and outcome is not :missed(_) {
    proof hold_follows_footing(old self, self, x)
  }
}

// Takes one last lettuce, if it's only just out of reach.
fn Round.stretch_for_one_more(edit self) {
  proved require @level.is_banquet and @outcome == :short and @stretch == 0

  stretch = Stretch.of(@gap()) else return

  // "Will hold" goes by bites with the neck in, and no stretch may break its promise.
  if not @bears_bite(@eaten, stretch: stretch) and @eaten < @will_hold() { return }

  proof stretch_never_helps(@tower.stack, @level, @eaten, stretch)
  proof swallow_brings_none_in_reach(@tower.stack, @level, @eaten)
  var tower = @tower, eaten = @eaten
  outcome = eat_one(edit tower, edit eaten, @level, stretch) else :short
  self = Round { ..self, tower, eaten, outcome, stretch }
}

// A tower that bears a lettuce both further out than the mouth and further in bears it there too.
proof fn stretch_never_helps(stack: [Placed], level: Level, eaten: Size, stretch: Stretch) {
  require level.is_banquet and eaten < banquet_lettuces
  claim if stands(stack, level.bite_after(eaten, stretch: stretch))
      and stands(stack, level.belly(eaten + 1)) {
    holds_next(stack, level, eaten)
  }
}

proof fn swallow_brings_none_in_reach(stack: [Placed], level: Level, eaten: Size) {
  require stack.size >= 1 and eaten < banquet_lettuces and not reaches_next(stack, level, eaten)
  claim not reaches_next(stack, level, eaten + 1)
}

// Eating doesn't change what a tower will hold, so only its new joint can.
proof fn hold_follows_footing(before: Round, after: Round, x: Int) {
  require before.outcome == :building and before.level.is_banquet and after.level == before.level
  require after.tower.stack == before.tower.stack + [before.next_at(x)]
  require after.eaten >= before.eaten
  require every eaten in before.eaten..after.eaten {
    holds_next(after.tower.stack, after.level, eaten)
  }

  claim if before.footing(x) == :shaky { after.will_hold() < before.will_hold() }
  claim if before.footing(x) == :firm { after.will_hold() == before.will_hold() }

  (stack, taller, level) = (before.tower.stack, after.tower.stack, before.level)
  prove every eaten in 0..banquet_lettuces {
    holds_next(taller, level, eaten)
      == (holds_next(stack, level, eaten)
        and joint_holds_next(stack, before.next_at(x), level, eaten))
  } by {
    holds_on(stack, before.next_at(x), taller, level, eaten)
  }
}

// Takes each lettuce that's in reach. A swallow changes the lean that the next is judged by.
fn eat(edit tower: Tower, edit eaten: Size, level: Level) -> Outcome {
  proved require tower.swallowed == level.belly(eaten)
  proved require if level.is_banquet { eaten < banquet_lettuces } else { eaten == 0 }
  claim tower.stack == old tower.stack and tower.swallowed == level.belly(eaten)
  claim result is not :missed(_) and is_true_of(result, tower, level, eaten, 0)
  claim if level.is_banquet {
    old eaten <= eaten <= banquet_lettuces and (result == :fed) == (eaten == banquet_lettuces)
  } else {
    eaten == 0
  }

  claim every earlier in old eaten..eaten {
    reaches_next(tower.stack, level, earlier) and holds_next(tower.stack, level, earlier)
  }

  while tower.lean() >= level.distance_after(eaten) {
    prove reaches_next(tower.stack, level, eaten)
    if eat_one(edit tower, edit eaten, level, 0) is some(outcome) { return outcome }
  }

  prove not reaches_next(tower.stack, level, eaten)
  if tower.stack.size < level.turtles.size { :building } else { :short }
}

// Bites the next lettuce, and swallows it at a banquet. Returns the outcome if that ends the round.
fn eat_one(edit tower: Tower, edit eaten: Size, level: Level, stretch: Stretch) -> Outcome? {
  bite = level.bite_after(eaten, stretch: stretch)
  if collapse_of(tower.stack, bite) is some(fall) { return :overloaded(fall) }
  if not level.is_banquet { return :fed }
  if tower.swallow(level.lettuce_weight) is some(fall) { return :overloaded(fall) }
  eaten += 1
  if eaten == banquet_lettuces { :fed } else { none }
}

// No bite up to the number that was promised tips the tower, and none beyond it is ever eaten.
pub proof fn will_hold_tells_the_truth(round: Round) {
  require round.level.is_banquet
  claim round.eaten <= round.will_hold() <= 18
  claim if round.outcome is :overloaded(_) { round.eaten == round.will_hold() }
}

// A round can earn each of these stars, unless it's a banquet.
pub data Stars { has_reached: Bool, has_held: Bool, has_spared: Bool }

pub fn Round.stars(self) -> Stars {
  claim result.has_reached == (not @level.is_banquet and @tower.lean() >= @level.distance)
  claim result.has_held == (result.has_reached and stands(@tower.stack, @next_bite()))
  claim result.has_spared == (result.has_reached and @tower.stack.size < @level.turtles.size)

  has_reached = not @level.is_banquet and @outcome is :fed | :overloaded(_)
  Stars {
    has_reached,
    has_held: has_reached and @outcome == :fed,
    has_spared: has_reached and not @waiting().is_empty(),
  }
}

pub fn Stars.count(self) -> Int {
  claim result == one_if(@has_reached) + one_if(@has_held) + one_if(@has_spared)

  [@has_reached, @has_held, @has_spared].count(is_won => is_won)
}

spec fn one_if(is_won: Bool) -> Int {
  if is_won { 1 } else { 0 }
}

// A banquet has no star, and nor has a round that's lost or unfinished. A win has at least one, and
// a fall never has three.
pub proof fn stars_follow_the_outcome(round: Round) {
  spec has_stars = not round.level.is_banquet
  claim (round.stars().count() > 0) == (has_stars and round.outcome is :fed | :overloaded(_))
  claim (round.stars().count() == 3)
    == (has_stars and round.outcome == :fed and round.waiting().size > 0)
}
