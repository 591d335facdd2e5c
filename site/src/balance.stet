// When a stack of turtles stands, and where it gives way if it doesn't.
//
// A stack is listed from the top down. Joint n is where the first n turtles rest on the shell of
// turtle n, so the highest joint is joint 1.
import ./turtle { Placed }

// Weight that bears down on a shell. It balances at `moment / weight`, which is seldom a whole
// number, so the rules multiply where they might have divided, and nothing is ever rounded.
pub data Load { weight: Int = 0, moment: Int = 0 } where weight >= 0

pub const no_load = Load {}

// The rule of the game: the turtles `above`, with whatever `extra` they carry, balance over the
// flat of the shell `under` them. Its very ends count.
pub spec fn balances(above: [Placed], extra: Load, under: Placed) -> Bool {
  balances_with(above, extra.weight, extra.moment, under)
}

// The same, for a proof's numbers, which may not fit in a Load.
pub spec fn balances_with(
  above: [Placed],
  extra_weight: Int,
  extra_moment: Int,
  under: Placed,
) -> Bool {
  weight = extra_weight + above.sum(placed => placed.turtle.weight)
  moment = extra_moment + above.sum(placed => placed.turtle.weight * placed.x)
  (under.x - under.turtle.half_flat) * weight <= moment
    and moment <= (under.x + under.turtle.half_flat) * weight
}

pub spec fn stands(stack: [Placed], extra: Load) -> Bool {
  every joint in 1..stack.size { balances(stack[..joint], extra, stack[joint]) }
}

pub spec fn fails_first_at(stack: [Placed], extra: Load, joint: Int) -> Bool {
  1 <= joint < stack.size
    and not balances(stack[..joint], extra, stack[joint])
    and every higher in 1..joint { balances(stack[..higher], extra, stack[higher]) }
}

pub fn Load.plus(self, placed: Placed) -> Load {
  weight = placed.turtle.weight
  Load { weight: @weight + weight, moment: @moment + weight * placed.x }
}

pub fn Load.rests_on(self, under: Placed) -> Bool {
  (@moment - under.x * @weight).abs() <= under.turtle.half_flat * @weight
}

pub fn load_of(stack: [Placed], extra: Load) -> Load {
  claim result.weight == extra.weight + stack.sum(placed => placed.turtle.weight)
  claim result.moment == extra.moment + stack.sum(placed => placed.turtle.weight * placed.x)
  claim result.weight >= stack.size

  var load = extra
  for placed in stack { load = load.plus(placed) }
  load
}

// Returns the joint where a collapse starts, or none if the stack stands.
pub fn highest_failure(stack: [Placed], extra: Load) -> Int? {
  claim (result is none) == stands(stack, extra)
  claim if result is some(joint) { fails_first_at(stack, extra, joint) }

  for joint in 1..stack.size {
    if not load_of(stack[..joint], extra).rests_on(stack[joint]) { return joint }
  }

  none
}

// The two claims below are what a player would swear to without doing any sums. They'd catch a
// mistake in `balances` itself, which the claims above would share.

// Turtles that are all over a shell's flat never fall off it.
pub proof fn no_fall_from_the_flat(above: [Placed], under: Placed) {
  require every placed in above { (placed.x - under.x).abs() <= under.turtle.half_flat }
  claim balances(above, no_load, under)

  if above.size > 0 { no_fall_from_the_flat(above[1..], under) }
}

// Turtles that are all out beyond the end of a flat never hang there over the void.
pub proof fn no_standing_on_air(above: [Placed], under: Placed) {
  require above.size > 0
  require every placed in above { placed.x > under.x + under.turtle.half_flat }
  claim not balances(above, no_load, under)
  claim above.sum(placed => placed.turtle.weight * placed.x)
    > (under.x + under.turtle.half_flat) * above.sum(placed => placed.turtle.weight)

  if above.size > 1 { no_standing_on_air(above[1..], under) }
}
