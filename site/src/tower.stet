// A tower that stands, and the one way to add to it. Its places are measured from its top turtle.
import ./balance { Load, balances, fails_first_at, highest_failure, load_of, no_load, stands }
import ./turtle { Placed, Turtle }

pub type Tower { pub readonly stack: List<Placed>, pub readonly swallowed: Load = no_load }
  claim @stack.size >= 1 and @stack[0].x == 0
  // What's been swallowed weighs at the top turtle's middle, and counts at every joint.
  claim @swallowed.moment == 0
  claim stands(@stack, @swallowed)

// A stack that gave way under its own weight and `extra`. The turtles above `joint` fall.
pub type Collapse {
  pub readonly stack: List<Placed>,
  pub readonly extra: Load,
  pub readonly joint: Int,
}
  claim fails_first_at(@stack, @extra, @joint)

pub fn Tower.new(top: Turtle) -> Tower {
  claim result.stack == [Placed { turtle: top, x: 0 }] and result.swallowed == no_load

  Tower { stack: [Placed { turtle: top, x: 0 }] }
}

pub fn Tower.would_stand_on(self, under: Placed) -> Bool {
  claim result == balances(@stack, @swallowed, under)

  load_of(@stack, @swallowed).rests_on(under)
}

// Sets the whole tower on a turtle's back, and returns the collapse if it doesn't stand there.
pub fn Tower.set_on(edit self, under: Placed) -> Collapse? {
  claim @swallowed == old @swallowed
  claim (result is none) == balances(old @stack, @swallowed, under)
  claim if result is none { @stack == old @stack + [under] } else { identical(self, old self) }
  claim if result is some(collapse) {
    collapse.stack == @stack + [under]
      and collapse.joint == @stack.size
      and collapse.extra == @swallowed
  }

  taller = @stack + [under]
  if collapse_of(taller, @swallowed) is some(collapse) { return collapse }
  @stack = taller
  none
}

// Has the top turtle swallow something, and returns the collapse if the tower doesn't stand with
// it.
pub fn Tower.swallow(edit self, weight: Size) -> Collapse? {
  claim @stack == old @stack
  claim if result is some(collapse) {
    identical(self, old self)
      and collapse.stack == @stack
      and collapse.extra.weight == @swallowed.weight + weight
      and collapse.extra.moment == 0
  } else {
    @swallowed.weight == old @swallowed.weight + weight
  }

  fuller = Load { weight: @swallowed.weight + weight }
  if collapse_of(@stack, fuller) is some(collapse) { return collapse }
  @swallowed = fuller
  none
}

pub fn collapse_of(stack: [Placed], extra: Load) -> Collapse? {
  claim (result is none) == stands(stack, extra)
  claim if result is some(collapse) { collapse.stack == stack and collapse.extra == extra }

  Collapse { stack, extra, joint: try highest_failure(stack, extra) }
}

pub fn Tower.lean(self) -> Int {
  spec weight = @swallowed.weight + @stack.sum(placed => placed.turtle.weight)
  spec moment = @stack.sum(placed => placed.turtle.weight * placed.x)
  claim result * weight <= -moment < (result + 1) * weight

  lean_of(@stack, @swallowed)
}

// How far a tower's top turtle is out beyond its balance point, rounded down.
pub fn lean_of(stack: [Placed], extra: Load) -> Int {
  require stack.size >= 1
  spec weight = extra.weight + stack.sum(placed => placed.turtle.weight)
  spec moment = extra.moment + stack.sum(placed => placed.turtle.weight * placed.x)
  claim result * weight <= -moment < (result + 1) * weight

  load = load_of(stack, extra)
  (-load.moment).floor_div(load.weight)
}
