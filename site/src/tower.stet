// A tower that stands, and the one way to add to it. Its places are measured from its top turtle.
import ./balance { Load, balances, fails_first_at, highest_failure, load_of, no_load, stands }
import ./turtle { Placed, Turtle }

pub type Tower { pub readonly stack: List<Placed> }
  claim @stack.size >= 1 and @stack[0].x == 0
  claim stands(@stack, no_load)

// A stack that gave way under its own weight and `extra`. The turtles above `joint` fall.
pub type Collapse {
  pub readonly stack: List<Placed>,
  pub readonly extra: Load,
  pub readonly joint: Int,
}
  claim fails_first_at(@stack, @extra, @joint)

// How a shell would take the tower. On a shaky one, it stands only until it's given a burden.
pub type Footing = firm | shaky | off

pub fn Tower.new(top: Turtle) -> Tower {
  claim result.stack == [Placed { turtle: top, x: 0 }]

  Tower { stack: [Placed { turtle: top, x: 0 }] }
}

pub fn Tower.footing(self, under: Placed, burden: Load) -> Footing {
  claim (result == :off) == not balances(@stack, no_load, under)
  claim (result == :firm) == (balances(@stack, no_load, under) and balances(@stack, burden, under))

  if not load_of(@stack, no_load).rests_on(under) { return :off }
  if load_of(@stack, burden).rests_on(under) { :firm } else { :shaky }
}

// Sets the whole tower on a turtle's back, and returns the collapse if it doesn't stand there.
pub fn Tower.set_on(edit self, under: Placed) -> Collapse? {
  claim (result is none) == balances(old @stack, no_load, under)
  claim if result is none { @stack == old @stack + [under] } else { identical(self, old self) }
  claim if result is some(collapse) {
    collapse.stack == @stack + [under]
      and collapse.joint == @stack.size
      and collapse.extra == no_load
  }

  taller = @stack + [under]
  if collapse_of(taller, no_load) is some(collapse) { return collapse }
  @stack = taller
  none
}

pub fn collapse_of(stack: [Placed], extra: Load) -> Collapse? {
  claim (result is none) == stands(stack, extra)
  claim if result is some(collapse) { collapse.stack == stack and collapse.extra == extra }

  Collapse { stack, extra, joint: try highest_failure(stack, extra) }
}

// How far the top turtle is out beyond the tower's balance point, rounded down.
pub fn Tower.lean(self) -> Int {
  spec weight = @stack.sum(placed => placed.turtle.weight)
  spec moment = @stack.sum(placed => placed.turtle.weight * placed.x)
  claim result * weight <= -moment < (result + 1) * weight

  load = load_of(@stack, no_load)
  (-load.moment).floor_div(load.weight)
}
