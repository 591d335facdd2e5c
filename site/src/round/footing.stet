// The warning of what a drop would come to, which the bob and the stripes show.
part of round

// How a shell would take the tower. On a shaky one it stands, but not with every lettuce at stake.
pub type Footing = firm | shaky | off

// How many lettuces in all a new joint has to bear, to be firm.
pub fn Round.at_stake(self) -> Size {
  if @level.is_banquet { @will_hold() } else { 1 }
}

// How the next turtle would take the tower, if its middle were at `x`.
pub fn Round.footing(self, x: Int) -> Footing {
  require @outcome == :building
  spec under = Placed { turtle: @level.turtles[@tower.stack.size], x }
  claim (result == :off) == not balances(@tower.stack, @tower.swallowed, under)
  claim if result != :off {
    (result == :firm)
      == every eaten in @eaten..@at_stake() { joint_holds_next(@tower.stack, under, @level, eaten) }
  }

  claim if result != :off and not @level.is_banquet {
    (result == :firm) == balances(@tower.stack, @next_bite(), under)
  }

  next = @next_at(x)
  if not @tower.would_stand_on(next) { return :off }
  for eaten in @eaten..@at_stake() {
    if not bears_next(@tower.stack, next, @level, eaten) { return :shaky }
  }

  :firm
}

// A tower can bear a single lettuce just when none of its footings was shaky.
spec fn bearing_goes_by(footing: Footing, before: [Placed], after: [Placed], bite: Load) -> Bool {
  stands(after, bite) == (stands(before, bite) and footing != :shaky)
}
