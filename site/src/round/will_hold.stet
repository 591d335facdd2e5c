// A banquet's "Will hold", and why it can be trusted.
part of round

// How many of a banquet's lettuces in all this tower would bear, before one tipped it.
pub fn Round.will_hold(self) -> Size {
  claim @eaten <= result <= banquet_lettuces
  claim every eaten in @eaten..result { holds_next(@tower.stack, @level, eaten) }
  claim result == banquet_lettuces or not holds_next(@tower.stack, @level, result)

  for eaten in @eaten..banquet_lettuces {
    if not @bears_bite(eaten) { return eaten }
    if highest_failure(@tower.stack, @level.belly(eaten + 1)) is not none { return eaten }
  }

  banquet_lettuces
}

// A shaky drop lowers what the tower will hold, and no other drop changes it.
spec fn hold_goes_by(footing: Footing, before: Size, after: Size) -> Bool {
  if footing == :shaky { after < before } else { after == before }
}

// No bite up to the number that was promised tips the tower, and none beyond it is ever eaten.
// The 18 is spelled out so as to check `banquet_lettuces`.
pub proof fn will_hold_tells_the_truth(round: Round) {
  require round.level.is_banquet
  claim round.eaten <= round.will_hold() <= 18
  claim if round.outcome is :overloaded(_) { round.eaten == round.will_hold() }
}

// Eating doesn't change what a tower will hold, so only its new joint can.
proof fn new_joint_decides_hold(before: Round, after: Round, x: Int) {
  require before.outcome == :building and before.level.is_banquet and after.level == before.level
  require after.tower.stack == before.tower.stack + [before.next_at(x)]
  require after.eaten >= before.eaten
  require every eaten in before.eaten..after.eaten {
    holds_next(after.tower.stack, after.level, eaten)
  }

  claim if before.footing(x) == :shaky { after.will_hold() < before.will_hold() }
  claim if before.footing(x) == :firm { after.will_hold() == before.will_hold() }

  (stack, taller, level) = (before.tower.stack, after.tower.stack, before.level)
  prove every eaten in 0..banquet_lettuces {
    holds_next(taller, level, eaten)
      == (holds_next(stack, level, eaten)
        and joint_holds_next(stack, before.next_at(x), level, eaten))
  } by {
    holds_on(stack, before.next_at(x), taller, level, eaten)
  }
}

// A taller tower holds whatever both the old one and the new joint hold.
proof fn holds_on(stack: [Placed], under: Placed, taller: [Placed], level: Level, eaten: Size) {
  require stack.size >= 1 and taller == stack + [under]
  claim holds_next(taller, level, eaten)
    == (holds_next(stack, level, eaten) and joint_holds_next(stack, under, level, eaten))
}
