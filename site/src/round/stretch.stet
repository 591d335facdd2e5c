// The top turtle's stretch for a banquet's last lettuce.
part of round

// A stretch is 3 cm at most, comes only after a banquet's last turtle, and is just as long as the
// way that was left. The 3 is spelled out so as to check `longest_stretch`.
spec fn is_fair_stretch(
  stretch: Stretch,
  outcome: Outcome,
  stack: [Placed],
  level: Level,
  eaten: Size,
) -> Bool {
  earlier = if outcome is :overloaded(_) { eaten } else { eaten - 1 }
  level.is_banquet
    and stack.size == level.turtles.size
    and stretch <= 3
    and earlier >= 0
    and lean_of(stack, level.belly(earlier)) + stretch == (earlier + 1) * level.distance
}

// A banquet has ended within 3 cm of its next lettuce, and there was no stretch.
spec fn is_just_short(round: Round, gap: Int) -> Bool {
  round.level.is_banquet and round.outcome == :short and round.stretch == 0 and gap <= 3
}

// The only excuse for that: the tower was to hold that lettuce, and the stretch would tip it.
spec fn stretch_is_too_risky(round: Round, gap: Stretch, will_hold: Size) -> Bool {
  round.eaten < will_hold
    and not stands(round.tower.stack, round.level.bite_after(round.eaten, stretch: gap))
}

// How far the neck went out for the lettuce that came after this many.
pub fn Round.stretch_after(self, eaten: Size) -> Stretch {
  before_last_bite = if @outcome is :overloaded(_) { @eaten } else { @eaten - 1 }
  if eaten == before_last_bite { @stretch } else { 0 }
}

// Takes one last lettuce, if it's only just out of reach.
fn Round.stretch_for_one_more(edit self) {
  proved require @level.is_banquet and @outcome == :short and @stretch == 0

  stretch = Stretch.of(@gap()) else return

  // "Will hold" goes by bites with the neck in, and no stretch may break its promise.
  if not @bears_bite(@eaten, stretch: stretch) and @eaten < @will_hold() { return }

  proof stretch_never_helps(@tower.stack, @level, @eaten, stretch)
  proof swallow_brings_none_in_reach(@tower.stack, @level, @eaten)
  var tower = @tower, eaten = @eaten
  outcome = eat_one(edit tower, edit eaten, @level, stretch) else :short
  prove is_true_of(outcome, tower, @level, eaten, stretch)
  self = Round { ..self, tower, eaten, outcome, stretch }
}

// A tower that bears a lettuce both further out than the mouth and further in bears it there too.
proof fn stretch_never_helps(stack: [Placed], level: Level, eaten: Size, stretch: Stretch) {
  require level.is_banquet and eaten < banquet_lettuces
  claim if stands(stack, level.bite_after(eaten, stretch: stretch))
      and stands(stack, level.belly(eaten + 1)) {
    holds_next(stack, level, eaten)
  }
}

proof fn swallow_brings_none_in_reach(stack: [Placed], level: Level, eaten: Size) {
  require stack.size >= 1 and eaten < banquet_lettuces and not reaches_next(stack, level, eaten)
  claim not reaches_next(stack, level, eaten + 1)
}
