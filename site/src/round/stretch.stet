// The top turtle's stretch for a banquet's last lettuce.
part of round

// How far the neck went out for the lettuce that came after this many.
pub fn Round.stretch_after(self, eaten: Size) -> Stretch {
  before_last_bite = if @outcome is :overloaded(_) { @eaten } else { @eaten - 1 }
  if eaten == before_last_bite { @stretch } else { 0 }
}

// Takes one last lettuce, if it's only just out of reach.
fn Round.stretch_for_one_more(edit self) {
  proved require @level.is_banquet and @outcome == :short and @stretch == 0

  stretch = Stretch.of(@gap()) else return

  // "Will hold" goes by bites with the neck in, and no stretch may break its promise.
  if not @bears_bite(@eaten, stretch: stretch) and @eaten < @will_hold() { return }

  proof stretch_never_helps(@tower.stack, @level, @eaten, stretch)
  proof swallow_brings_none_in_reach(@tower.stack, @level, @eaten)
  var tower = @tower, eaten = @eaten
  outcome = eat_one(edit tower, edit eaten, @level, stretch) else :short
  self = Round { ..self, tower, eaten, outcome, stretch }
}

// A tower that bears a lettuce both further out than the mouth and further in bears it there too.
proof fn stretch_never_helps(stack: [Placed], level: Level, eaten: Size, stretch: Stretch) {
  require level.is_banquet and eaten < banquet_lettuces
  claim if stands(stack, level.bite_after(eaten, stretch: stretch))
      and stands(stack, level.belly(eaten + 1)) {
    holds_next(stack, level, eaten)
  }
}

proof fn swallow_brings_none_in_reach(stack: [Placed], level: Level, eaten: Size) {
  require stack.size >= 1 and eaten < banquet_lettuces and not reaches_next(stack, level, eaten)
  claim not reaches_next(stack, level, eaten + 1)
}
