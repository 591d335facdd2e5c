// The three stars of a lettuce in the garden, or of a salad.
part of round

// A round can earn each of these stars, unless it's a banquet.
pub data Stars { has_reached: Bool, has_held: Bool, has_spared: Bool }

pub fn Round.stars(self) -> Stars {
  claim result.has_reached == (not @level.is_banquet and @tower.lean() >= @level.distance)
  claim result.has_held == (result.has_reached and stands(@tower.stack, @next_bite()))
  claim result.has_spared == (result.has_reached and @tower.stack.size < @level.turtles.size)

  has_reached = not @level.is_banquet and @outcome is :fed | :overloaded(_)
  Stars {
    has_reached,
    has_held: has_reached and @outcome == :fed,
    has_spared: has_reached and not @waiting().is_empty(),
  }
}

pub fn Stars.count(self) -> Int {
  claim result == one_if(@has_reached) + one_if(@has_held) + one_if(@has_spared)

  [@has_reached, @has_held, @has_spared].count(is_won => is_won)
}

spec fn one_if(is_won: Bool) -> Int {
  if is_won { 1 } else { 0 }
}

// A banquet has no star, and nor has a round that's lost or unfinished. A win has at least one, and
// a fall never has three.
pub proof fn stars_follow_the_outcome(round: Round) {
  spec has_stars = not round.level.is_banquet
  claim (round.stars().count() > 0) == (has_stars and round.outcome is :fed | :overloaded(_))
  claim (round.stars().count() == 3)
    == (has_stars and round.outcome == :fed and round.waiting().size > 0)
}
