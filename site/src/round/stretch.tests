import ../garden
import ../helpers/banquet_places {
  banquet_after, dares_not_stretch, runs_out, runs_out_at, stretches_to_a_clean_plate,
  tips_at_a_stretch,
}

test "there's no stretch while a turtle is left, after a miss, or in the garden" {
  waiting = banquet_after(runs_out[..13])
  expect waiting.gap() == 1 and waiting.eaten == 13 and waiting.stretch == 0

  missed = banquet_after(runs_out_at(-192))
  expect missed.outcome is :missed(_) and missed.eaten == 13 and missed.stretch == 0

  var little_gem = Round(garden.lettuces[0].level())
  for x in [-6, -13, -19, -27, -35, -44] { little_gem.drop(x) }
  expect little_gem.outcome == :short and little_gem.gap() == 1 and little_gem.stretch == 0
}

test "after the last turtle, the neck stretches 1, 2 or 3 cm for one more, and not 4" {
  (last, stretch, eaten) =
    each((-183, 0, 16), (-182, 1, 16), (-180, 2, 16), (-178, 3, 16), (-176, 0, 15), (-140, 1, 14))
  round = banquet_after(runs_out_at(last))
  expect round.outcome == :short and round.stretch == stretch and round.eaten == eaten
  expect round.tower.swallowed == Load { weight: eaten }
}

test "a stretch for the eighteenth cleans the plate" {
  round = banquet_after(stretches_to_a_clean_plate)
  expect round.outcome == :fed and round.eaten == 18
  expect [16, 17, 18].map(eaten => round.stretch_after(eaten)) == [0, 2, 0]
}

test "a stretched bite weighs further out, and so may break a higher joint" {
  round = banquet_after(tips_at_a_stretch)
  expect round.eaten == 15 and round.will_hold() == 15 and round.gap() == 0
  expect [14, 15].map(eaten => round.stretch_after(eaten)) == [0, 2]
  expect round.outcome is :overloaded(collapse)
    and collapse.joint == 2
    and collapse.extra == Load { weight: 16, moment: 17 }
  expect highest_failure(round.tower.stack, round.next_bite()) == 3
}

test "there's no stretch that would tip the tower with a lettuce that it was said to hold" {
  round = banquet_after(dares_not_stretch)
  expect round.outcome == :short and round.stretch == 0
  expect round.eaten == 15 and round.will_hold() == 16 and round.gap() == 3

  // The same tower does bear a shorter one.
  nearer = banquet_after(dares_not_stretch[..13] + [-183])
  expect nearer.eaten == 16 and nearer.stretch == 1
}

test "a stretch brings only one lettuce, even if the next is as near" {
  turtles = garden.banquet.level().turtles[..2].list()
  var round = Round(Level { turtles, distance: 1, lettuce_weight: 1, is_banquet: true })
  round.drop(0)
  expect round.outcome == :short and round.eaten == 1 and round.stretch == 1 and round.gap() == 2
}
